// Lemmas about chains of links.
part of circles

// Whether all that `task` relies on directly is in the set.
pub spec fn is_expanded(needs: Needs, set: [Bool], task: Int) -> Bool {
  0 <= task < needs.sources.size
    and every source in needs.sources[task] { source < set.size and set[source] }
}

pub spec fn is_closure(needs: Needs, reaches: [List<Bool>]) -> Bool {
  reaches.size == needs.sources.size and every a in 0..reaches.size {
    reaches[a].size == reaches.size
      and every b in 0..reaches.size { reaches[a][b] == needs.depends(a, b) }
  }
}

spec fn is_mutual(reaches: [List<Bool>], a: Int, b: Int) -> Bool {
  0 <= a < reaches.size
    and 0 <= b < reaches.size
    and b < reaches[a].size
    and a < reaches[b].size
    and reaches[a][b]
    and reaches[b][a]
}

spec fn is_group_of(reaches: [List<Bool>], task: Int, group: Group) -> Bool {
  is_mutual(reaches, task, group.1)
    and every other in 0..group.1 { not is_mutual(reaches, task, other) }
    and group.0 == reaches[task].count(is_reached => is_reached)
}

proof fn chain_depends(needs: Needs, task: Int, source: Int, length: Length) {
  require needs.has_chain(task, source, length.links)
  claim needs.depends(task, source)
}

pub proof fn depends_on_itself(needs: Needs, task: Int) { claim needs.depends(task, task) }

proof fn chain_grows(needs: Needs, task: Int, last: Int, source: Size, links: Int) {
  require 0 <= last < needs.sources.size, needs.sources[last].has(source)
  require needs.has_chain(task, last, links)
  claim needs.depends(task, source)
  prove needs.has_chain(task, last, max(links, 0))

  chain_depends(needs, task, source, Length { links: max(links, 0) + 1 })
}

pub proof fn depends_one_further(needs: Needs, task: Int, last: Int, source: Size) {
  require 0 <= last < needs.sources.size, needs.sources[last].has(source)
  require needs.depends(task, last)
  claim needs.depends(task, source)
  prove every length: Length {
    if needs.has_chain(task, last, length.links) { needs.depends(task, source) }
  } by {
    chain_grows(needs, task, last, source, length.links)
  }
}

proof fn chain_stays_in(needs: Needs, set: [Bool], start: Int, end: Int, links: Int) {
  require set.size == needs.sources.size, 0 <= start < set.size, set[start]
  require every task in 0..set.size {
    if set[task] { is_expanded(needs, set, task) }
  }

  claim if needs.has_chain(start, end, links) { 0 <= end < set.size and set[end] }
  decreases links

  if links > 0 {
    prove every last in 0..set.size {
      if needs.has_chain(start, last, links - 1) { set[last] }
    } by {
      chain_stays_in(needs, set, start, last, links - 1)
    }
  }
}

pub proof fn closed_set_has_all(needs: Needs, set: [Bool], start: Int) {
  require set.size == needs.sources.size, 0 <= start < set.size, set[start]
  require every task in 0..set.size {
    if set[task] { is_expanded(needs, set, task) }
  }

  claim every end in 0..set.size {
    if needs.depends(start, end) { set[end] }
  }

  prove every end in 0..set.size {
    if needs.depends(start, end) { set[end] }
  } by {
    prove every length: Length {
      if needs.has_chain(start, end, length.links) { set[end] }
    } by {
      chain_stays_in(needs, set, start, end, length.links)
    }
  }
}

proof fn chain_extends(needs: Needs, a: Int, b: Int, c: Int, links: Int) {
  require needs.depends(a, b)
  claim if needs.has_chain(b, c, links) { needs.depends(a, c) }
  decreases links

  if links > 0 {
    prove every last in 0..needs.sources.size {
      every next in needs.sources[last] {
        if needs.has_chain(b, last, links - 1) { needs.depends(a, next) }
      }
    } by {
      chain_extends(needs, a, b, last, links - 1)
      depends_one_further(needs, a, last, next)
    }
  }
}

pub proof fn depends_through(needs: Needs, a: Int, b: Int, c: Int) {
  claim if needs.depends(a, b) and needs.depends(b, c) { needs.depends(a, c) }

  if needs.depends(a, b) {
    prove every length: Length {
      if needs.has_chain(b, c, length.links) { needs.depends(a, c) }
    } by {
      chain_extends(needs, a, b, c, length.links)
    }
  }
}

proof fn source_reaches_fewer(needs: Needs, reaches: [List<Bool>], a: Int, b: Int) {
  require is_closure(needs, reaches), 0 <= a < reaches.size, 0 <= b < reaches.size
  require needs.depends(a, b)
  claim reaches[b].count(is_in => is_in) <= reaches[a].count(is_in => is_in)
  claim needs.depends(b, a) or reaches[b].count(is_in => is_in) < reaches[a].count(is_in => is_in)
  prove every c in 0..reaches.size {
    if reaches[b][c] { reaches[a][c] }
  } by {
    depends_through(needs, a, b, c)
  }

  depends_on_itself(needs, a)
}

proof fn compare_groups(
  needs: Needs,
  reaches: [List<Bool>],
  a: Int,
  b: Int,
  of_a: Group,
  of_b: Group,
) {
  require is_closure(needs, reaches), is_group_of(reaches, a, of_a), is_group_of(reaches, b, of_b)
  claim (of_a == of_b) == (needs.depends(a, b) and needs.depends(b, a))
  claim if needs.depends(a, b) { of_b <= of_a }

  if needs.depends(a, b) { source_reaches_fewer(needs, reaches, a, b) }
  if needs.depends(b, a) { source_reaches_fewer(needs, reaches, b, a) }
  depends_through(needs, a, b, of_b.1)
}

pub proof fn link_depends(needs: Needs, task: Int, source: Size) {
  require 0 <= task < needs.sources.size, needs.sources[task].has(source)
  claim needs.depends(task, source)

  depends_one_further(needs, task, task, source)
}

proof fn chain_has_more_links(fewer: Needs, more: Needs, a: Int, b: Int, links: Int) {
  require has_links_of(more, fewer)
  claim if fewer.has_chain(a, b, links) { more.has_chain(a, b, links) }
  decreases links

  if links > 0 {
    prove every last in 0..fewer.sources.size {
      if fewer.has_chain(a, last, links - 1) { more.has_chain(a, last, links - 1) }
    } by {
      chain_has_more_links(fewer, more, a, last, links - 1)
    }
  }
}

pub spec fn has_links_of(more: Needs, fewer: Needs) -> Bool {
  more.sources.size == fewer.sources.size and every task in 0..fewer.sources.size {
    every source in fewer.sources[task] { more.sources[task].has(source) }
  }
}

pub proof fn more_links_depend(fewer: Needs, more: Needs) {
  require has_links_of(more, fewer)
  claim every a in 0..fewer.sources.size {
    every b in 0..fewer.sources.size {
      if fewer.depends(a, b) { more.depends(a, b) }
    }
  }

  prove every a in 0..fewer.sources.size {
    every b in 0..fewer.sources.size {
      if fewer.depends(a, b) { more.depends(a, b) }
    }
  } by {
    prove every length: Length {
      if fewer.has_chain(a, b, length.links) { more.depends(a, b) }
    } by {
      chain_has_more_links(fewer, more, a, b, length.links)
    }
  }
}

pub proof fn users_depend(needs: Needs, end: Int) {
  claim every task in 0..needs.sources.size {
    every source in needs.sources[task] {
      if needs.depends(source, end) { needs.depends(task, end) }
    }
  }

  prove every task in 0..needs.sources.size {
    every source in needs.sources[task] {
      if needs.depends(source, end) { needs.depends(task, end) }
    }
  } by {
    depends_through(needs, task, source, end)
  }
}
