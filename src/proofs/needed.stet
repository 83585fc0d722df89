// Why taking the links from the strongest to the weakest assumes none that weaker ones could
// replace.
part of assumptions

// Whether `needs` has every link of level `least` or higher that `reaches` agrees with.
spec fn has_reached_links(needs: Needs, matrix: Matrix, reaches: [List<Bool>], least: Int) -> Bool {
  needs.size() == matrix.size()
    and reaches.size == matrix.size()
    and is_square(reaches)
    and every task in 0..reaches.size {
      every source in 0..reaches.size {
        if level(matrix, Cell { task, source }) >= least and reaches[task][source] {
          needs.sources[task].has(source)
        }
      }
    }
}

// Whether a chain of such links leads from `a` to `b`.
spec fn is_chained(matrix: Matrix, reaches: [List<Bool>], least: Int, a: Int, b: Int) -> Bool {
  opaque
  every needs: Needs {
    if has_reached_links(needs, matrix, reaches, least) { needs.depends(a, b) }
  }
}

// All of `reaches` comes from links of level `least` or higher, and each assumption would close a
// circle of links of its own level or higher.
spec fn is_justified(
  matrix: Matrix,
  firm: Needs,
  reaches: [List<Bool>],
  suggested: Set<Cell>,
  least: Int,
) -> Bool {
  opaque
  reaches.size == matrix.size()
    and is_square(reaches)
    and every a in 0..reaches.size {
      every b in 0..reaches.size {
        if reaches[a][b] { is_chained(matrix, reaches, least, a, b) }
      }
    }
    and every cell in suggested {
      is_guessable(matrix, cell)
        and reaches[cell.source][cell.task]
        and not firm.depends(cell.task, cell.source)
        and is_chained(matrix, reaches, level(matrix, cell), cell.source, cell.task)
    }
}

spec fn includes(after: [List<Bool>], before: [List<Bool>]) -> Bool {
  after.size == before.size
    and is_square(after)
    and is_square(before)
    and every a in 0..after.size {
      every b in 0..after.size {
        if before[a][b] { after[a][b] }
      }
    }
}

proof fn chain_remains(
  matrix: Matrix,
  before: [List<Bool>],
  after: [List<Bool>],
  higher: Int,
  lower: Int,
  a: Int,
  b: Int,
) {
  require includes(after, before), lower <= higher
  claim if is_chained(matrix, before, higher, a, b) { is_chained(matrix, after, lower, a, b) }
}

proof fn chains_join(matrix: Matrix, reaches: [List<Bool>], a: Int, cell: Cell, b: Int) {
  require is_square(reaches), cell.task < reaches.size, cell.source < reaches.size
  require reaches[cell.task][cell.source]
  require is_chained(matrix, reaches, level(matrix, cell), a, cell.task)
  require is_chained(matrix, reaches, level(matrix, cell), cell.source, b)
  claim is_chained(matrix, reaches, level(matrix, cell), a, b)
  prove every needs: Needs {
    if has_reached_links(needs, matrix, reaches, level(matrix, cell)) { needs.depends(a, b) }
  } by {
    circles.depends_one_further(needs, a, cell.task, cell.source)
    circles.depends_through(needs, a, cell.source, b)
  }
}

proof fn firm_links_justify(
  matrix: Matrix,
  firm: Needs,
  reaches: [List<Bool>],
  suggested: Set<Cell>,
) {
  require links.are_firm(firm, matrix), circles.is_closure(firm, reaches), suggested.is_empty()
  claim is_justified(matrix, firm, reaches, suggested, firm_level)
  prove every task in 0..reaches.size {
    every source in firm.sources[task] { reaches[task][source] }
  } by {
    circles.link_depends(firm, task, source)
  }

  prove every a in 0..reaches.size {
    every b in 0..reaches.size {
      if reaches[a][b] { is_chained(matrix, reaches, firm_level, a, b) }
    }
  } by {
    prove every needs: Needs {
      if has_reached_links(needs, matrix, reaches, firm_level) { needs.depends(a, b) }
    } by {
      circles.more_links_depend(firm, needs)
    }
  }
}

proof fn weaker_links_justify(
  matrix: Matrix,
  firm: Needs,
  reaches: [List<Bool>],
  suggested: Set<Cell>,
  higher: Int,
  lower: Int,
) {
  require is_justified(matrix, firm, reaches, suggested, higher), lower <= higher
  claim is_justified(matrix, firm, reaches, suggested, lower)
}

proof fn keeping_is_justified(
  matrix: Matrix,
  firm: Needs,
  before: [List<Bool>],
  after: [List<Bool>],
  suggested: Set<Cell>,
  cell: Cell,
) {
  require is_justified(matrix, firm, before, suggested, level(matrix, cell))
  require is_guessable(matrix, cell), has_gained(before, after, cell), includes(after, before)
  require after[cell.task][cell.source]
  claim is_justified(matrix, firm, after, suggested, level(matrix, cell))

  least = level(matrix, cell)
  prove every a in 0..after.size {
    every b in 0..after.size {
      if before[a][b] { is_chained(matrix, after, least, a, b) }
    }
  } by {
    chain_remains(matrix, before, after, least, least, a, b)
  }

  prove every a in 0..after.size {
    every b in 0..after.size {
      if after[a][b] { is_chained(matrix, after, least, a, b) }
    }
  } by {
    if not before[a][b] { chains_join(matrix, after, a, cell, b) }
  }

  prove every other in suggested {
    is_chained(matrix, after, level(matrix, other), other.source, other.task)
  } by {
    own = level(matrix, other)
    chain_remains(matrix, before, after, own, own, other.source, other.task)
  }
}

proof fn justified_is_needed(
  matrix: Matrix,
  firm: Needs,
  reaches: [List<Bool>],
  suggested: Set<Cell>,
  least: Int,
) {
  require is_justified(matrix, firm, reaches, suggested, least), adds_no_circle(reaches, firm)
  claim every cell in suggested { is_needed(matrix, suggested, firm, cell) }
  prove every cell in suggested { is_needed(matrix, suggested, firm, cell) } by {
    prove every rest: Needs {
      if has_kept_links(rest, matrix, suggested, level(matrix, cell)) {
        has_reached_links(rest, matrix, reaches, level(matrix, cell))
      }
    }
  }
}
