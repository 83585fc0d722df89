// Finds the groups of tasks that depend on one another in circles, and puts the groups in order.
part proofs/circles

// Who relies on whom, without the strengths. `sources[task]` is what that task relies on directly.
pub type Needs { pub readonly sources: List<List<Size>> }
  claim every list in @sources {
    every source in list { source < @sources.size }
  }

pub fn Needs.of(take sources: List<List<Size>>) -> Needs {
  require sources.all(list => list.all(source => source < sources.size))
  claim result.sources == old sources

  Needs { sources }
}

pub fn Needs.size(self) -> Size { @sources.size }

// Whether a chain of at most `links` links leads from `task` to `source`.
pub spec fn Needs.has_chain(self, task: Int, source: Int, links: Int) -> Bool {
  decreases links

  task == source
    or (links > 0 and any last in 0..@sources.size {
      @has_chain(task, last, links - 1) and any next in @sources[last] { next == source }
    })
}

pub spec data Length { links: Int }

// Whether `task` is `source`, or depends on it directly or indirectly.
pub spec fn Needs.depends(self, task: Int, source: Int) -> Bool {
  opaque
  any length: Length { @has_chain(task, source, length.links) }
}

// A flag for each task, which is set for `start` and for all that it depends on.
pub fn Needs.reach(self, start: Size) -> List<Bool> {
  require start < @size()
  claim result.size == @size()
  claim every task in 0..@size() { result[task] == @depends(start, task) }

  var is_reached = List.filled(@size(), false), pending: List<Size> = [start]
  is_reached[start] = true
  while pending.pop() is some(task) {
    // So when nothing is pending, no link leads out of the tasks that were reached.
    invariant every found in 0..@size() {
      if is_reached[found] and not pending.has(found) { is_expanded(self, is_reached, found) }
    }

    invariant every found in 0..@size() {
      if is_reached[found] { @depends(start, found) }
    }

    for at, source in @sources[task] {
      invariant every found in pending { found < @size() and is_reached[found] }

      invariant every found in 0..@size() {
        if is_reached[found] and not pending.has(found) and found != task {
          is_expanded(self, is_reached, found)
        }
      }

      invariant every earlier in @sources[task][..at] { is_reached[earlier] }

      proof depends_one_further(self, start, task, source)
      if not is_reached[source] {
        is_reached[source] = true
        pending.push(source)
      }
    }
  }

  proof closed_set_has_all(self, is_reached, start)
  is_reached
}

// Tasks that are sorted by their groups come after all that they depend on in other groups. That's
// because a task depends on more tasks than any of its sources does, unless they're in a circle.
pub type Group = (Size, Size)

// Each task's group, as the number of tasks that it reaches, and the first task in its circle.
pub fn Needs.groups(self) -> List<Group> {
  claim result.size == @size()
  claim every a in 0..@size() {
    every b in 0..@size() {
      (result[a] == result[b]) == (@depends(a, b) and @depends(b, a))
    }
  }

  claim every a in 0..@size() {
    every b in 0..@size() {
      if @depends(a, b) { result[b] <= result[a] }
    }
  }

  reaches = List.filled_by(@size(), task => @reach(task))
  groups = List.filled_by(@size(), task => group_of(reaches, task))
  prove every a in 0..@size() {
    every b in 0..@size() {
      (groups[a] == groups[b]) == (@depends(a, b) and @depends(b, a))
        and if @depends(a, b) { groups[b] <= groups[a] }
    }
  } by {
    compare_groups(self, reaches, a, b, groups[a], groups[b])
  }

  groups
}

fn group_of(reaches: [List<Bool>], task: Size) -> Group {
  claim is_group_of(reaches, task, result)

  var first = 0
  while not (reaches[task][first] and reaches[first][task]) { first += 1 }

  (reaches[task].count(is_reached => is_reached), first)
}
