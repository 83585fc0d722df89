// Why the runs of the working order are its boxes and its steps.
part of plan

// Whether the tasks of each group are next to one another in the order.
spec fn keeps_together(order: [Size], groups: [Group]) -> Bool {
  every task in order { task < groups.size } and every first in 0..order.size {
    every last in first..order.size {
      every between in first..last {
        if groups[order[first]] == groups[order[last]] {
          groups[order[between]] == groups[order[first]]
        }
      }
    }
  }
}

// Whether two of the first `size` places share a span exactly when their tasks share a group.
spec fn are_runs(spans: [Span], order: [Size], groups: [Group], size: Int) -> Bool {
  size <= order.size and every task in order { task < groups.size } and every a in 0..size {
    every b in 0..size {
      a == b or share(spans, a, b) == (groups[order[a]] == groups[order[b]])
    }
  }
}

proof fn steps_stay_together(order: [Size], boxes: [Group], steps: [Group]) {
  require boxes.size == steps.size, every task in order { task < boxes.size }
  require every place, task in order {
    every later in place..order.size {
      (boxes[task], steps[task]) <= (boxes[order[later]], steps[order[later]])
    }
  }

  require every a, step in steps {
    every b, other in steps {
      if step == other { boxes[a] == boxes[b] }
    }
  }

  claim keeps_together(order, steps)
}

proof fn firm_links_are_kept(matrix: Matrix, suggested: Set<Cell>, firm: Needs, kept: Needs) {
  require links.are_firm(firm, matrix), links.are_kept(kept, matrix, suggested)
  require every cell in suggested { assumptions.is_guessable(matrix, cell) }
  claim circles.has_links_of(kept, firm)
}
