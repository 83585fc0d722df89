// Why the runs of the working order are its boxes and its knots.
part of plan

// Whether the tasks of each group are next to one another in the order.
spec fn keeps_together(order: [Size], groups: [Group]) -> Bool {
  every task in order { task < groups.size } and every first in 0..order.size {
    every last in first..order.size {
      every between in first..last {
        if groups[order[first]] == groups[order[last]] {
          groups[order[between]] == groups[order[first]]
        }
      }
    }
  }
}

// Whether two of the first `size` places share a span exactly when their tasks share a group.
spec fn are_runs(spans: [Span], order: [Size], groups: [Group], size: Int) -> Bool {
  size <= order.size and every task in order { task < groups.size } and every a in 0..size {
    every b in 0..size {
      a == b or share(spans, a, b) == (groups[order[a]] == groups[order[b]])
    }
  }
}

proof fn knots_stay_together(order: [Size], boxes: [Group], knots: [Group]) {
  require boxes.size == knots.size, every task in order { task < boxes.size }
  require every place, task in order {
    every later in place..order.size {
      (boxes[task], knots[task]) <= (boxes[order[later]], knots[order[later]])
    }
  }

  require every a, knot in knots {
    every b, other in knots {
      if knot == other { boxes[a] == boxes[b] }
    }
  }

  claim keeps_together(order, knots)
}

proof fn firm_links_are_kept(matrix: Matrix, suggested: Set<Cell>, firm: Needs, kept: Needs) {
  require links.are_firm(firm, matrix), links.are_kept(kept, matrix, suggested)
  require every cell in suggested { assumptions.is_guessable(matrix, cell) }
  claim circles.has_links_of(kept, firm)
}
