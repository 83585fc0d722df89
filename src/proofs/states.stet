// Why a table in which no fault is found has nothing that's unaccounted for.
part of states

spec fn is_checked(matrix: Matrix, knots: [Group], task: Size, source: Size) -> Bool {
  knots.size == matrix.size()
    and task < knots.size
    and source < knots.size
    and if knots[task] == knots[source] {
      Int(matrix.stages[task]) <= Int(matrix.stages[source])
    } else {
      matrix.stages[task] is :not_begun
        or matrix.link(task, source) is none
        or matrix.stages[source] is :done
        or matrix.assumption(task, source) == :open
    }
}

proof fn checks_suffice(matrix: Matrix, firm: Needs, knots: [Group]) {
  require links.are_firm(firm, matrix), knots.size == matrix.size()
  require every a in 0..knots.size {
    every b in 0..knots.size {
      (knots[a] == knots[b]) == share_knot(firm, a, b) and is_checked(matrix, knots, a, b)
    }
  }

  claim every other: Needs {
    if links.are_firm(other, matrix) { is_accounted_for(matrix, other) }
  }

  prove every other: Needs {
    if links.are_firm(other, matrix) { is_accounted_for(matrix, other) }
  } by {
    if links.are_firm(other, matrix) {
      circles.more_links_depend(firm, other)
      circles.more_links_depend(other, firm)
    }
  }
}
