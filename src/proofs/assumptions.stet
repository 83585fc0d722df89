// Why keeping only the links that close no circle leaves only the circles of firm links.
part of assumptions

spec fn lists_guessable(matrix: Matrix, cells: [Cell]) -> Bool {
  every cell in cells { is_guessable(matrix, cell) } and every cell: Cell {
    if is_guessable(matrix, cell) { cells.has(cell) }
  }
}

spec fn is_square(reaches: [List<Bool>]) -> Bool {
  every row in reaches { row.size == reaches.size }
}

spec fn is_transitive(reaches: [List<Bool>]) -> Bool {
  is_square(reaches) and every a in 0..reaches.size {
    every b in 0..reaches.size {
      every c in 0..reaches.size {
        if reaches[a][b] and reaches[b][c] { reaches[a][c] }
      }
    }
  }
}

// `reaches` has all the dependencies of `firm`, and no circles but its circles.
spec fn adds_no_circle(reaches: [List<Bool>], firm: Needs) -> Bool {
  reaches.size == firm.sources.size
    and is_transitive(reaches)
    and every a in 0..reaches.size { reaches[a][a] }
    and every a in 0..reaches.size {
      every b in 0..reaches.size {
        (if firm.depends(a, b) { reaches[a][b] })
          and if reaches[a][b] and reaches[b][a] { firm.depends(a, b) }
      }
    }
}

spec fn row_has_gained(before: [List<Bool>], row: [Bool], task: Int, cell: Cell) -> Bool {
  is_square(before)
    and 0 <= task < before.size
    and cell.task < before.size
    and cell.source < before.size
    and row.size == before.size
    and every at in 0..row.size {
      row[at] == (before[task][at] or (before[task][cell.task] and before[cell.source][at]))
    }
}

spec fn has_gained(before: [List<Bool>], after: [List<Bool>], cell: Cell) -> Bool {
  after.size == before.size
    and every task in 0..after.size { row_has_gained(before, after[task], task, cell) }
}

proof fn closure_extends(firm: Needs, reaches: [List<Bool>]) {
  require circles.is_closure(firm, reaches)
  claim adds_no_circle(reaches, firm)
  prove every a in 0..reaches.size {
    every b in 0..reaches.size {
      every c in 0..reaches.size {
        if reaches[a][b] and reaches[b][c] { reaches[a][c] }
      }
    }
  } by {
    circles.depends_through(firm, a, b, c)
  }
}

proof fn keeping_adds_no_circle(
  before: [List<Bool>],
  after: [List<Bool>],
  firm: Needs,
  cell: Cell,
) {
  require cell.task < before.size, cell.source < before.size
  require adds_no_circle(before, firm), has_gained(before, after, cell)
  require not before[cell.source][cell.task]
  claim adds_no_circle(after, firm)
  claim after[cell.task][cell.source]
  claim every a in 0..before.size {
    every b in 0..before.size {
      if before[a][b] { after[a][b] }
    }
  }
}

spec fn covers(reaches: [List<Bool>], kept: Needs) -> Bool {
  is_square(reaches) and reaches.size == kept.sources.size and every task in 0..reaches.size {
    every source in kept.sources[task] { reaches[task][source] }
  }
}

proof fn all_links_are_covered(
  matrix: Matrix,
  cells: [Cell],
  suggested: Set<Cell>,
  reaches: [List<Bool>],
  firm: Needs,
  kept: Needs,
) {
  require links.are_firm(firm, matrix), links.are_kept(kept, matrix, suggested)
  require lists_guessable(matrix, cells), adds_no_circle(reaches, firm)
  require every cell in cells { suggested.has(cell) or reaches[cell.task][cell.source] }
  claim covers(reaches, kept)
  prove every task in 0..reaches.size {
    every source in kept.sources[task] { reaches[task][source] }
  } by {
    if not is_guessable(matrix, Cell { task, source }) { circles.link_depends(firm, task, source) }
  }
}

proof fn only_firm_circles(reaches: [List<Bool>], firm: Needs, kept: Needs) {
  require adds_no_circle(reaches, firm), covers(reaches, kept)
  claim has_only_circles_of(kept, firm)
  prove every a in 0..reaches.size {
    every b in 0..reaches.size {
      if kept.depends(a, b) { reaches[a][b] }
    }
  } by {
    circles.closed_set_has_all(kept, reaches[a], a)
  }
}
