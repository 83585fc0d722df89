// Three ways to read a table as a graph: all of its links, the firm ones, and those that aren't
// assumed. A link is firm if it's impossible to guess, and recorded if it's an open or held
// assumption.
import ./circles { Needs }
import ./matrix { Assumption, Link, Matrix }

// A cell of the table, in which `task` may rely on `source`.
pub data Cell { task: Size, source: Size }

pub spec fn are_all(needs: Needs, matrix: Matrix) -> Bool {
  needs.size() == matrix.size() and every task in 0..matrix.size() {
    every source in 0..matrix.size() {
      needs.sources[task].has(source) == (matrix.link(task, source) is not none)
    }
  }
}

pub spec fn are_firm(needs: Needs, matrix: Matrix) -> Bool {
  needs.size() == matrix.size() and every task in 0..matrix.size() {
    every source in 0..matrix.size() {
      needs.sources[task].has(source)
        == (matrix.link(task, source) is some(link) and not link.can_guess)
    }
  }
}

pub spec fn are_kept(needs: Needs, matrix: Matrix, suggested: Set<Cell>) -> Bool {
  needs.size() == matrix.size() and every task in 0..matrix.size() {
    every source in 0..matrix.size() {
      needs.sources[task].has(source)
        == (matrix.link(task, source) is some(link)
          and link.assumption is none
          and not suggested.has(Cell { task, source }))
    }
  }
}

pub fn all(matrix: Matrix) -> Needs {
  claim are_all(result, matrix)

  needs_where(matrix, cell => matrix.link(cell.task, cell.source) is not none)
}

pub fn firm(matrix: Matrix) -> Needs {
  claim are_firm(result, matrix)

  needs_where(
    matrix,
    cell => matrix.link(cell.task, cell.source) is some(link) and not link.can_guess,
  )
}

pub fn kept(matrix: Matrix, suggested: Set<Cell>) -> Needs {
  claim are_kept(result, matrix, suggested)

  needs_where(
    matrix,
    cell => matrix.link(cell.task, cell.source) is some(link)
      and link.assumption is none
      and not suggested.has(cell),
  )
}

inline fn needs_where(matrix: Matrix, counts: fn(Cell) -> Bool) -> Needs {
  tasks = matrix.tasks()
  Needs.of(tasks.map(task => tasks.filter(source => counts(Cell { task, source }))))
}

pub spec fn is_recorded(matrix: Matrix, cell: Cell) -> Bool {
  cell.task < matrix.size()
    and cell.source < matrix.size()
    and matrix.assumption(cell.task, cell.source) is not none
}

pub spec fn is_open(matrix: Matrix, cell: Cell) -> Bool {
  is_recorded(matrix, cell) and matrix.assumption(cell.task, cell.source) == :open
}

// The open and held assumptions. `needs` spares it a look at every empty cell.
pub fn recorded(matrix: Matrix, needs: Needs) -> List<Cell> {
  proved require are_all(needs, matrix)
  claim every cell: Cell { result.has(cell) == is_recorded(matrix, cell) }

  var cells = List<Cell>()
  for task, sources in needs.sources {
    for at, source in sources {
      invariant every cell: Cell {
        cells.has(cell)
          == (is_recorded(matrix, cell)
            and (cell.task < task or (cell.task == task and sources[..at].has(cell.source))))
      }

      if matrix.assumption(task, source) is not none { cells.push(Cell { task, source }) }
    }
  }

  cells
}

// Whether the tables differ only in their stages and assumptions.
pub spec fn have_same_marks(before: Matrix, after: Matrix) -> Bool {
  after.names == before.names and every task in 0..before.size() {
    every source in 0..before.size() {
      match (before.link(task, source), after.link(task, source)) {
        (some(a), some(b)) => a.strength == b.strength and a.can_guess == b.can_guess
        (none, none) => true
        else => false
      }
    }
  }
}

// Gives the link in each of these cells that assumption, or none.
pub fn record(edit matrix: Matrix, cells: [Cell], assumption: Assumption?) {
  claim have_same_marks(old matrix, matrix) and matrix.stages == old matrix.stages
  claim has_recorded(old matrix, matrix, cells, assumption)

  for at, cell in cells {
    invariant has_recorded(old matrix, matrix, cells[..at], assumption)

    link = matrix.link(cell.task, cell.source) else panic("only a link is assumed")
    matrix.set_link(cell.task, cell.source, Link { ..link, assumption })
  }
}

pub spec fn has_recorded(
  before: Matrix,
  after: Matrix,
  cells: [Cell],
  assumption: Assumption?,
) -> Bool {
  after.size() == before.size() and every task in 0..before.size() {
    every source in 0..before.size() {
      after.assumption(task, source)
        == if cells.has(Cell { task, source }) {
          assumption
        } else {
          before.assumption(task, source)
        }
    }
  }
}
