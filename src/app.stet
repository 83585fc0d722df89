// The program's state, and what each command does to it. This module knows nothing about the
// screen.
import ./links { Cell }
import ./matrix { Matrix }
import ./plan { Plan }

pub type App {
  pub readonly plan: Frozen<Plan>,  // It's frozen because each key copies the App.

  // The cursor names tasks and not positions, so it stays on its link when the order changes.
  pub readonly cursor: Cell,
  pub readonly is_reordered: Bool,
}

// An empty table starts in the order of entry, so that rows stay put while it's filled in.
pub fn App.new(matrix: Matrix) -> App {
  plan = Plan.of(matrix)
  first = plan.order.first() else 0
  App {
    plan: Frozen.of(plan),
    cursor: Cell { task: first, source: first },
    is_reordered: matrix.size() > 0,
  }
}

pub fn App.size(self) -> Size { @plan.matrix.size() }

// The table in the order that it's shown in.
pub fn App.shown(self) -> read Matrix {
  if @is_reordered { @plan.reordered } else { @plan.matrix }
}

pub fn App.task_at(self, position: Size) -> Size {
  if @is_reordered { @plan.order[position] } else { position }
}

pub fn App.position_of(self, task: Size) -> Size {
  if @is_reordered { @plan.places[task] } else { task }
}

pub fn App.toggle_order(edit self) { @is_reordered = not @is_reordered }

// The cursor stops at the table's edges.
pub fn App.move_by(edit self, rows: Int, columns: Int) {
  if @size() == 0 { return }
  @cursor = Cell {
    task: @task_at((@position_of(@cursor.task) + rows).clamp(0, @size() - 1)),
    source: @task_at((@position_of(@cursor.source) + columns).clamp(0, @size() - 1)),
  }
}

// Goes in reading order, and from the last assumption back to the first.
pub fn App.go_to_next_assumption(edit self) {
  next = @plan.assumed.keys().min_by(cell => {
    position = @reading_position(cell)
    (position <= @reading_position(@cursor), position)
  })

  if next is some(cell) { @cursor = cell }
}

fn App.reading_position(self, cell: Cell) -> (Size, Size) {
  (@position_of(cell.task), @position_of(cell.source))
}
