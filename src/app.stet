// The program's state, and what each command does to it. This module knows nothing about the
// screen.
import ./links { Cell }
import ./matrix { Link, Matrix, NameProblem, Strength }
import ./plan { Plan }
import ./progress { Refusal }

data Version { matrix: Matrix, cursor: Cell }

pub type App {
  pub readonly plan: Frozen<Plan>,  // It's frozen because each key copies the App.

  // The cursor names tasks and not positions, so it stays on its link when the order changes.
  pub readonly cursor: Cell,
  pub readonly is_reordered: Bool,
  pub readonly hides_done: Bool = false,
  pub readonly revision: Int = 0,  // It goes up at each change to the table, even an undo.
  past: List<Frozen<Version>> = [],
  undone: List<Frozen<Version>> = [],
}
  claim is_cell_shown(@cursor, @plan.matrix, @hides_done)

  // Saving goes by the revision, so a change that left it alone, or reused one, would be lost.
  claim every method {
    @revision > old @revision or (@revision == old @revision and @plan.matrix == old @plan.matrix)
  }

// Neither the cell's row nor its column is hidden, unless all are.
spec fn is_cell_shown(cell: Cell, matrix: Matrix, hides_done: Bool) -> Bool {
  if hides_done and any stage in matrix.stages { stage is not :done } {
    is_not_done(cell.task, matrix) and is_not_done(cell.source, matrix)
  }
}

spec fn is_not_done(task: Size, matrix: Matrix) -> Bool {
  task < matrix.size() and matrix.stages[task] is not :done
}

// An empty table starts in the order of entry, so that rows stay put while it's filled in.
pub fn App.new(matrix: Matrix) -> App {
  plan = Plan.of(matrix)
  first = plan.order.first() else 0
  App {
    plan: Frozen.of(plan),
    cursor: Cell { task: first, source: first },
    is_reordered: matrix.size() > 0,
  }
}

pub fn App.size(self) -> Size { @plan.matrix.size() }

// Whether the table has had any change since it was opened, even one that's been undone.
pub fn App.was_edited(self) -> Bool { @revision > 0 }

// The whole table in the screen's order, hidden tasks and all. A position is a row of this.
pub fn App.arranged(self) -> read Matrix {
  claim result.size() == @size()
  claim every row in 0..@size() {
    result.names[row] == @plan.matrix.names[@task_at(row)] and every column in 0..@size() {
      result.link(row, column) == @plan.matrix.link(@task_at(row), @task_at(column))
    }
  }

  if @is_reordered { @plan.reordered } else { @plan.matrix }
}

pub fn App.task_at(self, position: Size) -> Size {
  if @is_reordered { @plan.order[position] } else { position }
}

pub fn App.position_of(self, task: Size) -> Size { @plan.position_of(task, @is_reordered) }

// The tasks that have a row and a column, from the top.
pub fn App.shown_tasks(self) -> List<Size> { @plan.shown_tasks(@hides_done, @is_reordered) }

pub fn App.shown_positions(self) -> List<Size> {
  claim every position in result { position < @size() }
  claim every position in 0..@size() {
    result.has(position) == (not @hides_done or is_not_done(@task_at(position), @plan.matrix))
  }

  @shown_tasks().map(task => @position_of(task))
}

// How many rows are shown before this task's, which is also how many columns are.
pub fn App.row_of(self, task: Size) -> Size {
  position = @position_of(task)
  @shown_tasks().partition_point(other => @position_of(other) < position)
}

pub fn App.toggle_hiding(edit self) {
  // The table, the plan, the revision and the steps of undo all stay as they were.
  claim identical(self, App { ..old self, hides_done: not old @hides_done, cursor: @cursor })

  @cursor = shown_cell(@cursor, @plan.value, @is_reordered, not @hides_done)
  @hides_done = not @hides_done
}

// If the cell's row is hidden, this goes to the next that's shown, or else to the last, and the
// same for its column. If none is shown, it stays where it is.
fn shown_cell(cell: Cell, plan: Plan, is_reordered: Bool, hides_done: Bool) -> Cell {
  claim is_cell_shown(result, plan.matrix, hides_done)

  shown = plan.shown_tasks(hides_done, is_reordered)
  if shown.is_empty() { return cell }
  Cell {
    task: nearest_shown(cell.task, shown, plan, is_reordered),
    source: nearest_shown(cell.source, shown, plan, is_reordered),
  }
}

fn nearest_shown(task: Size, shown: [Size], plan: Plan, is_reordered: Bool) -> Size {
  require not shown.is_empty()
  claim shown.has(result)

  position = plan.position_of(task, is_reordered)
  shown.first_where(other => plan.position_of(other, is_reordered) >= position)
    else shown[shown.size - 1]
}

pub fn App.toggle_order(edit self) {
  claim @is_reordered != old @is_reordered and @plan.matrix == old @plan.matrix

  @is_reordered = not @is_reordered
}

// The cursor passes over hidden tasks, and stops at the table's edges.
pub fn App.move_by(edit self, rows: Int, columns: Int) {
  shown = @shown_tasks()
  if shown.is_empty() { return }
  @cursor = Cell {
    task: shown[(@row_of(@cursor.task) + rows).clamp(0, shown.size - 1)],
    source: shown[(@row_of(@cursor.source) + columns).clamp(0, shown.size - 1)],
  }
}

// Goes in reading order, and from the last assumption that's shown back to the first.
pub fn App.go_to_next_assumption(edit self) {
  shown = @plan.unsettled.keys().filter(
    cell => @plan.matrix.is_shown(cell.task, @hides_done)
      and @plan.matrix.is_shown(cell.source, @hides_done)
  )
  next = shown.min_by(cell => {
    position = @reading_position(cell)
    (position <= @reading_position(@cursor), position)
  })

  if next is some(cell) { @cursor = cell }
}

fn App.reading_position(self, cell: Cell) -> (Size, Size) {
  (@position_of(cell.task), @position_of(cell.source))
}

pub fn App.is_on_diagonal(self) -> Bool { @cursor.task == @cursor.source }

pub fn App.link(self) -> Link? { @plan.matrix.link(@cursor.task, @cursor.source) }

// A link that's impossible to guess, or an assumption, stays so when its strength changes.
pub fn App.set_strength(edit self, strength: Strength) {
  claim progress.keeps_open(old @plan.matrix, @plan.matrix)

  link = @link()
    else Link { strength, assumption: progress.assumption_for_new_link(@plan.value, @cursor) }
  @set_link(Link { ..link, strength })
}

// In an empty cell, this makes a strong link.
pub fn App.toggle_guessable(edit self) fails Refusal {
  progress.check_can_toggle_guessable(@plan.value, @cursor.task)
  link = @link() else Link { strength: :strong }
  @set_link(Link { ..link, can_guess: not link.can_guess })
}

pub fn App.clear_link(edit self) fails Refusal {
  progress.check_can_clear(@plan.value, @cursor)
  @set_link(none)
}

fn App.set_link(edit self, link: Link?) {
  claim @plan.matrix.names == old @plan.matrix.names
    and @plan.matrix.stages == old @plan.matrix.stages
  claim every task in 0..@size() {
    every source in 0..@size() {
      is_marked = task != source and Cell { task, source } == old @cursor
      @plan.matrix.link(task, source)
        == if is_marked { link } else { (old self).plan.matrix.link(task, source) }
    }
  }

  if @is_on_diagonal() { return }
  var matrix = @plan.matrix
  matrix.set_link(@cursor.task, @cursor.source, link)
  @change_to(Version { matrix, cursor: @cursor })
}

pub fn App.add_task(edit self, name: Str) fails NameProblem {
  var matrix = @plan.matrix
  matrix.add_task(name)
  @change_to(Version { matrix, cursor: Cell { task: @size(), source: @cursor.source } })
}

pub fn App.rename_task(edit self, name: Str) fails NameProblem {
  var matrix = @plan.matrix
  matrix.rename_task(@cursor.task, name)
  @change_to(Version { matrix, cursor: @cursor })
}

// The cursor goes to the task in the row above, or in the row below if there's none above. If no
// row is left, it waits on the task that was entered first.
pub fn App.remove_task(edit self) fails Refusal {
  removed = @cursor.task
  progress.check_can_remove(@plan.value, removed)
  (row, shown) = (@row_of(removed), @shown_tasks())
  neighbor = shown.get(if row > 0 { row - 1 } else { 1 }) else 0
  task = if neighbor > removed { neighbor - 1 } else { neighbor }
  var matrix = @plan.matrix
  matrix.remove_task(removed)
  @change_to(Version { matrix, cursor: Cell { task, source: task } })
}

pub fn App.begin_task(edit self) fails Refusal {
  @change_to(Version { matrix: progress.begin(@plan.value, @cursor.task), cursor: @cursor })
}

pub fn App.finish_task(edit self) fails Refusal {
  @change_to(Version { matrix: progress.finish(@plan.value, @cursor.task), cursor: @cursor })
}

pub fn App.hold_assumption(edit self) fails Refusal {
  @change_to(Version { matrix: progress.hold(@plan.value, @cursor), cursor: @cursor })
}

pub fn App.take_back_task(edit self) fails Refusal {
  @change_to(Version { matrix: progress.take_back(@plan.value, @cursor.task), cursor: @cursor })
}

pub fn App.undo(edit self) {
  earlier = @past.pop() else return
  @undone.push(@switch_to(earlier.value))
}

pub fn App.redo(edit self) {
  later = @undone.pop() else return
  @past.push(@switch_to(later.value))
}

fn App.change_to(edit self, version: Version) {
  if version.matrix == @plan.matrix { return }
  @past.push(@switch_to(version))
  @undone.clear()
}

// Returns the version that was current.
fn App.switch_to(edit self, version: Version) -> Frozen<Version> {
  replaced = Frozen.of(Version { matrix: @plan.matrix, cursor: @cursor })
  @plan = Frozen.of(Plan.of(version.matrix))
  @cursor = shown_cell(version.cursor, @plan.value, @is_reordered, @hides_done)
  @revision += 1
  replaced
}
