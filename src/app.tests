// Compares the commands that follow the work with a plain model, in which cells are as in a file.
import random
import ./matrix { Assumption, Stage }
import ./samples { closure, in_progress, is_assumed, matrix_of, random_matrix, ready_tasks }
import ./sheet
import ./states

type Command = begin | finish | hold | take_back | mark | toggle_guess | clear | delete

fn App.go_to(edit self, task: Size, source: Size) { @cursor = Cell { task, source } }

// Returns false if the command is refused.
fn App.run(edit self, command: Command) -> ignorable Bool {
  match command {
    :begin => @begin_task()
    :finish => @finish_task()
    :hold => @hold_assumption()
    :take_back => @take_back_task()
    :mark => @set_strength(:medium)
    :toggle_guess => @toggle_guessable()
    :clear => @clear_link()
    :delete => @remove_task()
  } catch _ {
    return false
  }

  true
}

fn cells_of(table: Matrix) -> List<List<Text>> {
  table.tasks().map(task => table.tasks().map(source => {
    if task == source {
      Text(table.stages[task].word)
    } else {
      table.link(task, source)?.mark() else ""
    }
  }))
}

fn model_knot(table: Matrix, task: Size) -> List<Size> {
  firm = closure(table, (_, _, link) => not link.can_guess)
  table.tasks().filter(other => firm[task][other] and firm[other][task])
}

// The cells after the command, or none if it should be refused.
fn model(table: Matrix, command: Command, cursor: Cell) -> List<List<Text>>? {
  (task, source, tasks) = (cursor.task, cursor.source, table.tasks())
  knot = model_knot(table, task)
  var cells = cells_of(table)
  (stage, mark) = (copy cells[task][task], copy cells[task][source])
  match command {
    :begin => {
      if stage != "" { return none }
      awaited = tasks.filter(other => not knot.has(other) and cells[other][other] != "done")
      for member in knot {
        cells[member][member] = "begun"
        for other in awaited {
          if cells[member][other].ends_with("!") { return none }
          if cells[member][other] != "" { cells[member][other].add("?") }
        }
      }
    }
    :finish => {
      if stage != "begun" { return none }
      for member in knot { cells[member][member] = "done" }
    }
    :hold => {
      if not mark.ends_with("?") or cells[source][source] != "done" { return none }
      cells[task][source] = mark.replace("?", "=")
    }
    :take_back => {
      if stage == "" { return none }
      uses = closure(table, (user, _, link) => table.has_begun(user) and link.assumption is none)
      for taken in tasks.filter(other => uses[other][task]) {
        cells[taken] = cells[taken].map(cell => cell.replace("?", "").replace("=", ""))
        cells[taken][taken] = ""
        for edit row in cells { row[taken] = row[taken].replace("=", "?") }
      }
    }
    :mark => if task != source {
      is_open = stage != "" and not knot.has(source)
      cells[task][source] = if mark != "" { "2{mark[1..]}" } else if is_open { "2?" } else { "2" }
    }
    :toggle_guess => {
      if stage != "" { return none }
      if task != source {
        cells[task][source] = if mark == "" {
          "3!"
        } else if mark.size == 2 {
          mark[..1]
        } else {
          "{mark}!"
        }
      }
    }
    :clear => if task != source {
      var cleared = copy table
      cleared.set_link(task, source, none)
      if stage != "" and model_knot(cleared, task) != knot { return none }
      cells[task][source] = ""
    }
    :delete => {
      if stage != "" and knot.size > 1 { return none }
      _ = cells.remove(task)
      for edit row in cells { _ = row.remove(task) }
    }
  }

  cells
}

fn expect_nothing_unaccounted_for(plan: Plan) {
  table = plan.matrix
  for task in table.tasks().filter(task => table.has_begun(task)) {
    knot = model_knot(table, task)
    for source in table.tasks().filter(source => table.link(task, source) is not none) {
      is_open = table.assumption(task, source) == :open
      expect table.is_done(source) or is_open or (knot.has(source) and table.has_begun(source))
      expect plan.unsettled.has(Cell { task, source }) == is_open
    }
  }
}

// Work goes forward more often than it's taken back, and few tasks are deleted.
const commands: [Command] = [
  :begin,
  :begin,
  :begin,
  :begin,
  :finish,
  :finish,
  :finish,
  :finish,
  :hold,
  :hold,
  :hold,
  :take_back,
  :mark,
  :mark,
  :toggle_guess,
  :toggle_guess,
  :clear,
  :clear,
  :delete,
]

test "each command does as the model does, is one step of undo, and leaves a table that opens again" (
  seed: u16,
) {
  var rng = random.new(seed), sample = random_matrix(7, 2 + seed % 4, seed)
  for task in 0..seed % 4 {
    sample.set_link(task, task + 1, Link { strength: :weak, can_guess: false })
    sample.set_link(task + 1, rng.below(task + 1), Link { strength: :weak, can_guess: false })
  }

  var app = App.new(in_progress(sample, seed % 5, seed))
  for _ in 0..40 {
    if app.size() == 0 { break }
    (command, before) = (commands[rng.below(commands.size)], app.plan)
    app.go_to(rng.below(app.size()), rng.below(app.size()))
    if command is :hold and rng.choice(before.recorded) is some(cell) {
      app.go_to(cell.task, cell.source)
    }

    expected = model(before.matrix, command, app.cursor)
    was_ready = ready_tasks(before.value).has(app.cursor.task)
    expect app.run(command) == (expected is not none)

    after = app.plan
    expect cells_of(after.matrix) == (expected else cells_of(before.matrix))
    expect_nothing_unaccounted_for(after.value)
    expect sheet.decode(sheet.encode(after.matrix)) == after.matrix
    if command is :finish | :hold or (command is :begin and was_ready) {
      expect after.order == before.order
    }

    if after.matrix != before.matrix {
      app.undo()
      expect app.plan.matrix == before.matrix
      app.redo()
    }
  }
}

// Starts with just the links that aren't assumptions, does the work, and then adds the others.
fn replayed(table: Matrix) -> Matrix {
  var start = copy table, assumed = List<Cell>()
  for task in table.tasks() {
    start.set_stage(task, :not_begun)
    for source in table.tasks().filter(source => table.assumption(task, source) is not none) {
      start.set_link(task, source, none)
      assumed.push(Cell { task, source })
    }
  }

  var app = App.new(start)
  for task in copy app.plan.order {
    app.go_to(task, task)
    if table.has_begun(task) { app.run(:begin) }
    if table.is_done(task) { app.run(:finish) }
  }

  for cell in assumed {
    app.go_to(cell.task, cell.source)
    app.set_strength(table.link(cell.task, cell.source)?.strength else panic("it's a link"))
    if table.assumption(cell.task, cell.source) == :held { app.run(:hold) }
  }

  app.plan.matrix
}

test "a table's states are accepted exactly when the commands can make them" (seed: u16) {
  var rng = random.new(seed)
  for _ in 0..20 {
    var table = random_matrix(2 + rng.below(3), 2, rng.below(1 << 30))
    for task in table.tasks() {
      table.set_stage(task, Stage.all[min(rng.below(5), 2)])
      for source in table.tasks() {
        link = table.link(task, source) else continue
        can_guess = rng.below(3) > 0
        assumption: Assumption? = if can_guess { Assumption.all.get(rng.below(4)) } else { none }
        table.set_link(task, source, Link { ..link, can_guess, assumption })
      }
    }

    expect (states.first_fault(table) is none) == (replayed(table) == table)
  }
}

// The names of the cursor's row and column, as one word.
fn App.place(self) -> Text {
  @plan.matrix.names[@cursor.task] + @plan.matrix.names[@cursor.source]
}

// The working order is e, d, c, b, a, and of those e, c and a are done.
fn half_done() -> App {
  App.new(matrix_of(5, "ae1 ac1 ab1? bc1 cd1? de1 a:done c:done e:done"))
}

test "a cursor whose row or column goes moves to the next that's shown, or else to the last" {
  (is_reordered, from, to) =
    each((true, (4, 2), "db"), (true, (0, 3), "bd"), (false, (0, 2), "bd"), (false, (1, 4), "bd"))
  var app = half_done()
  expect app.plan.order == [4, 3, 2, 1, 0]
  if not is_reordered { app.toggle_order() }
  app.go_to(from.0, from.1)
  app.toggle_hiding()
  expect app.place() == to
  app.toggle_hiding()
  expect app.place() == to and app.revision == 0
}

test "the cursor passes over hidden tasks, and over the assumptions in their rows and columns" {
  var app = half_done()
  app.toggle_hiding()
  for (rows, columns, place) in [(-1, -1, "dd"), (1, 0, "bd"), (0, 1, "bb"), (9, -9, "bd")] {
    app.move_by(rows, columns)
    expect app.place() == place
  }

  app.go_to_next_assumption()
  expect app.place() == "bd" and app.plan.unsettled.size == 2
}

test "after a deletion the cursor goes to the row that was shown above, or else below" {
  var app = App.new(matrix_of(6, "a:done c:done e:done"))
  app.toggle_hiding()
  (row, place) = each((0, "dd"), (1, "bb"), (2, "dd"))
  app.move_by(row, 0)
  app.remove_task()
  expect app.place() == place
}

test "the only row that's shown can be deleted, and the hidden ones are still there" {
  var app = App.new(matrix_of(3, each("a:done b:done", "a:done c:done", "b:done c:done")))
  app.toggle_hiding()
  app.remove_task()
  expect app.shown_positions() == []
  app.toggle_hiding()
  expect app.shown_positions() == [0, 1] and app.link() is none
}

test "undo doesn't return the cursor to a cell that's hidden by now" {
  var app = App.new(matrix_of(3, "a:done"))
  app.rename_task("x")
  app.toggle_hiding()
  app.move_by(1, 1)
  app.undo()
  expect app.place() == "bb" and app.plan.matrix.names[0] == "a" and app.hides_done
}
