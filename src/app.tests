// Compares the commands that follow the work with a plain model, in which cells are as in a file.
import random
import ./matrix { Assumption, Stage }
import ./samples { closure, in_progress, is_guessed, random_matrix, ready_tasks }
import ./sheet
import ./states

type Command = begin | finish | hold | take_back | mark | toggle_guess | clear | delete

fn App.go_to(edit self, task: Size, source: Size) { @cursor = Cell { task, source } }

// Returns false if the command is refused.
fn App.run(edit self, command: Command) -> ignorable Bool {
  match command {
    :begin => @begin_task()
    :finish => @finish_task()
    :hold => @hold_assumption()
    :take_back => @take_back_task()
    :mark => @set_strength(:medium)
    :toggle_guess => @toggle_guessable()
    :clear => @clear_link()
    :delete => @remove_task()
  } catch _ {
    return false
  }

  true
}

fn cells_of(table: Matrix) -> List<List<Text>> {
  table.tasks().map(task => table.tasks().map(source => {
    if task == source {
      Text(table.stages[task].word)
    } else {
      table.link(task, source)?.mark() else ""
    }
  }))
}

fn partners_of(table: Matrix, task: Size) -> List<Size> {
  firm = closure(table, (_, _, link) => not link.can_guess)
  table.tasks().filter(other => firm[task][other] and firm[other][task])
}

// The cells after the command, or none if it should be refused.
fn model(table: Matrix, command: Command, cursor: Cell) -> List<List<Text>>? {
  (task, source, tasks) = (cursor.task, cursor.source, table.tasks())
  partners = partners_of(table, task)
  var cells = cells_of(table)
  (stage, mark) = (copy cells[task][task], copy cells[task][source])
  match command {
    :begin => {
      if stage != "" { return none }
      awaited = tasks.filter(other => not partners.has(other) and cells[other][other] != "done")
      for partner in partners {
        cells[partner][partner] = "begun"
        for other in awaited {
          if cells[partner][other].ends_with("!") { return none }
          if cells[partner][other] != "" { cells[partner][other].add("?") }
        }
      }
    }
    :finish => {
      if stage != "begun" { return none }
      for partner in partners { cells[partner][partner] = "done" }
    }
    :hold => {
      if not mark.ends_with("?") or cells[source][source] != "done" { return none }
      cells[task][source] = mark.replace("?", "=")
    }
    :take_back => {
      if stage == "" { return none }
      uses = closure(table, (user, _, link) => table.has_begun(user) and link.assumption is none)
      for taken in tasks.filter(other => uses[other][task]) {
        cells[taken] = cells[taken].map(cell => cell.replace("?", "").replace("=", ""))
        cells[taken][taken] = ""
        for edit row in cells { row[taken] = row[taken].replace("=", "?") }
      }
    }
    :mark => if task != source {
      is_open = stage != "" and not partners.has(source)
      cells[task][source] = if mark != "" { "2{mark[1..]}" } else if is_open { "2?" } else { "2" }
    }
    :toggle_guess => {
      if stage != "" { return none }
      if task != source {
        cells[task][source] = if mark == "" {
          "3!"
        } else if mark.size == 2 {
          mark[..1]
        } else {
          "{mark}!"
        }
      }
    }
    :clear => if task != source {
      var cleared = copy table
      cleared.set_link(task, source, none)
      if stage != "" and partners_of(cleared, task) != partners { return none }
      cells[task][source] = ""
    }
    :delete => {
      if stage != "" and partners.size > 1 { return none }
      _ = cells.remove(task)
      for edit row in cells { _ = row.remove(task) }
    }
  }

  cells
}

fn expect_nothing_unaccounted_for(plan: Plan) {
  table = plan.matrix
  for task in table.tasks().filter(task => table.has_begun(task)) {
    partners = partners_of(table, task)
    for source in table.tasks().filter(source => table.link(task, source) is not none) {
      is_open = table.assumption(task, source) == :open
      expect table.is_done(source) or is_open or (partners.has(source) and table.has_begun(source))
      expect plan.assumed.has(Cell { task, source }) == is_open
    }
  }
}

// Work goes forward more often than it's taken back, and few tasks are deleted.
const commands: [Command] = [
  :begin,
  :begin,
  :begin,
  :begin,
  :finish,
  :finish,
  :finish,
  :finish,
  :hold,
  :hold,
  :hold,
  :take_back,
  :mark,
  :mark,
  :toggle_guess,
  :toggle_guess,
  :clear,
  :clear,
  :delete,
]

test "each command does as the model does, is one step of undo, and leaves a table that opens again" (
  seed: u16,
) {
  var rng = random.new(seed), sample = random_matrix(7, 2 + seed % 4, seed)
  for task in 0..seed % 4 {
    sample.set_link(task, task + 1, Link { strength: :weak, can_guess: false })
    sample.set_link(task + 1, rng.below(task + 1), Link { strength: :weak, can_guess: false })
  }

  var app = App.new(in_progress(sample, seed % 5, seed))
  for _ in 0..40 {
    if app.size() == 0 { break }
    (command, before) = (commands[rng.below(commands.size)], app.plan)
    app.go_to(rng.below(app.size()), rng.below(app.size()))
    if command is :hold and rng.choice(before.recorded) is some(cell) {
      app.go_to(cell.task, cell.source)
    }

    expected = model(before.matrix, command, app.cursor)
    was_ready = ready_tasks(before.value).has(app.cursor.task)
    expect app.run(command) == (expected is not none)

    after = app.plan
    expect cells_of(after.matrix) == (expected else cells_of(before.matrix))
    expect_nothing_unaccounted_for(after.value)
    expect sheet.decode(sheet.encode(after.matrix)) == after.matrix
    if command is :finish | :hold or (command is :begin and was_ready) {
      expect after.order == before.order
    }

    if after.matrix != before.matrix {
      app.undo()
      expect app.plan.matrix == before.matrix
      app.redo()
    }
  }
}

// Starts with just the links that aren't assumptions, does the work, and then adds the others.
fn replayed(table: Matrix) -> Matrix {
  var start = copy table, assumed = List<Cell>()
  for task in table.tasks() {
    start.set_stage(task, :not_begun)
    for source in table.tasks().filter(source => table.assumption(task, source) is not none) {
      start.set_link(task, source, none)
      assumed.push(Cell { task, source })
    }
  }

  var app = App.new(start)
  for task in copy app.plan.order {
    app.go_to(task, task)
    if table.has_begun(task) { app.run(:begin) }
    if table.is_done(task) { app.run(:finish) }
  }

  for cell in assumed {
    app.go_to(cell.task, cell.source)
    app.set_strength(table.link(cell.task, cell.source)?.strength else panic("it's a link"))
    if table.assumption(cell.task, cell.source) == :held { app.run(:hold) }
  }

  app.plan.matrix
}

test "a table's states are accepted exactly when the commands can make them" (seed: u16) {
  var rng = random.new(seed)
  for _ in 0..20 {
    var table = random_matrix(2 + rng.below(3), 2, rng.below(1 << 30))
    for task in table.tasks() {
      table.set_stage(task, Stage.all[min(rng.below(5), 2)])
      for source in table.tasks() {
        link = table.link(task, source) else continue
        can_guess = rng.below(3) > 0
        assumption: Assumption? = if can_guess { Assumption.all.get(rng.below(4)) } else { none }
        table.set_link(task, source, Link { ..link, can_guess, assumption })
      }
    }

    expect (states.first_fault(table) is none) == (replayed(table) == table)
  }
}
