// What the screen shows, and what each key does.
import extra/term_ui as ui
import extra/tui { Style }
import ./app { App }
import ./details { Question }
import ./grid
import ./matrix { Matrix, NameProblem, Strength }
import ./progress { Refusal }
import ./report
import ./split_keys { Fragment }

// How far Page Up and Page Down move the cursor.
const page_rows = 10

const help = """
  Each row's task relies on the tasks of the columns that are marked. In working
  order, a mark above the diagonal is a wait for something that comes later.

  [1]  a suggested assumption         ↺  revisit this if the assumption is wrong
  \{1}  an open assumption             ?  then check what this one assumed
  (1)  an assumption that held        ◆  worked out together with other tasks
   3!  impossible to guess            ○  ready to begin
  ┌─┐  tasks that wait in circles     ◐  begun         ✓  done

  arrows, h j k l   move, as do Page Up, Page Down, Home and End
  1  2  3           mark a weak, medium or strong link
  !                 mark the link as impossible to guess, or possible again
  0, Delete         clear the link
  s  f              begin this row's task, or mark it done
  c                 record that this open assumption held
  w                 take back this row's task, and all that's built on it
  n                 go to the next assumption
  o                 switch between working order and the order of entry
  z                 hide the tasks that are done, or show them again
  a  r  D           add tasks, or rename or delete this row's task
  u  U              undo, redo. Every change is saved as you make it
  p  q              read the plan, or quit and print it
  """

// What's open over the table, or in its place.
pub type Mode =
  | marking
  | refused(Refusal)
  | naming(Naming)
  | asking(Question)
  | reading_plan
  | reading_help

pub data Naming { is_new_task: Bool, typed: Text = "", problem: NameProblem? = none }

// This runs again after every key or timer, so it changes the state only inside a handler.
pub fn show(edit app: App, edit mode: Mode, edit fragment: Fragment, warning: Text?) {
  // A task is only deleted by the key that confirms it, once the question is open.
  claim before Matrix.remove_task(_, _) {
    last ui.is_pressed(key: :char('y'), mods: :plain) returned true
  }

  claim if old mode is not :asking(:delete) { Matrix.remove_task never called }

  // The same goes for taking a task back.
  claim before progress.take_back(_, _) {
    last ui.is_pressed(key: :char('y'), mods: :plain) returned true
  }

  claim if old mode is not :asking(:take_back) { progress.take_back never called }

  split_keys.drop_leftovers(edit fragment)
  match mode {
    :marking | :refused(_) | :naming(_) => table_screen(edit app, edit mode)
    :asking(question) => question_screen(edit app, edit mode, question)
    :reading_plan => plan_screen(edit app, edit mode)
    :reading_help => help_screen(app, edit mode)
  } catch refusal {
    mode = :refused(refusal)
  }

  if ui.is_pressed(:char('q')) { ui.quit() }
  if warning is some(text) { ui.text(text, style: Style { color: :red, bold: true }) }
  if edit mode is :naming(naming) {
    outcome = naming_dialog(edit app, edit naming, edit fragment)
    if outcome is :closed { mode = :marking }
  }
}

fn table_screen(edit app: App, edit mode: Mode) fails Refusal {
  // The reason for a refusal stays until the next key, which then works as usual.
  ui.intercept_keys(_ => {
    if mode is :refused(_) { mode = :marking }
    false
  })

  title_bar(app, order_name(app))
  table_area(app)
  if not app.shown_tasks().is_empty() {
    detail_lines(width => if mode is :refused(refusal) {
      details.refusal_reason(app.plan.matrix, refusal, width)
    } else {
      details.describe(app.plan.value, app.cursor, app.is_reordered, width)
    })

    movement_keys(edit app)
    editing_keys(edit app, edit mode)
    progress_keys(edit app, edit mode)
  }

  if ui.is_pressed(:char('a')) { mode = :naming(Naming { is_new_task: true }) }
  if ui.is_pressed(:char('u')) { app.undo() }
  if ui.is_pressed(:char('U')) { app.redo() }
  if ui.is_pressed(:char('o')) { app.toggle_order() }
  if ui.is_pressed(:char('z')) { app.toggle_hiding() }
  if ui.is_pressed(:char('p')) { mode = :reading_plan }
  if ui.is_pressed(:char('?')) { mode = :reading_help }
  key_line("? help  1-3 mark  ! no guess  a add  n next guess  o order  p plan  q quit")
}

// The grid, or why there's none, and then how many tasks are hidden.
fn table_area(app: App) {
  if app.shown_tasks().is_empty() {
    reason = if app.size() == 0 {
      "There are no tasks yet. Press a to add some."
    } else {
      "No task is left to show, since all are done. Press a to add more."
    }

    ui.column(height: :fill, padding: (2, 1), () => ui.text(reason))
  } else {
    ui.canvas((edit frame) => grid.draw(edit frame, app))
  }

  if details.hidden_note(app.plan.value, app.hides_done) is some(note) {
    ui.label(" {note} Press z to show all.", style: Style { color: :green })
  }
}

fn order_name(app: App) -> Str {
  if app.is_reordered { "working order" } else { "as entered" }
}

// The two lines below the table, which `words` fits to the width that it's given.
fn detail_lines(words: fn(Size) -> (Text, Text)) {
  ui.separator()
  ui.with_size(height: :fixed(2), (columns, _) => {
    (first, second) = words(max(columns - 1, 0))
    ui.label(" {first}", style: Style { bold: true })
    ui.label(" {second}")
  })
}

// The table, with a question in place of the details. Any key closes it.
fn question_screen(edit app: App, edit mode: Mode, question: Question) fails Refusal {
  title_bar(app, order_name(app))
  table_area(app)
  detail_lines(width => details.ask(app.plan.value, question, app.cursor.task, width))
  key_line(question.keys)

  // Any key but y only closes the question, even q or Ctrl-Z.
  ui.intercept_keys(event => {
    if event is :key(:char('y'), :plain) | :key(:char('c'), :ctrl) { return false }
    mode = :marking
    true
  })

  if ui.is_pressed(:char('y')) {
    mode = :marking
    match question {
      :delete => app.remove_task()
      :begin => app.begin_task()
      :take_back => app.take_back_task()
    }
  }
}

fn plan_screen(edit app: App, edit mode: Mode) {
  title_bar(app, "plan")
  sections = report.sections(app.plan.value, app.hides_done)
  ui.with_size((columns, _) => ui.scroll_list("plan", sections.size, at => {
    for line in report.lines(app.plan.value, sections[at], max(columns - 2, 0)) {
      ui.label(" {line}")
    }
  }))

  if ui.is_pressed(:char('z')) { app.toggle_hiding() }
  if ui.is_pressed(:escape) or ui.is_pressed(:char('p')) { mode = :marking }
  key_line("↑ ↓ scroll  Esc table  q quit and print")
}

fn help_screen(app: App, edit mode: Mode) {
  title_bar(app, "help")
  ui.scroll("help", () => for line in help.lines() { ui.label(" {line}") })
  if ui.is_pressed(:escape) or ui.is_pressed(:char('?')) { mode = :marking }
  key_line("↑ ↓ scroll  Esc table  q quit")
}

fn key_line(keys: Str) { ui.label(" {keys}", style: Style { dim: true }) }

fn title_bar(app: App, mode: Str) {
  // The labels inherit this. Reversing them as well would turn them back.
  ui.row(style: Style { reverse: true }, () => {
    ui.label(" Who Waits for Whom · {mode}")
    ui.label("  {report.summary(app.plan.value)} ", align: :right, width: :fill)
  })
}

fn movement_keys(edit app: App) {
  if ui.is_pressed(:up) or ui.is_pressed(:char('k')) { app.move_by(-1, 0) }
  if ui.is_pressed(:down) or ui.is_pressed(:char('j')) { app.move_by(1, 0) }
  if ui.is_pressed(:left) or ui.is_pressed(:char('h')) { app.move_by(0, -1) }
  if ui.is_pressed(:right) or ui.is_pressed(:char('l')) { app.move_by(0, 1) }
  if ui.is_pressed(:page_up) { app.move_by(-page_rows, 0) }
  if ui.is_pressed(:page_down) { app.move_by(page_rows, 0) }
  if ui.is_pressed(:home) { app.move_by(0, -app.size()) }
  if ui.is_pressed(:end) { app.move_by(0, app.size()) }
  if ui.is_pressed(:char('n')) { app.go_to_next_assumption() }
}

fn editing_keys(edit app: App, edit mode: Mode) fails Refusal {
  for strength in Strength.all {
    if ui.is_pressed(:char(strength.digit)) { app.set_strength(strength) }
  }

  if ui.is_pressed(:char('!')) { app.toggle_guessable() }
  if ui.is_pressed(:char('0')) or ui.is_pressed(:delete) or ui.is_pressed(:backspace) {
    app.clear_link()
  }

  if ui.is_pressed(:char('r')) {
    mode = :naming(Naming { is_new_task: false, typed: app.plan.matrix.names[app.cursor.task] })
  }

  if ui.is_pressed(:char('D')) {
    progress.check_can_remove(app.plan.value, app.cursor.task)
    mode = :asking(:delete)
  }
}

fn progress_keys(edit app: App, edit mode: Mode) fails Refusal {
  if ui.is_pressed(:char('s')) {
    progress.check_can_begin(app.plan.value, app.cursor.task)
    if progress.is_ready(app.plan.value, app.cursor.task) {
      app.begin_task()
    } else {
      mode = :asking(:begin)
    }
  }

  if ui.is_pressed(:char('f')) { app.finish_task() }
  if ui.is_pressed(:char('c')) { app.hold_assumption() }
  if ui.is_pressed(:char('w')) {
    progress.check_can_take_back(app.plan.value, app.cursor.task)
    mode = :asking(:take_back)
  }
}

type Dialog = still_open | closed

// Draws the dialog that asks for a name, and takes its keys.
fn naming_dialog(edit app: App, edit naming: Naming, edit fragment: Fragment) -> Dialog {
  var outcome = Dialog.still_open
  ui.dialog("naming", if naming.is_new_task { "Add tasks" } else { "Rename the task" }, () => {
    split_keys.notice_unknown(edit fragment)
    if ui.text_input("name", edit naming.typed) { outcome = submit_name(edit app, edit naming) }
    if ui.is_pressed(:escape) { outcome = :closed }
    if naming.problem is some(problem) {
      ui.text("Sorry, {problem.message}.", style: Style { color: :red })
    }

    hint = if naming.is_new_task {
      "Enter adds this task. Esc ends the list."
    } else {
      "Enter renames it. Esc cancels."
    }

    ui.label(hint, style: Style { dim: true })
  })

  outcome
}

// The dialog stays open after a new task, for the next one.
fn submit_name(edit app: App, edit naming: Naming) -> Dialog {
  if naming.is_new_task and naming.typed.is_empty() { return :closed }
  (if naming.is_new_task {
    app.add_task(naming.typed)
  } else {
    app.rename_task(naming.typed)
  }) catch problem {
    naming.problem = problem
    return :still_open
  }

  naming = Naming { is_new_task: naming.is_new_task }
  if naming.is_new_task { :still_open } else { :closed }
}
