// whowaits [--print] [--hide-done] FILE
//
// Shows the table in FILE on the terminal and saves each change, until the user quits. Then it
// prints the plan.
import cli
import file_changes { Snapshot }
import io
import screen_io { ScreenIo }
import terminal
import extra/term_ui as ui
import ./app { App }
import ./plan { Plan }
import ./report
import ./rescue { Rescue }
import ./sheet
import ./split_keys { Fragment }
import ./storage { Storage }
import ./view

// A file is only ever replaced or removed by a call that first checks for someone else's change.
claim never uses files except [
  files.read,
  Snapshot.replace_if_unchanged,
  Snapshot.remove_if_unchanged,
  io.make_private_folders,
]

// Shows which design tasks wait for one another, and which assumptions would let the work begin.
data Options {
  file: cli.File,   // the table, as CSV. A new one is created when you add a task
  print: Bool,      // just print the plan, without opening the table
  hide_done: Bool,  // hide the tasks that are done
}

Options is cli.Cli { file as "FILE" }

// How long the program has to finish after a signal such as SIGTERM.
const time_to_stop = 5s

const save_delay = 250ms
const watch_period = 1s
const printed_width = 80

const out_of_date = "The file has changed since you opened it, so this plan may be out of date."

type State {
  app: App,
  storage: Storage,
  rescue: Rescue,
  mode: view.Mode = :marking,
  fragment: Fragment = :nothing,
  saved_revision: Int = 0,
  failure: io.Error? = none,   // why the latest save failed, if it did
  kept_in: Path? = none,       // where that save kept a copy, if it could
  is_up_to_date: Bool = true,  // what `watch` last found
}

// Someone who has only looked at the table has no marks to lose.
fn State.has_marked(self) -> Bool { @app.revision > 0 }

// If the table can't be saved, this keeps a copy of it wherever it can.
fn State.save(edit self, path: Path) {
  claim @app.revision == old @app.revision and @app.plan.matrix == old @app.plan.matrix
  claim if @app.revision > 0 {
    if @failure is none {
      // Keeping a copy is a save too, which mustn't count as the table's own.
      Storage.save(path: path, matrix: @app.plan.matrix) returned _ and Rescue.keep never called
    } else {
      Rescue.keep(matrix: @app.plan.matrix) called
    }
  }

  claim before Rescue.discard(_) { Storage.save returned _ and Rescue.keep never called }

  if not @has_marked() { return }
  @storage.save(path, @app.plan.matrix) catch e {
    (@failure, @kept_in) = (e, @rescue.keep(@app.plan.matrix))
    return
  }

  @rescue.discard()
  (@saved_revision, @failure, @kept_in) = (@app.revision, none, none)
}

// After a failure the work goes on, and the save is tried again. After a success it's repeated more
// slowly, to notice if someone else saves over the table.
fn State.autosave(edit self, path: Path) {
  is_due = if @saved_revision == @app.revision {
    ui.every("watch", watch_period)
  } else {
    ui.every("save", save_delay)
  }

  if is_due { @save(path) }
}

// The library suspends the program at a Ctrl-Z that the view doesn't take, and no timer runs after
// that. A signal mustn't cut this save short, since the last one would have to wait for `fg`.
fn State.save_before_suspending(edit self, path: Path) {
  ui.intercept_keys(event => {
    if event is :key(:char('z'), :ctrl) { as_cleanup(() => @save(path)) }
    false
  })
}

// Until the first change there's nothing to save, so the file is only looked at.
fn State.watch(edit self, path: Path) {
  if ui.every("watch", watch_period) { @is_up_to_date = @storage.is_up_to_date(path) }
}

fn State.warning(self) -> Text? {
  if not @has_marked() and not @is_up_to_date { return out_of_date }
  failure = try @failure
  match @kept_in {
    some(place) => "Not saved: {failure}. Your table is kept in {place.display()}"
    none => "Not saved: {failure}. If you quit, your table will be printed."
  }
}

// Takes over the terminal, runs the view until it ends, saves, and then puts the terminal back.
fn run_on_screen(edit state: State, path: Path) -> ui.Ending {
  options = ui.Options { uses_mouse: false }
  (ending, received) = terminal.full_screen(time_to_stop, screen => with ScreenIo = screen.io() {
    ended = ui.run(
      edit state,
      options,
      (edit draft, edit provider) => with ui.View = edit provider {
        view.show(edit draft.app, edit draft.mode, edit draft.fragment, draft.warning())
        if draft.has_marked() { draft.autosave(path) } else { draft.watch(path) }
        draft.save_before_suspending(path)
      },
    )

    // Once the terminal is put back, closing it or a second Ctrl-C would end the program at once.
    as_cleanup(() => state.save(path))
    ended
  })

  // If a signal stopped the program, it exits by that signal once main has returned.
  if received is some(signal) { Signals.exit_with_signal(signal) }
  ending
}

fn print_plan(plan: Plan, hides_done: Bool) {
  for section in report.sections(plan, hides_done) {
    for line in report.lines(plan, section, printed_width) { Console.print(line) }
  }
}

fn edit_table(take state: State, path: Path) -> u8 {
  ending: ui.Ending? = run_on_screen(edit state, path) catch e {
    Log.line("whowaits: can't use the terminal: {e}")
    none
  }

  if state.failure is some(failure) {
    Console.print(sheet.encode(state.app.plan.matrix))
    if state.kept_in is some(place) {
      Log.line("whowaits: your table is kept in {place.display()}")
    }

    return io.report(1, "whowaits: can't save the table, so it's printed above: {failure}")
  }

  match ending {
    none => 1
    some(:interrupted) => 130  // as a shell reports Ctrl-C
    some(:quit) => {
      if not state.storage.is_up_to_date(path) { Console.print("{out_of_date}\n") }
      print_plan(state.app.plan.value, state.app.hides_done)
      0
    }
  }
}

pub fn main() -> u8 {
  options = cli.read<Options>("whowaits") catch e { return cli.report(e) }
  path = options.file.path()
  (opened, matrix) = storage.open(path, must_exist: options.print) catch e {
    return io.report(1, "whowaits: {e}")
  }

  if not options.print {
    var app = App.new(matrix)
    if options.hide_done { app.toggle_hiding() }
    return edit_table(State { app, storage: opened, rescue: Rescue.of(path) }, path)
  }

  print_plan(Plan.of(matrix), options.hide_done)
  0
}
