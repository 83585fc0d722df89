// whowaits [--print] [--hide-done] FILE
//
// Shows the table in FILE on the terminal and saves each change, until the user quits. Then it
// prints the plan.
import cli
import file_changes { Snapshot }
import io
import screen_io { ScreenIo }
import terminal
import extra/term_ui as ui
import ./app { App }
import ./plan { Plan }
import ./report
import ./saver { Saver }
import ./sheet
import ./split_keys { Fragment }
import ./storage
import ./view

// A file is only ever replaced or removed by a call that first checks for someone else's change.
claim never uses files except [
  files.read,
  Snapshot.replace_if_unchanged,
  Snapshot.remove_if_unchanged,
  io.make_private_folders,
]

// Shows which design tasks wait for one another, and which assumptions would let the work begin.
data Options {
  file: cli.File,   // the table, as CSV. A new one is created when you add a task
  print: Bool,      // just print the plan, without opening the table
  hide_done: Bool,  // hide the tasks that are done
}

Options is cli.Cli { file as "FILE" }

// How long the program has to finish after a signal such as SIGTERM.
const time_to_stop = 5s

const printed_width = 80

type State { app: App, saver: Saver, mode: view.Mode = :marking, fragment: Fragment = :nothing }

// Takes over the terminal, runs the view until it ends, saves, and then puts the terminal back.
fn run_on_screen(edit state: State) -> ui.Ending {
  options = ui.Options { uses_mouse: false }
  (ending, received) = terminal.full_screen(time_to_stop, screen => with ScreenIo = screen.io() {
    ended = ui.run(
      edit state,
      options,
      (edit draft, edit provider) => with ui.View = edit provider {
        warning = draft.saver.warning(draft.app)
        view.show(edit draft.app, edit draft.mode, edit draft.fragment, warning)
        draft.saver.run_in_view(draft.app)
      },
    )

    // Once the terminal is put back, closing it or a second Ctrl-C would end the program at once.
    as_cleanup(() => state.saver.save(state.app))
    ended
  })

  // If a signal stopped the program, it exits by that signal once main has returned.
  if received is some(signal) { Signals.exit_with_signal(signal) }
  ending
}

fn print_plan(plan: Plan, hides_done: Bool) {
  for section in report.sections(plan, hides_done) {
    for line in report.lines(plan, section, printed_width) { Console.print(line) }
  }
}

fn edit_table(take state: State) -> u8 {
  ending: ui.Ending? = run_on_screen(edit state) catch e {
    Log.line("whowaits: can't use the terminal: {e}")
    none
  }

  if state.saver.standing is :not_saved(failure, kept_in) {
    Console.print(sheet.encode(state.app.plan.matrix))
    if kept_in is some(place) {
      Log.line("whowaits: your table is kept in {place.display()}")
    }

    return io.report(1, "whowaits: can't save the table, so it's printed above: {failure}")
  }

  match ending {
    none => 1
    some(:interrupted) => 130  // as a shell reports Ctrl-C
    some(:quit) => {
      if state.saver.warning_for_plan() is some(warning) { Console.print("{warning}\n") }
      print_plan(state.app.plan.value, state.app.hides_done)
      0
    }
  }
}

pub fn main() -> u8 {
  options = cli.read<Options>("whowaits") catch e { return cli.report(e) }
  path = options.file.path()
  (opened, matrix) = storage.open(path, must_exist: options.print) catch e {
    return io.report(1, "whowaits: {e}")
  }

  if not options.print {
    var app = App.new(matrix)
    if options.hide_done { app.toggle_hiding() }
    return edit_table(State { app, saver: Saver.new(path, opened) })
  }

  print_plan(Plan.of(matrix), options.hide_done)
  0
}
