// whowaits [--print] FILE
//
// Shows the table in FILE on the terminal until the user quits, and then prints its plan.
import cli
import io
import screen_io { ScreenIo }
import terminal
import extra/term_ui as ui
import ./app { App }
import ./plan { Plan }
import ./report
import ./storage
import ./view

// Shows which design tasks wait for one another.
data Options {
  file: cli.File,  // the table, as CSV
  print: Bool,     // just print the plan, without opening the table
}

Options is cli.Cli { file as "FILE" }

// How long the program has to finish after a signal such as SIGTERM.
const time_to_stop = 5s

const printed_width = 80

type State { app: App, mode: view.Mode = :marking }

// Takes over the terminal, runs the view until it ends, and then puts the terminal back.
fn run_on_screen(edit state: State) -> ui.Ending {
  (ending, received) = terminal.full_screen(time_to_stop, screen => with ScreenIo = screen.io() {
    ui.run(
      edit state,
      ui.Options { uses_mouse: false, uses_alt: false },
      (edit draft, edit provider) => with ui.View = edit provider {
        view.show(edit draft.app, edit draft.mode)
      },
    )
  })

  // If a signal stopped the program, it exits by that signal once main has returned.
  if received is some(signal) { Signals.exit_with_signal(signal) }
  ending
}

fn print_plan(plan: Plan) {
  for section in report.sections(plan) {
    for line in report.lines(plan, section, printed_width) { Console.print(line) }
  }
}

fn main() -> u8 {
  options = cli.read<Options>("whowaits") catch e { return cli.report(e) }
  path = options.file.path()
  matrix = storage.load(path, must_exist: options.print) catch e {
    return io.report(1, "whowaits: {e}")
  }

  if options.print {
    print_plan(Plan.of(matrix))
    return 0
  }

  var state = State { app: App.new(matrix) }
  ending = run_on_screen(edit state) catch e {
    return io.report(1, "whowaits: can't use the terminal: {e}")
  }

  if ending is :interrupted { return 130 }  // as a shell reports Ctrl-C
  print_plan(state.app.plan.value)
  0
}
