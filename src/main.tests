// These tests run the real main on a simulated machine, where waiting takes no time.
import extra/tui
import server/scenarios { CommandResult, HostProcess, becomes_true, run_command, start_command }

const pair = "Task,Plans,Figures\nPlans,,1\nFigures,3!,\n"

fn with_files(scene: fn()) {
  files = [("pair.csv", pair), ("bad.csv", "Task,a,b\na,,9\nb,,\n")]
  scenarios.run(main, autostart: false, files: files.map(x => (x.0, x.1.bytes)), scene)
}

fn screen(app: HostProcess) -> Text {
  var pane = tui.Pane.new(80, 24, 0)
  _ = pane.push(app.terminal_output().bytes)
  pane.frame(0).text()
}

// Types the keys, and waits for the screen to show the text.
fn press(app: HostProcess, keys: Str, expected: Str) {
  app.type_text(keys)
  expect becomes_true(1s, () => screen(app).contains(expected))
}

fn start(file: Str) -> HostProcess {
  app = start_command(file, has_terminal: true)
  press(app, "", "Who Waits for Whom")
  app
}

fn exit_code(app: HostProcess, keys: Str) -> Int? {
  app.type_text(keys)
  app.wait_for_exit(10s)
}

test "it shows the file's table until q or Ctrl-C" with scenarios {
  with_files(() => {
    app = start("pair.csv")
    expect screen(app).contains("Figures")
    expect exit_code(app, "q") == 0
    expect exit_code(start("pair.csv"), "\x03") == 130
  })
}

test "a file that isn't a table is refused" with scenarios {
  with_files(() => {
    stderr = "whowaits: \"bad.csv\", line 2: \"9\" isn't 1, 2, 3, 1!, 2!, 3! or empty\n"
    expect run_command("bad.csv") == CommandResult { exit_code: 1, stderr }
  })
}

test "it says so if there's no terminal" with scenarios {
  with_files(() => {
    result = run_command("pair.csv")
    expect result.exit_code == 1 and result.stderr.contains("can't use the terminal")
  })
}

test "the plan is printed after q, or at once with --print" with scenarios {
  with_files(() => {
    printed = run_command("--print pair.csv")
    expect printed.exit_code == 0 and printed.stdout.contains("Plans (1) begins on assumptions")

    app = start("pair.csv")
    expect exit_code(app, "q") == 0 and screen(app).contains("Plans (1) begins on assumptions")

    stderr = "whowaits: \"none.csv\": no such file or folder\n"
    expect run_command("--print none.csv") == CommandResult { exit_code: 1, stderr }
  })
}
