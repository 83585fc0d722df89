// Runs the real main on a simulated machine, where waiting takes no time, and reads its screen and
// its files.
import tasks
import extra/tui
import server/scenarios {
  HostProcess, becomes_true, main_host, read_file, start_command, write_file,
}
import /src/main
import /src/saver { save_delay }

// A file in which two tasks rely on each other. Each argument is the mark in that task's row.
pub fn pair_with(plans: Str, figures: Str = "3!") -> Text {
  "Task,Plans,Figures\nPlans,,{plans}\nFigures,{figures},\n"
}

// The file as it's opened, after the keys n and 2, and as someone else might save it.
pub const pair = pair_with("1")
pub const marked_pair = pair_with("2")
pub const their_pair = pair_with("3", figures: "1")

pub fn with_files(scene: fn()) {
  files = [("pair.csv", pair), ("bad.csv", "Task,a,b\na,,9\nb,,\n")]
  scenarios.run(
    main.main,
    autostart: false,
    settings: ["HOME=/home/ann"],
    files: files.map(x => (x.0, x.1.bytes)),
    scene,
  )
}

pub fn start(file: Str) -> HostProcess {
  app = start_command(file, has_terminal: true)
  press(app, "", "Who Waits for Whom")
  app
}

// Opens the table, which someone else then changes.
pub fn start_and_lose_file() -> HostProcess {
  app = start("pair.csv")
  write_file("pair.csv", their_pair)
  app
}

pub fn screen(app: HostProcess) -> Text {
  var pane = tui.Pane.new(80, 24, 0)
  _ = pane.push(app.terminal_output().bytes)
  pane.frame(0).text()
}

// Types the keys, and waits for the screen to show the text.
pub fn press(app: HostProcess, keys: Str, expected: Str) {
  app.type_text(keys)
  expect becomes_true(1s, () => screen(app).contains(expected))
}

// Like `press`, but returns before the change is saved. `press` first looks again after 400 ms.
pub fn press_unsaved(app: HostProcess, keys: Str, expected: Str) {
  app.type_text(keys)
  for _ in 0..40 {
    _ = tasks.sleep(save_delay / 10)
    if screen(app).contains(expected) { return }
  }

  expect screen(app).contains(expected)
}

pub fn exit_code(app: HostProcess, keys: Str) -> Int? {
  app.type_text(keys)
  app.wait_for_exit(10s)
}

const leave_screen = "\x1b[?1049l"

// Types the keys and q, and returns what's printed once the screen has been left.
pub fn printed_after(app: HostProcess, keys: Str = "") -> Text {
  expect exit_code(app, "{keys}q") == 0
  output = app.terminal_output().split_text(leave_screen).last() else ""
  output.replace("\r", "")
}

// Nothing stays suspended on a simulated machine, so this kills it as soon as it leaves the screen.
pub fn suspend_and_kill(app: HostProcess) {
  app.type_text("\x1a")
  for _ in 0..1000 {
    if app.terminal_output().contains(leave_screen) { break }
    _ = tasks.sleep(1ms)
  }

  expect app.terminal_output().contains(leave_screen)
  app.signal(:kill)
}

pub type Stop = quit | ctrl_c | terminate | hang_up | kill_while_suspended

pub fn stop(app: HostProcess, how: Stop) {
  match how {
    :quit => app.type_text("q")
    :ctrl_c => app.type_text("\x03")
    :terminate => app.signal(:term)
    :hang_up => app.signal(:hup)
    :kill_while_suspended => suspend_and_kill(app)
  }

  expect app.wait_for_exit(10s) is not none
}

// Returns the file without its byte-order mark and carriage returns.
pub fn saved(file: Str) -> Text? { read_file(file)?.trim_prefix("\u{feff}").replace("\r", "") }

pub fn file_name(path: Str) -> Str { path.cut_last('/').1 else path }

pub fn copy_paths() -> List<Text> {
  main_host()
    .edit_disk(disk => disk.files.keys())
    .filter(path => file_name(path).starts_with("unsaved-"))
}

// What each copy of an unsaved table holds.
pub fn copies() -> List<Text> { copy_paths().filter_map(path => saved(path)) }
