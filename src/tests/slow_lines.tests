// Keys that a slow line delivers in pieces.
import tasks
import server/scenarios { HostProcess, read_file }
import ./helpers/machine {
  Stop, exit_code, marked_pair, press, saved, screen, start, stop, with_files,
}
import ./helpers/ministry { ministry, plan_after, saved_mark, start_ministry }

// Types the two pieces of a key as a slow line might deliver them.
fn type_split(app: HostProcess, front: Str, rest: Str, gap: Duration = 150ms) {
  app.type_text(front)
  _ = tasks.sleep(gap)
  app.type_text(rest)
}

test "a left arrow that a slow line splits in two deletes no task" with scenarios {
  with_files(() => {
    app = start_ministry()
    press(app, "n", "Assume it")
    app.type_text("\x1b")
    _ = tasks.sleep(150ms)
    app.type_text("[D")
    scenarios.wait(1s)
    expect screen(app).contains("12 tasks") and read_file("ministry.csv") == ministry.utf8()
    expect not screen(app).contains("Delete")

    press(app, "D", "Delete Architectural plans and its 11 links?")
    expect screen(app).contains("y deletes it, any other key keeps it.")
    press(app, "q", "Assume it")
    expect app.wait_for_exit(1s) is none and screen(app).contains("12 tasks")
  })
}

test "a left arrow that's split into Esc and OD asks about deleting, and n keeps the task"
    with scenarios {
  with_files(() => {
    app = start_ministry()
    press(app, "n", "Architectural plans relies on Structural figures")
    before = screen(app)
    type_split(app, "\x1b", "OD")
    press(app, "", "Delete Architectural plans and its 11 links?")
    press(app, "n", "Assume it")
    expect screen(app) == before
    expect exit_code(app, "q") == 0 and read_file("ministry.csv") == ministry.utf8()
  })
}

test "a key that a slow line splits in two marks no link, and the next key works" with scenarios {
  with_files(() => {
    app = start_ministry()
    press(app, "n", "Assume it")
    before = screen(app)
    (opening, front, rest) = each(
      ("", "\x1b", "[3~"),
      ("", "\x1b[", "3~"),
      ("", "\x1b", "[2~"),
      ("", "\x1b", "[D"),
      ("p", "\x1b", "[3~"),
      ("r", "\x1b", "[3~"),
    )
    type_split(app, "{opening}{front}", rest)
    scenarios.wait(1s)
    expect read_file("ministry.csv") == ministry.utf8() and screen(app) == before
    press(app, "2", "relies on Structural figures (medium)")
  })
}

test "a digit after a lone Esc marks the link, and a whole Delete clears it" with scenarios {
  with_files(() => {
    app = start_ministry()
    type_split(app, "n\x1b", "3")
    scenarios.wait(1s)
    expect saved_mark("Architectural plans", "Structural figures") == "3"
    _ = plan_after(app, "\x1b[3~")
    expect saved_mark("Architectural plans", "Structural figures") == ""
  })
}

test "Ctrl-C and Ctrl-Z work after the front of a key" with scenarios {
  with_files(() => {
    app = start("pair.csv")
    (front, rest) = each(("\x1b", "["), ("\x1b", "[1;"), ("\x1b[", "3"), ("\x1b[3", ""))
    type_split(app, "n2{front}", rest)
    stop(app, each(Stop.ctrl_c, :kill_while_suspended))
    expect saved("pair.csv") == marked_pair
  })
}

// Types the key in pieces. The gap after `cut` bytes is too long for the library to wait out, and
// the later ones are drawn.
fn type_in_pieces(app: HostProcess, key: Str, cut: Size, gaps: [u8]) {
  app.type_text(key[..cut])
  _ = tasks.sleep(if cut <= 2 { 150ms } else { 1.5s })
  for at, byte in key.bytes[cut..] {
    app.type_bytes([byte])
    _ = tasks.sleep([0ms, 150ms, 1m][(gaps.get(at) else 0) % 3])
  }
}

test "however keys are cut up, and on any screen, no piece of one acts as a key of its own" (
  keys: List<(List<u8>, u8, u8)>,
  gaps: List<u8>,
  screen_choice: u8,
) with scenarios {
  with_files(() => {
    app = start("pair.csv")
    press(app, "n3", "Figures (strong)")
    (before, file) = (screen(app), saved("pair.csv"))
    app.type_text(["", "p", "?", "r", "a", "D", "f", "\x1b"][screen_choice % 8])
    for (numbers, last, cut) in keys.first_items(3) {
      middle = numbers.first_items(5).map(choice => "{Char(";0123456789"[choice % 11])}").join("")
      var key = "\x1b[{middle}{Char("~DAsuaqrn!y\r\x7f"[last % 13])}"
      size = key.size
      if key == "\x1b[200~" { key.add("\x1b[201~") }  // That begins a paste, which has to end.
      type_in_pieces(app, key, 1 + cut % (size - 1), gaps)
    }

    // A name that's being typed has to be as it was, too. Enter and Esc then close what's open.
    app.type_text("\r\x1b")
    scenarios.wait(1s)
    expect screen(app) == before and saved("pair.csv") == file
    expect exit_code(app, "2q") == 0 and saved("pair.csv") == marked_pair
  })
}
