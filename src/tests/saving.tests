// When the table is saved, however the program ends.
import sim
import tasks
import unix { SignalKind }
import server/scenarios { becomes_true, main_host, read_file, write_file }
import ./helpers/machine {
  Stop, copies, exit_code, marked_pair, pair, pair_with, press, press_unsaved, saved, screen, start,
  start_and_lose_file, stop, suspend_and_kill, their_pair, with_files,
}

test "a new table is saved without being asked, and opens again" with scenarios {
  with_files(() => {
    app = start("new.csv")
    press(app, "aPlans\rFigures\r\r!kl2", "1 assumption")
    expect becomes_true(1s, () => saved("new.csv") == marked_pair)
    app.signal(:kill)
    expect screen(start("new.csv")).contains("2 tasks, 1 box, 1 assumption")
  })
}

test "each change and each undo is saved, in the order of entry" with scenarios {
  with_files(() => {
    app = start("pair.csv")
    for (keys, mark) in [("n0", ""), ("u", "1"), ("2", "2"), ("u3", "3"), ("uU0", "")] {
      app.type_text(keys)
      expect becomes_true(1s, () => saved("pair.csv") == pair_with(mark))
    }

    // This puts Figures first in the working order.
    app.type_text("1jh0")
    expect exit_code(app, "q") == 0 and screen(app).contains("1. Figures")
    expect saved("pair.csv") == pair_with("1", figures: "")
  })
}

test "looking at a table doesn't write its file" with scenarios {
  with_files(() => {
    expect exit_code(start("pair.csv"), "nojoq") == 0 and read_file("pair.csv") == pair
    expect exit_code(start("new.csv"), "q") == 0 and read_file("new.csv") is none
  })
}

test "a title in the file's first cell stays while I only look, and goes at the first save"
    with scenarios {
  with_files(() => {
    titled = "Health ministry,Plans,Figures\nPlans,,1\nFigures,3,\n"
    write_file("titled.csv", titled)
    expect exit_code(start("titled.csv"), "nozpq") == 0 and read_file("titled.csv") == titled
    expect exit_code(start("titled.csv"), "sq") == 0
    expect saved("titled.csv") == "Task,Plans,Figures\nPlans,begun,1?\nFigures,3,\n"
  })
}

test "the last mark is saved however the program ends" with scenarios {
  with_files(() => {
    app = start("pair.csv")
    press_unsaved(app, "n2", "[2]")
    expect read_file("pair.csv") == pair
    stop(app, each(Stop.all))
    expect saved("pair.csv") == marked_pair and copies() == []
  })
}

test "Ctrl-Z saves first on every screen, and keys that come with it change nothing after that"
    with scenarios {
  with_files(() => {
    app = start("pair.csv")
    app.type_text("n2{each("", "p", "?", "r", "ax", "f", "Dn", "\x1a3")}")
    suspend_and_kill(app)
    expect saved("pair.csv") == marked_pair and copies() == []
  })
}

test "a hang-up in the middle of a save loses nobody's marks" with scenarios {
  with_files(() => {
    is_changed = each(false, true)
    app = if is_changed { start_and_lose_file() } else { start("pair.csv") }
    press_unsaved(app, "n2", "[2]")
    operation = each(1..=60)
    (_, hang_up) =
      sim.pause_at_file_operation(operation, 1m, () => tasks.sleep(400ms), _ => app.signal(:hup))
    if operation == 1 { expect hang_up is not none }
    if operation == 60 { expect hang_up is none }  // So no operation was left out.
    if hang_up is none { app.signal(:hup) }

    expect app.wait_for_exit(10s) is not none
    expect saved("pair.csv") == if is_changed { their_pair } else { marked_pair }
    expect copies() == if is_changed { [marked_pair] } else { [] }
  })
}

test "closing the terminal just after q doesn't lose the last mark" with scenarios {
  with_files(() => {
    app = start("pair.csv")
    _ = sim.pause_at_file_operation(1, 1m, () => exit_code(app, "n2q"), _ => app.signal(:hup))
    expect saved("pair.csv") == marked_pair
  })
}

test "however the program is stopped, a signal at any point of its last save loses no marks"
    with scenarios {
  with_files(() => {
    is_changed = each(false, true)
    app = if is_changed { start_and_lose_file() } else { start("pair.csv") }
    press_unsaved(app, "n2", "[2]")
    (how, signal) = (each(Stop.all), each(SignalKind.hup, :int, :term, :quit))
    operation = each(1..=40)
    (_, signaled) =
      sim.pause_at_file_operation(operation, 1m, () => stop(app, how), _ => app.signal(signal))
    if operation == 1 { expect signaled is not none }
    if operation == 40 { expect signaled is none }  // So no operation was left out.

    expect saved("pair.csv") == if is_changed { their_pair } else { marked_pair }
    expect copies() == if is_changed { [marked_pair] } else { [] }
  })
}

test "a save that failed is tried again" with scenarios {
  with_files(() => {
    app = start("pair.csv")
    main_host().edit_disk(disk => { disk.free_bytes = 0 })
    press(app, "n2", "Not saved")
    main_host().edit_disk(disk => { disk.free_bytes = 1 << 20 })
    expect becomes_true(1s, () => not screen(app).contains("Not saved"))
    expect saved("pair.csv") == marked_pair
  })
}

test "if no file can be written, the table is printed" with scenarios {
  with_files(() => {
    app = start("pair.csv")
    main_host().edit_disk(disk => { disk.free_bytes = 0 })
    press(app, "n2", "Not saved")
    expect exit_code(app, "q") == 1 and screen(app).contains("Plans,,2")
    expect not app.terminal_output().contains("kept in") and read_file("pair.csv") == pair
  })
}
