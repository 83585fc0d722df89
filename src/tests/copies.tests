// The copy that keeps a table whose own file can't be saved.
import file_details
import io
import server/scenarios { becomes_true, main_host, read_file, write_file }
import /src/matrix { Strength }
import ./helpers/machine {
  Stop, copies, copy_paths, exit_code, file_name, marked_pair, pair, pair_with, press,
  press_unsaved, saved, screen, start, start_and_lose_file, stop, their_pair, with_files,
}
import ./helpers/ministry { plan_after, start_ministry }

test "of two people who mark one file at once, one saves, and the other gets their table"
    with scenarios {
  with_files(() => {
    (first, second) = (start("pair.csv"), start("pair.csv"))
    first.type_text("n2")
    second.type_text("n3")
    expect becomes_true(2s, () => [first, second].any(app => screen(app).contains("Not saved")))

    is_first_refused = screen(first).contains("Not saved")
    (refused, accepted) = if is_first_refused { (first, second) } else { (second, first) }
    (printed, kept) = if is_first_refused { ("2", "3") } else { ("3", "2") }
    expect exit_code(accepted, "q") == 0 and exit_code(refused, "q") == 1
    expect saved("pair.csv") == pair_with(kept)
    expect screen(refused).contains("Plans,,{printed}")
    expect copies() == [pair_with(printed)]
  })
}

test "after someone else's change, the last mark is in a copy however the program ends"
    with scenarios {
  with_files(() => {
    app = start_and_lose_file()
    press(app, "n", "Assume it")
    if each(false, true) { press(app, "3", "Not saved") }
    press_unsaved(app, "2", "(medium)")
    expect not copies().has(marked_pair)
    stop(app, each(Stop.all))
    expect saved("pair.csv") == their_pair and copies() == [marked_pair]
  })
}

test "marks that were saved are kept in a copy if someone then saves an older table over them"
    with scenarios {
  with_files(() => {
    app = start("pair.csv")
    app.type_text("n2")
    expect becomes_true(1s, () => saved("pair.csv") == marked_pair)
    write_file("pair.csv", their_pair)
    expect becomes_true(2s, () => screen(app).contains("Not saved"))
    expect exit_code(app, "q") == 1
    expect saved("pair.csv") == their_pair and copies() == [marked_pair]
  })
}

test "the warning names the copy, which outlasts a power cut and opens as a table" with scenarios {
  with_files(() => {
    app = start_and_lose_file()
    press(app, "n2", "Not saved")
    name = file_name(copy_paths()[0])
    expect name.starts_with("unsaved-pair-")
    expect screen(app).replace("\n", "").replace(" ", "").contains(name)

    main_host().power_loss()
    main_host().start()
    expect copies() == [marked_pair] and screen(start(name)).contains("[2]")
  })
}

test "each run that can't save has a copy of its own" with scenarios {
  with_files(() => {
    (first, second) = (start("pair.csv"), start_and_lose_file())
    first.type_text("n2")
    press(second, "n0", "Not saved")
    for app in [first, second] { stop(app, :hang_up) }
    expect copies().sorted() == [pair_with(""), marked_pair]
  })
}

test "the copy goes under the home folder if the working folder can't be written" with scenarios {
  with_files(() => {
    app = start("pair.csv")
    main_host().run_function(() => file_details.chmod(".", 0o555))
    press(app, "n2", "Not saved")
    stop(app, :hang_up)
    expect copies() == [marked_pair] and read_file("pair.csv") == pair
    expect copy_paths()[0].starts_with("/home/ann/.local/state/whowaits/")
  })
}

test "a copy is removed once the table is saved, unless someone has changed it" with scenarios {
  with_files(() => {
    app = start_and_lose_file()
    press(app, "n2", "Not saved")
    is_copy_changed = each(false, true)
    if is_copy_changed { write_file(copy_paths()[0], their_pair) }
    write_file("pair.csv", pair)
    expect becomes_true(1s, () => not screen(app).contains("Not saved"))
    expect saved("pair.csv") == marked_pair
    expect copies() == if is_copy_changed { [their_pair] } else { [] }
  })
}

test "a saved file that's moved away is kept in a copy until it's moved back" with scenarios {
  with_files(() => {
    app = start_ministry()
    _ = plan_after(app, "sf")
    main_host().run_function(() => io.rename("ministry.csv", "moved.csv"))
    expect becomes_true(2s, () => screen(app).contains("Not saved") and copies().size == 1)
    main_host().run_function(() => io.rename("moved.csv", "ministry.csv"))
    expect becomes_true(2s, () => not screen(app).contains("Not saved") and copies() == [])
    expect exit_code(app, "q") == 0
  })
}

test "if the copy is removed, another is made" with scenarios {
  with_files(() => {
    app = start_and_lose_file()
    press(app, "n2", "Not saved")
    scenarios.remove_file(copy_paths()[0])
    stop(app, :hang_up)
    expect copies() == [marked_pair]
  })
}

type Event =
  | mark(Strength)
  | pause
  | overwrite_table
  | remove_table
  | overwrite_copies
  | remove_copies

// Someone else writes or removes the file.
fn put_theirs(edit theirs: Map<Text, Text?>, path: Str, contents: Text?) {
  if contents is some(text) { write_file(path, text) } else { scenarios.remove_file(path) }
  theirs[path] = contents
}

test "whatever others do to the files, my last table ends up in one, and theirs are left alone" (
  events: List<Event>,
  how: Stop,
  is_folder_locked: Bool,
) with scenarios {
  with_files(() => {
    app = start("pair.csv")
    press(app, "n2", "[2]")
    if is_folder_locked {
      main_host().run_function(() => file_details.chmod(".", 0o555))
    }

    var mine: Text = marked_pair, theirs = Map<Text, Text?>()
    for event in events.first_items(12) {
      match event {
        :mark(strength) => {
          press_unsaved(app, "{strength.digit}", "({strength.name})")
          mine = pair_with("{strength.digit}")
        }
        :pause => scenarios.wait(600ms)
        :overwrite_table => put_theirs(edit theirs, "pair.csv", their_pair)
        :remove_table => put_theirs(edit theirs, "pair.csv", none)
        :overwrite_copies => for path in copy_paths() { put_theirs(edit theirs, path, their_pair) }
        :remove_copies => for path in copy_paths() { put_theirs(edit theirs, path, none) }
      }
    }

    stop(app, how)
    expect saved("pair.csv") == mine or copies().has(mine)
    for path, contents in theirs { expect read_file(path) == contents }
  })
}
