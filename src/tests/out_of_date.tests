// The warning for someone who has only looked at a table, when its file changes.
import file_details
import io
import server/scenarios { HostProcess, becomes_true, main_host, read_file, run_command, write_file }
import ./helpers/machine {
  copies, exit_code, marked_pair, pair, press, printed_after, saved, screen, start,
  start_and_lose_file, their_pair, with_files,
}
import ./helpers/ministry { hidden_plan, plan_after, start_ministry }

const old_plan_warning =
  "The file has changed since you opened it, so this plan may be out of date."

fn is_warned(app: HostProcess) -> Bool { screen(app).contains(old_plan_warning) }

test "someone who has only looked is warned of another's change, on the screen and by q"
    with scenarios {
  with_files(() => {
    (looker, marker) = (start_ministry(), start("ministry.csv"))
    original = plan_after(looker, each("", "p", "?", "r\x1b"))
    expect exit_code(marker, "n!q") == 0
    theirs = read_file("ministry.csv")
    expect becomes_true(2s, () => is_warned(looker))
    expect printed_after(looker) == "{old_plan_warning}\n\n{original}"
    expect read_file("ministry.csv") == theirs and copies() == []
  })
}

test "q warns even if the file is removed just before it" with scenarios {
  with_files(() => {
    app = start_ministry()
    original = plan_after(app, "")
    scenarios.remove_file("ministry.csv")
    expect printed_after(app) == "{old_plan_warning}\n\n{original}"
    expect read_file("ministry.csv") is none and copies() == []
  })
}

test "q warns if a folder has taken the file's place, and still hides the done tasks"
    with scenarios {
  with_files(() => {
    expect exit_code(start_ministry(), "sfq") == 0
    plan = hidden_plan()
    expect plan.starts_with("12 tasks, 2 boxes, 4 assumptions\n1 done task is hidden.\n")

    app = start("--hide-done ministry.csv")
    scenarios.remove_file("ministry.csv")
    main_host().run_function(() => io.make_folders("ministry.csv"))
    expect printed_after(app) == "{old_plan_warning}\n\n{plan}"
  })
}

test "the warning goes when the file has its old bytes again" with scenarios {
  with_files(() => {
    app = start_and_lose_file()
    expect becomes_true(2s, () => is_warned(app))
    write_file("pair.csv", pair)
    expect becomes_true(2s, () => not is_warned(app))
    expect printed_after(app) == run_command("--print pair.csv").stdout
  })
}

test "a new file is only warned of once someone else has made it" with scenarios {
  with_files(() => {
    (first, second) = (start("new.csv"), start("new.csv"))
    scenarios.wait(3s)
    expect not is_warned(first) and printed_after(first) == "0 tasks, 0 boxes, 0 assumptions\n"
    expect read_file("new.csv") is none
    write_file("new.csv", each("", pair))
    expect becomes_true(2s, () => is_warned(second))
  })
}

test "from my first change on, the warning about saving takes over" with scenarios {
  with_files(() => {
    app = start_and_lose_file()
    expect becomes_true(2s, () => is_warned(app))
    press(app, "n2", "Not saved")
    expect not is_warned(app) and exit_code(app, "q") == 1 and not is_warned(app)
    expect saved("pair.csv") == their_pair and copies() == [marked_pair]
  })
}

type FileState = as_opened | replaced | with_blank_line | damaged | removed | unreadable
type Meanwhile = look(u8) | pause | leave_file(FileState)

fn change_pair(from: FileState, to: FileState) {
  if from is not :removed { scenarios.remove_file("pair.csv") }
  match to {
    :as_opened => write_file("pair.csv", pair)
    :replaced => write_file("pair.csv", their_pair)
    :with_blank_line => write_file("pair.csv", "{pair}\n")
    :damaged => write_file("pair.csv", [0xff, 0xfe])
    :removed => {}
    :unreadable => {
      write_file("pair.csv", pair)
      main_host().run_function(() => file_details.chmod("pair.csv", 0))
    }
  }
}

// None of these changes the table.
const looking_keys: [Str] = ["n", "j", "o", "z", "p", "u", "f", "Dn"]

test "whatever others do to the file, the plan is said to be old just when it has other bytes" (
  events: List<Meanwhile>,
  is_in_a_hurry: Bool,
) with scenarios {
  with_files(() => {
    original = run_command("--print pair.csv").stdout
    app = start("pair.csv")
    var file = FileState.as_opened
    for event in events.first_items(8) {
      match event {
        :look(choice) => app.type_text(looking_keys[choice % looking_keys.size])
        :pause => scenarios.wait(600ms)
        :leave_file(next) => change_pair(replace(edit file, next), next)
      }
    }

    is_same = file is :as_opened
    if not is_in_a_hurry {
      scenarios.wait(2s)
      expect is_warned(app) == not is_same
    }

    files = main_host().edit_disk(disk => disk.files)
    expect printed_after(app) == if is_same { original } else { "{old_plan_warning}\n\n{original}" }
    expect main_host().edit_disk(disk => disk.files) == files
  })
}
