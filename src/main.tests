// The command line, opening a file, and what's printed.
import server/scenarios { CommandResult, HostProcess, read_file, run_command, write_file }
import ./tests/helpers/machine { exit_code, press, screen, start, with_files }
import ./tests/helpers/ministry {
  at, doing, first_box_done, first_box_held, hidden_plan, ministry, plan_after, row_of,
  start_ministry,
}

test "it shows the file's table until q or Ctrl-C" with scenarios {
  with_files(() => {
    app = start("pair.csv")
    expect screen(app).contains("Figures")
    expect exit_code(app, "q") == 0

    interrupted = start("pair.csv")
    expect exit_code(interrupted, "\x03") == 130
    expect not interrupted.terminal_output().contains("WORKING ORDER")
  })
}

test "a file that isn't a table is refused" with scenarios {
  with_files(() => {
    stderr = "whowaits: \"bad.csv\", line 2: \"9\" isn't 1, 2, 3, 1!, 2!, 3! or empty\n"
    expect run_command("bad.csv") == CommandResult { exit_code: 1, stderr }
  })
}

test "it says so if there's no terminal" with scenarios {
  with_files(() => {
    result = run_command("pair.csv")
    expect result.exit_code == 1 and result.stderr.contains("can't use the terminal")
  })
}

test "the plan is printed after q, or at once with --print" with scenarios {
  with_files(() => {
    printed = run_command("--print pair.csv")
    expect printed.exit_code == 0 and printed.stdout.contains("Plans (1) begins on assumptions")

    app = start("pair.csv")
    expect exit_code(app, "q") == 0 and screen(app).contains("Plans (1) begins on assumptions")

    stderr = "whowaits: \"none.csv\": no such file or folder\n"
    expect run_command("--print none.csv") == CommandResult { exit_code: 1, stderr }
  })
}

test "the example's boxes are small, so its plan says nothing of a better set" with scenarios {
  with_files(() => {
    write_file("ministry.csv", ministry)
    expect run_command("--print ministry.csv").stdout == """
      12 tasks, 2 boxes, 4 assumptions

      WORKING ORDER
         1. Site survey
         2. Ministry brief
         3. Soil report
      ┌  4. Architectural plans  [work out 4–5 together; assume 7, 8]
      │  5. Fire safety  [work out 4–5 together]
      │  6. Facade design
      │  7. Structural figures  [assume 9]
      │  8. Heating and air
      └  9. Foundations
      ┌ 10. Cost estimate  [assume 11]
      └ 11. Budget approval
        12. Tender documents

      ASSUMPTIONS
      Architectural plans (4) begins on assumptions about:
        - Structural figures (7), a weak link
        - Heating and air (8), a weak link
        If one proves wrong, revisit whichever of these have begun:
          Architectural plans (4), Fire safety (5), Facade design (6),
          Structural figures (7), Heating and air (8), Foundations (9),
          Cost estimate (10), Budget approval (11), Tender documents (12)

      Structural figures (7) begins on assumptions about:
        - Foundations (9), a weak link
        If one proves wrong, revisit whichever of these have begun:
          Structural figures (7), Foundations (9), Cost estimate (10),
          Budget approval (11), Tender documents (12)
        Then check again what these tasks assumed about them:
          Architectural plans (4)

      Cost estimate (10) begins on assumptions about:
        - Budget approval (11), a weak link
        If one proves wrong, revisit whichever of these have begun:
          Cost estimate (10), Budget approval (11), Tender documents (12)


      """
  })
}

test "a file whose done task relies on one that isn't is refused, unless that's an open assumption"
    with scenarios {
  with_files(() => {
    original = ministry.utf8_lossy()
    edited = original.replace("Soil report,,,,2,,,,,,,,", "Soil report,,,,2,,,,,,,,done")
    write_file("ministry.csv", edited)
    stderr = "whowaits: \"ministry.csv\", line 13: \"Site survey\" isn't done, "
      + "so this task's link on it has to be an open assumption\n"
    expect run_command("ministry.csv") == CommandResult { exit_code: 1, stderr }
    expect read_file("ministry.csv") == edited

    write_file("ministry.csv", edited.replace("Soil report,,,,2,", "Soil report,,,,2?,"))
    expect screen(start("ministry.csv")).contains("12 tasks, 2 boxes, 5 assumptions")
  })
}

// What a line of the screen has in these columns, without blanks at the end.
fn columns_of(line: Str, start: Size, end: Size) -> Text {
  line.pad_end(end).char_list()[start..end].map(char => "{char}").join("").trim_end()
}

// The numbers above the columns, which the rows have to have too.
fn shown_numbers(app: HostProcess) -> Text {
  lines = screen(app).lines()
  columns = lines[1].words().list().join(" ")
  rows = lines[2..].filter(line => line.contains("■") or line.contains("◆"))
  expect rows.map(line => columns_of(line, 2, 4).replace(" ", "")).join(" ") == columns
  columns
}

const all_numbers = "1 2 3 4 5 6 7 8 9 10 11 12"

// Reads the plan under p, and goes back to the table.
fn plan_on_screen(app: HostProcess) -> Text {
  press(app, "p", "· plan")

  // The first column is a margin, and the last has the scroll bar.
  lines = screen(app).lines()[1..23].map(line => columns_of(line, 1, 79))
  press(app, "p", "? help")
  lines.join("\n").trim_end()
}

test "with nothing done, hiding changes nothing, and writes no file" with scenarios {
  with_files(() => {
    app = start_ministry()
    before = screen(app)
    expect plan_after(app, "z") == hidden_plan()
    expect screen(app) == before and shown_numbers(app) == all_numbers
    expect exit_code(app, "q") == 0 and read_file("ministry.csv") == ministry.utf8()
  })
}

test "z hides the done tasks from the table and the plan, and shows them again" with scenarios {
  with_files(() => {
    app = start_ministry()
    whole = plan_after(app, doing([1, 2, 3]))
    (before, file) = (screen(app), read_file("ministry.csv"))
    press(app, "z", "3 done tasks are hidden.")
    expect shown_numbers(app) == "4 5 6 7 8 9 10 11 12"

    // From the first box down, each line has lost just the first three columns.
    for row, line in before.lines()[5..17] {
      rest = columns_of(line, 0, 25).pad_end(25) + columns_of(line, 37, 80)
      expect screen(app).lines()[2 + row].trim_end() == rest.trim_end()
    }

    expect screen(app).contains("○ 4 Architectural") and screen(app).contains("○ 5 Fire safety")
    expected = whole
      .replace("4 assumptions\n", "4 assumptions\n3 done tasks are hidden.\n")
      .replace(
        "   1. Site survey  [done]\n   2. Ministry brief  [done]\n   3. Soil report  [done]\n",
        "",
      )
    expect expected.starts_with("12 tasks, 2 boxes, 4 assumptions\n3 done tasks are hidden.\n")
    expect expected.contains("WORKING ORDER\n┌  4.")
    expect hidden_plan() == expected and expected.starts_with(plan_on_screen(app))

    press(app, "z", "Site survey")
    expect shown_numbers(app) == all_numbers and whole.starts_with(plan_on_screen(app))
    expect read_file("ministry.csv") == file
  })
}

test "a task goes as soon as it's done, and undo brings back just that one" with scenarios {
  with_files(() => {
    app = start_ministry()
    press(app, "sf{at(2, 2)}sz", "1 done task is hidden.")
    expect plan_on_screen(app).lines()[1] == "1 done task is hidden."
    for key in ["k", "h"] {
      _ = plan_after(app, key)
      expect screen(app).contains("Ministry brief is number 2")
    }

    press(app, "f", "Soil report is number 3")
    expect not screen(app).contains("Ministry brief")
    for sign in ["◐", "○"] {
      press(app, "u", "{sign} 2 Ministry brief")
      expect shown_numbers(app) == "2 3 4 5 6 7 8 9 10 11 12"
    }
  })
}

test "done tasks are hidden in the order of entry too, and their names stay taken" with scenarios {
  with_files(() => {
    app = start_ministry()
    press(app, "{doing([1, 2, 3])}zo", "as entered")
    expect shown_numbers(app) == "1 2 3 5 7 8 9 10 11"
    press(app, at(3, 3), "Cost estimate is number")
    press(app, "j", "Does Heating and air rely on Cost estimate?")
    press(app, "aSite survey\r", "another task has that name")
  })
}

test "q prints what's left, the file keeps all, and --hide-done opens it hidden" with scenarios {
  with_files(() => {
    app = start_ministry()
    expect exit_code(app, "{first_box_held}zq") == 0
    expected = """
      12 tasks, 2 boxes, 1 assumption
      9 done tasks are hidden.

      NOW
      Ready to begin:
          Cost estimate (10)

      WORKING ORDER
      ┌ 10. Cost estimate  [assume 11]
      └ 11. Budget approval
        12. Tender documents

      ASSUMPTIONS
      Cost estimate (10) begins on assumptions about:
        - Budget approval (11), a weak link
        If one proves wrong, revisit whichever of these have begun:
          Cost estimate (10), Budget approval (11), Tender documents (12)


      """
    expect app.terminal_output().replace("\r", "").ends_with(expected)
    expect hidden_plan() == expected

    expect shown_numbers(start("ministry.csv")) == all_numbers
    hidden = start("--hide-done ministry.csv")
    expect shown_numbers(hidden) == "10 11 12"
      and screen(hidden).contains("Cost estimate is number")
  })
}

test "when all is done no row is shown, until a task is added" with scenarios {
  with_files(() => {
    app = start_ministry()
    whole = plan_after(app, "{first_box_held}{doing([10, 11, 12])}{at(10, 11)}cz")
    empty = screen(app)
    expect empty.contains("No task is left to show, since all are done.")
    expect shown_numbers(app) == ""
    for key in ["1", "r", "D", "w"] {
      expect plan_after(app, key) == whole and screen(app) == empty
    }

    expect plan_on_screen(app)
      == "12 tasks, 2 boxes, 0 assumptions\n12 done tasks are hidden.\n\nNOW\nNothing is left to do."

    press(app, "aHandover\r\r", "Handover is number")
    expect screen(app).count("■") == 1 and row_of(app, "Handover").starts_with(" ○")
  })
}

// The plan from its heading ASSUMPTIONS on.
fn assumptions_in(plan: Str) -> Text {
  plan.cut_text("\nASSUMPTIONS\n").1 else panic("the plan has no section ASSUMPTIONS")
}

test "a done task is still to be checked again while it's hidden" with scenarios {
  with_files(() => {
    app = start_ministry()
    whole = plan_after(app, "{first_box_done}{at(4, 7)}clcz")
    ending =
      "  Then check again what these tasks assumed about them:\n" + "    Architectural plans (4)"
    expect hidden_plan().contains("{ending}\n\nCost estimate (10) begins")
    expect assumptions_in(hidden_plan()) == assumptions_in(whole)
    expect hidden_plan().contains(
      "WORKING ORDER\n┌ 10. Cost estimate  [assume 11]\n└ 11. Budget approval\n"
        + "  12. Tender documents\n\n"
    )

    expect plan_on_screen(app).ends_with(ending)
    expect exit_code(app, "q") == 0
    expect app.terminal_output().replace("\r", "").ends_with(hidden_plan())
  })
}

test "so is a done task that assumed the results of one that hasn't begun" with scenarios {
  with_files(() => {
    write_file("abc.csv", "Task,A,B,C\nA,,1,\nB,3,,\nC,2?,,done\n")
    hidden = assumptions_in(run_command("--print --hide-done abc.csv").stdout)
    expect hidden.contains("assumed about them:\n    C (3)\n")
    expect hidden == assumptions_in(run_command("--print abc.csv").stdout)
  })
}

test "the line about hidden tasks counts the assumptions that are ready to check" with scenarios {
  with_files(() => {
    app = start_ministry()
    advice = "Press z to show all."
    press(app, "{doing([1, 2, 3, 4, 6])}z", " 6 done tasks are hidden. {advice}")
    press(app, "sf", " 7 done tasks are hidden, with 1 assumption to check. {advice}")
    press(app, "sfsf", " 9 done tasks are hidden, with 3 assumptions to check. {advice}")
    press(app, "sfsfsf", " 12 done tasks are hidden, with 4 assumptions to check. {advice}")
    expect plan_on_screen(app).lines()[1] == "12 done tasks are hidden."
    press(app, "zncncncncz", " 12 done tasks are hidden. {advice}")
  })
}

test "a wrong command line is refused in one line" with scenarios {
  with_files(() => {
    result = run_command(each("", "pair.csv bad.csv", "--nope", "--nope pair.csv"))
    expect result.exit_code == 2 and result.stdout == ""
    expect result.stderr.lines().size == 1 and result.stderr.ends_with("(see --help)\n")
  })
}
