// Hiding the done tasks. app.tests has more on the cursor, and report.tests on the printed plan.
import random
import server/scenarios { HostProcess, read_file, run_command, write_file }
import /src/app { App }
import /src/links { Cell }
import /src/report { all_lines }
import /src/samples { in_progress, matrix_of, random_matrix, ready_tasks }
import ./helpers/machine { exit_code, press, screen, start, with_files }
import ./helpers/ministry {
  at, doing, first_box_done, first_box_held, hidden_plan, ministry, plan_after, row_of,
  start_ministry,
}
import ./helpers/screen_model { expect_model_table, model_rows, model_signs }
import ./helpers/trial { Trial, table_in }

const all_numbers = "1 2 3 4 5 6 7 8 9 10 11 12"

// What a line of the screen has in these columns, without blanks at the end.
fn columns_of(line: Str, start: Size, end: Size) -> Text {
  line.pad_end(end).char_list()[start..end].map(char => "{char}").join("").trim_end()
}

// The numbers above the columns, which the rows have to have too.
fn shown_numbers(app: HostProcess) -> Text {
  lines = screen(app).lines()
  columns = lines[1].words().list().join(" ")
  rows = lines[2..].filter(line => line.contains("■") or line.contains("◆"))
  expect rows.map(line => columns_of(line, 2, 4).replace(" ", "")).join(" ") == columns
  columns
}

// Reads the plan under p, and goes back to the table.
fn plan_on_screen(app: HostProcess) -> Text {
  press(app, "p", "· plan")

  // The first column is a margin, and the last has the scroll bar.
  lines = screen(app).lines()[1..23].map(line => columns_of(line, 1, 79))
  press(app, "p", "? help")
  lines.join("\n").trim_end()
}

// The plan from its heading ASSUMPTIONS on.
fn assumptions_in(plan: Str) -> Text {
  plan.cut_text("\nASSUMPTIONS\n").1 else panic("the plan has no section ASSUMPTIONS")
}

test "z hides the done tasks, and the others keep their numbers and what's left of their boxes" {
  var trial = Trial.of(matrix_of(6, "ab1? ba3 bc1 cb3 da3 de1? ed3 fe1 a:done d:done"))
  whole = trial.press("jl")
  screen = trial.press("z")
  expect table_in(screen)
    == """
      |        2   3   5   6
      |      ┌───────┐
      | ○2 b │ ■  [1]│ ·   ·
      |  3 c │ 3   ■ │ ·   ·
      |      └───────┘
      | ○5 e   ·   ·   ■   ·
      |  6 f   ·   ·   1   ■
      """.replace("|", "")
  expect screen.contains("2 done tasks are hidden.") and screen.contains("6 tasks, 2 boxes")
  expect trial.press("D").contains("2 done tasks are hidden.")
  expect trial.press("zz") == whole
}

test "z hides the done tasks from the table and the plan, and shows them again" with scenarios {
  with_files(() => {
    app = start_ministry()
    whole = plan_after(app, doing([1, 2, 3]))
    (before, file) = (screen(app), read_file("ministry.csv"))
    press(app, "z", "3 done tasks are hidden.")
    expect shown_numbers(app) == "4 5 6 7 8 9 10 11 12"

    // From the first box down, each line has lost just the first three columns.
    for row, line in before.lines()[5..17] {
      rest = columns_of(line, 0, 25).pad_end(25) + columns_of(line, 37, 80)
      expect screen(app).lines()[2 + row].trim_end() == rest.trim_end()
    }

    expect screen(app).contains("○ 4 Architectural") and screen(app).contains("○ 5 Fire safety")
    expected = whole
      .replace("4 assumptions\n", "4 assumptions\n3 done tasks are hidden.\n")
      .replace(
        "   1. Site survey  [done]\n   2. Ministry brief  [done]\n   3. Soil report  [done]\n",
        "",
      )
    expect expected.starts_with("12 tasks, 2 boxes, 4 assumptions\n3 done tasks are hidden.\n")
    expect expected.contains("WORKING ORDER\n┌  4.")
    expect hidden_plan() == expected and expected.starts_with(plan_on_screen(app))

    press(app, "z", "Site survey")
    expect shown_numbers(app) == all_numbers and whole.starts_with(plan_on_screen(app))
    expect read_file("ministry.csv") == file
  })
}

test "done tasks are hidden in the order of entry too, and their names stay taken" with scenarios {
  with_files(() => {
    app = start_ministry()
    press(app, "{doing([1, 2, 3])}zo", "as entered")
    expect shown_numbers(app) == "1 2 3 5 7 8 9 10 11"
    press(app, at(3, 3), "Cost estimate is number")
    press(app, "j", "Does Heating and air rely on Cost estimate?")
    press(app, "aSite survey\r", "another task has that name")
  })
}

test "a task goes as soon as it's done, and undo brings back just that one" with scenarios {
  with_files(() => {
    app = start_ministry()
    press(app, "sf{at(2, 2)}sz", "1 done task is hidden.")
    expect plan_on_screen(app).lines()[1] == "1 done task is hidden."
    for key in ["k", "h"] {
      _ = plan_after(app, key)
      expect screen(app).contains("Ministry brief is number 2")
    }

    press(app, "f", "Soil report is number 3")
    expect not screen(app).contains("Ministry brief")
    for sign in ["◐", "○"] {
      press(app, "u", "{sign} 2 Ministry brief")
      expect shown_numbers(app) == "2 3 4 5 6 7 8 9 10 11 12"
    }
  })
}

test "with nothing done, hiding changes nothing, and writes no file" with scenarios {
  with_files(() => {
    app = start_ministry()
    before = screen(app)
    expect plan_after(app, "z") == hidden_plan()
    expect screen(app) == before and shown_numbers(app) == all_numbers
    expect exit_code(app, "q") == 0 and read_file("ministry.csv") == ministry.utf8()
  })
}

test "with no task done, z changes nothing on the screen, until one is" {
  var trial = Trial.of(matrix_of(2, "a:begun"))
  whole = trial.press("")
  expect trial.press("z") == whole
  expect trial.press("f").contains("1 done task is hidden.")
  expect trial.press("u") == whole
}

test "a z in a name hides nothing" {
  var trial = Trial.of(matrix_of(2, "a:done"))
  expect trial.press("az\r\r").contains("✓1 a") and trial.app.plan.matrix.names[2] == "z"
}

test "with done tasks hidden, the rest is drawn as the model has it, wherever it has scrolled" (
  seed: u16,
) {
  sample = in_progress(random_matrix(18, 4 + seed % 12, seed), seed % 18, seed)
  (columns, rows) = each((100, 40), (40, 14))
  var trial = Trial.of(sample, (columns, rows))
  for keys in ["z", "n", "nn", "\x1b[6~\x1b[F", "o", "n", "k\x1b[H", "z"] {
    screen = trial.press(keys)
    expect_model_table(trial.app, screen, rows)
  }
}

test "with no task left to show, the screen says so, and keys that need a row do nothing" {
  var trial = Trial.of(matrix_of(2, "ab1? ba3 a:done b:done"))
  screen = trial.press("nz")
  expect screen.contains("No task is left to show")
  expect screen.contains("2 done tasks are hidden, with 1 assumption to check.")
  for key in "123!0\x7frDysfcwyhjkln".chars { expect trial.press("{key}") == screen }
  expect trial.app.revision == 0
  expect trial.press("z").contains("a relies on b")
}

test "when all is done no row is shown, until a task is added" with scenarios {
  with_files(() => {
    app = start_ministry()
    whole = plan_after(app, "{first_box_held}{doing([10, 11, 12])}{at(10, 11)}cz")
    empty = screen(app)
    expect empty.contains("No task is left to show, since all are done.")
    expect shown_numbers(app) == ""
    for key in ["1", "r", "D", "w"] {
      expect plan_after(app, key) == whole and screen(app) == empty
    }

    expect plan_on_screen(app)
      == "12 tasks, 2 boxes, 0 assumptions\n12 done tasks are hidden.\n\nNOW\nNothing is left to do."

    press(app, "aHandover\r\r", "Handover is number")
    expect screen(app).count("■") == 1 and row_of(app, "Handover").starts_with(" ○")
  })
}

test "the line about hidden tasks counts the assumptions that are ready to check" with scenarios {
  with_files(() => {
    app = start_ministry()
    advice = "Press z to show all."
    press(app, "{doing([1, 2, 3, 4, 6])}z", " 6 done tasks are hidden. {advice}")
    press(app, "sf", " 7 done tasks are hidden, with 1 assumption to check. {advice}")
    press(app, "sfsf", " 9 done tasks are hidden, with 3 assumptions to check. {advice}")
    press(app, "sfsfsf", " 12 done tasks are hidden, with 4 assumptions to check. {advice}")
    expect plan_on_screen(app).lines()[1] == "12 done tasks are hidden."
    press(app, "zncncncncz", " 12 done tasks are hidden. {advice}")
  })
}

test "while tasks are hidden, the table counts just what the plan has ready to check" (seed: u16) {
  sample = in_progress(random_matrix(2 + seed % 9, 2 + seed % 5, seed), seed % 14, seed)
  var trial = Trial.of(sample)
  for keys in ["z", "sy", "f", "D", "j", "o", "u"] {
    screen = trial.press(keys)
    plan = trial.app.plan.value
    printed = all_lines(plan, 80)
    now = printed.join("\n").cut_text("WORKING ORDER").0
    checks = match now.count("\n  - ") {
      0 => ""
      1 => ", with 1 assumption to check"
      count => ", with {count} assumptions to check"
    }

    expected = match plan.matrix.stages.count(stage => stage is :done) {
      0 => none
      1 => some(" 1 done task is hidden{checks}. Press z to show all.")
      count => some(" {count} done tasks are hidden{checks}. Press z to show all.")
    }

    line = screen.lines().first_where(text => text.contains("hidden"))
    expect line?.trim_end() == expected
  }
}

test "the plan hides what the table does, and z works there too" {
  var trial = Trial.of(matrix_of(2, "a:done"))
  whole = trial.press("p")
  screen = trial.press(each("z", "pzp"))
  expect whole.contains("1. a") and not screen.contains("1. a") and screen.contains("2. b")
  expect screen.lines()[2].trim() == "1 done task is hidden."
  expect trial.press("z") == whole
}

test "the plan is still in sight when z shortens it below where it had scrolled to" {
  var sample = matrix_of(26, "")
  for task in 0..25 { sample.set_stage(task, :done) }
  var trial = Trial.of(sample, (60, 12))
  expect trial.press("p" + "\x1b[B".repeat(40)).contains("26. z")
  expect trial.press("z").contains("26. z")
}

test "q prints what's left, the file keeps all, and --hide-done opens it hidden" with scenarios {
  with_files(() => {
    app = start_ministry()
    expect exit_code(app, "{first_box_held}zq") == 0
    expected = """
      12 tasks, 2 boxes, 1 assumption
      9 done tasks are hidden.

      NOW
      Ready to begin:
          Cost estimate (10)

      WORKING ORDER
      ┌ 10. Cost estimate  [assume 11]
      └ 11. Budget approval
        12. Tender documents

      ASSUMPTIONS
      Cost estimate (10) begins on assumptions about:
        - Budget approval (11), a weak link
        If one proves wrong, revisit whichever of these have begun:
          Cost estimate (10), Budget approval (11), Tender documents (12)


      """
    expect app.terminal_output().replace("\r", "").ends_with(expected)
    expect hidden_plan() == expected

    expect shown_numbers(start("ministry.csv")) == all_numbers
    hidden = start("--hide-done ministry.csv")
    expect shown_numbers(hidden) == "10 11 12"
      and screen(hidden).contains("Cost estimate is number")
  })
}

test "a done task is still to be checked again while it's hidden" with scenarios {
  with_files(() => {
    app = start_ministry()
    whole = plan_after(app, "{first_box_done}{at(4, 7)}clcz")
    ending =
      "  Then check again what these tasks assumed about them:\n" + "    Architectural plans (4)"
    expect hidden_plan().contains("{ending}\n\nCost estimate (10) begins")
    expect assumptions_in(hidden_plan()) == assumptions_in(whole)
    expect hidden_plan().contains(
      "WORKING ORDER\n┌ 10. Cost estimate  [assume 11]\n└ 11. Budget approval\n"
        + "  12. Tender documents\n\n"
    )

    expect plan_on_screen(app).ends_with(ending)
    expect exit_code(app, "q") == 0
    expect app.terminal_output().replace("\r", "").ends_with(hidden_plan())
  })
}

test "so is a done task that assumed the results of one that hasn't begun" with scenarios {
  with_files(() => {
    write_file("abc.csv", "Task,A,B,C\nA,,1,\nB,3,,\nC,2?,,done\n")
    hidden = assumptions_in(run_command("--print --hide-done abc.csv").stdout)
    expect hidden.contains("assumed about them:\n    C (3)\n")
    expect hidden == assumptions_in(run_command("--print abc.csv").stdout)
  })
}

// Where the cursor's row or column should end up, if it was on this task.
fn model_landing(app: App, task: Size) -> Size {
  rows = model_rows(app)
  later = rows.filter(row => app.position_of(row) >= app.position_of(task))
  if later.is_empty() { rows[rows.size - 1] } else { later[0] }
}

const cursor_keys: [(Str, Int, Int)] = [
  ("k", -1, 0),
  ("j", 1, 0),
  ("h", 0, -1),
  ("l", 0, 1),
  ("\x1b[6~", 10, 0),
  ("\x1b[H", 0, -99),
]

// A y that answers no question does nothing.
const work_keys: [Str] = ["sy", "sy", "sy", "f", "f", "f", "wy", "c", "2", "0", "!", "o"]

test "whatever is pressed, hiding changes no table, order or readiness, and the cursor is in sight" (
  seed: u16,
) {
  var rng = random.new(seed)
  sample = in_progress(random_matrix(2 + seed % 13, 3 + seed % 7, seed), seed % 9, seed)

  // The twin hides nothing, and makes each change in the same cell.
  var trial = Trial.of(sample), twin = Trial.of(sample)
  trial.press("z")
  for number in 0..40 {
    (rows, cursor) = (model_rows(trial.app), trial.app.cursor)
    var from: Cell? = if rows.is_empty() { none } else { cursor }
    match rng.below(10) {
      0 => trial.press("z")
      1 | 2 | 3 => {
        (key, down, right) = cursor_keys[rng.below(cursor_keys.size)]
        trial.press(key)
        if rows.find(cursor.task) is some(row) and rows.find(cursor.source) is some(column) {
          (task, source) =
            ((row + down).clamp(0, rows.size - 1), (column + right).clamp(0, rows.size - 1))
          from = Cell { task: rows[task], source: rows[source] }
        }
      }
      4 => {
        keys = ["u", "u", "U", "Dy", "aT{number}\r\r"][rng.below(5)]
        twin.go_to(cursor.task, cursor.source)
        trial.press(keys)
        if keys != "Dy" or not rows.is_empty() { twin.press(keys) }
        from = none
      }
      5 => {
        trial.press("n")
        from = none
      }
      else => {
        keys = work_keys[rng.below(work_keys.size)]
        twin.go_to(cursor.task, cursor.source)
        trial.press(keys)
        if not rows.is_empty() { twin.press(keys) }
      }
    }

    (app, plan) = (trial.app, trial.app.plan.value)
    expect plan.matrix == twin.app.plan.matrix and app.revision == twin.app.revision
    expect plan.order == twin.app.plan.order
      and ready_tasks(plan) == ready_tasks(twin.app.plan.value)
    if model_rows(app).is_empty() { continue }
    expect model_rows(app).has(app.cursor.task) and model_rows(app).has(app.cursor.source)
    if from is some(cell) {
      expect app.cursor
        == Cell { task: model_landing(app, cell.task), source: model_landing(app, cell.source) }
    }

    // No task that the screen says to revisit is out of sight for being done.
    for task, sign in model_signs(app) {
      if sign == '↺' { expect model_rows(app).has(task) }
    }
  }
}
