// What's on every screen, and the screens of the plan and the help.
import random
import ./links { Cell }
import ./report { all_lines }
import ./samples { in_progress, matrix_of, random_matrix, ready_tasks }
import ./tests/helpers/screen_model { expect_model_table, model_rows, model_signs }
import ./tests/helpers/trial { Trial, escape, table_in }

test "with done tasks hidden, the rest is drawn as the model has it, wherever it has scrolled" (
  seed: u16,
) {
  sample = in_progress(random_matrix(18, 4 + seed % 12, seed), seed % 18, seed)
  (columns, rows) = each((100, 40), (40, 14))
  var trial = Trial.of(sample, (columns, rows))
  for keys in ["z", "n", "nn", "\x1b[6~\x1b[F", "o", "n", "k\x1b[H", "z"] {
    screen = trial.press(keys)
    expect_model_table(trial.app, screen, rows)
  }
}

test "it draws on a screen of any size" (columns: u8, rows: u8, seed: u8) {
  var trial = Trial.of(random_matrix(seed % 12, 4, seed), (columns % 90, rows % 20))
  for keys in ["njl", "D", "ns", "yw", "nc", "zsf", "np", "p?", "?a"] { trial.press(keys) }
}

test "the plan scrolls to its end, and takes no marks" {
  sample = random_matrix(each(20, 26), each(6, 2), 1)
  var trial = Trial.of(sample, (60, 12))
  expect trial.press("lp3Dy").contains("WORKING ORDER") and trial.app.plan.matrix == sample

  printed = all_lines(trial.app.plan.value, 58)
  var seen = Set<Text>()
  for _ in printed {
    for line in trial.press("\x1b[B").lines() { seen.add(line) }
  }

  for line in printed[1..] { expect seen.keys().any(shown => shown.contains(line)) }
  expect trial.press(escape).contains("working order")
}

test "the help fits a usual screen, and q quits from it" {
  var trial = Trial.of(Matrix.new())
  screen = trial.press("?")
  expect help.lines().all(line => screen.contains(line))
  trial.press("q")
  expect trial.session.has_quit()
}

test "the title is drawn reversed" {
  expect ui.highlighted_text(Trial.of(matrix_of(2, "")).frame_after("")).contains("Who Waits")
}

test "on every screen and at any width, the whole first line is reversed" (width: u8) {
  (size, keys) = (each(0, 3), each("", "o", "p", "?", "a", "D", "f", "sw"))
  columns = 1 + Int(width)
  runs = Trial.of(matrix_of(size, ""), (columns, 24)).frame_after(keys).runs()[0]
  expect runs.all(run => run.style.reverse)
  expect runs.sum(run => tui.display_width(run.text)) == columns
}

test "z hides the done tasks, and the others keep their numbers and what's left of their boxes" {
  var trial = Trial.of(matrix_of(6, "ab1? ba3 bc1 cb3 da3 de1? ed3 fe1 a:done d:done"))
  whole = trial.press("jl")
  screen = trial.press("z")
  expect table_in(screen)
    == """
      |        2   3   5   6
      |      ┌───────┐
      | ○2 b │ ■  [1]│ ·   ·
      |  3 c │ 3   ■ │ ·   ·
      |      └───────┘
      | ○5 e   ·   ·   ■   ·
      |  6 f   ·   ·   1   ■
      """.replace("|", "")
  expect screen.contains("2 done tasks are hidden.") and screen.contains("6 tasks, 2 boxes")
  expect trial.press("D").contains("2 done tasks are hidden.")
  expect trial.press("zz") == whole
}

test "with no task done, z changes nothing on the screen, until one is" {
  var trial = Trial.of(matrix_of(2, "a:begun"))
  whole = trial.press("")
  expect trial.press("z") == whole
  expect trial.press("f").contains("1 done task is hidden.")
  expect trial.press("u") == whole
}

test "with no task left to show, the screen says so, and keys that need a row do nothing" {
  var trial = Trial.of(matrix_of(2, "ab1? ba3 a:done b:done"))
  screen = trial.press("nz")
  expect screen.contains("No task is left to show")
  expect screen.contains("2 done tasks are hidden, with 1 assumption to check.")
  for key in "123!0\x7frDysfcwyhjkln".chars { expect trial.press("{key}") == screen }
  expect trial.app.revision == 0
  expect trial.press("z").contains("a relies on b")
}

test "while tasks are hidden, the table counts just what the plan has ready to check" (seed: u16) {
  sample = in_progress(random_matrix(2 + seed % 9, 2 + seed % 5, seed), seed % 14, seed)
  var trial = Trial.of(sample)
  for keys in ["z", "sy", "f", "D", "j", "o", "u"] {
    screen = trial.press(keys)
    plan = trial.app.plan.value
    printed = all_lines(plan, 80)
    now = printed.join("\n").cut_text("WORKING ORDER").0
    checks = match now.count("\n  - ") {
      0 => ""
      1 => ", with 1 assumption to check"
      count => ", with {count} assumptions to check"
    }

    expected = match plan.matrix.stages.count(stage => stage is :done) {
      0 => none
      1 => some(" 1 done task is hidden{checks}. Press z to show all.")
      count => some(" {count} done tasks are hidden{checks}. Press z to show all.")
    }

    line = screen.lines().first_where(text => text.contains("hidden"))
    expect line?.trim_end() == expected
  }
}

test "a z in a name hides nothing" {
  var trial = Trial.of(matrix_of(2, "a:done"))
  expect trial.press("az\r\r").contains("✓1 a") and trial.app.plan.matrix.names[2] == "z"
}

test "the plan hides what the table does, and z works there too" {
  var trial = Trial.of(matrix_of(2, "a:done"))
  whole = trial.press("p")
  screen = trial.press(each("z", "pzp"))
  expect whole.contains("1. a") and not screen.contains("1. a") and screen.contains("2. b")
  expect screen.lines()[2].trim() == "1 done task is hidden."
  expect trial.press("z") == whole
}

test "the plan is still in sight when z shortens it below where it had scrolled to" {
  var sample = matrix_of(26, "")
  for task in 0..25 { sample.set_stage(task, :done) }
  var trial = Trial.of(sample, (60, 12))
  expect trial.press("p" + "\x1b[B".repeat(40)).contains("26. z")
  expect trial.press("z").contains("26. z")
}

// Where the cursor's row or column should end up, if it was on this task.
fn model_landing(app: App, task: Size) -> Size {
  rows = model_rows(app)
  later = rows.filter(row => app.position_of(row) >= app.position_of(task))
  if later.is_empty() { rows[rows.size - 1] } else { later[0] }
}

const cursor_keys: [(Str, Int, Int)] = [
  ("k", -1, 0),
  ("j", 1, 0),
  ("h", 0, -1),
  ("l", 0, 1),
  ("\x1b[6~", 10, 0),
  ("\x1b[H", 0, -99),
]

// A y that answers no question does nothing.
const work_keys: [Str] = ["sy", "sy", "sy", "f", "f", "f", "wy", "c", "2", "0", "!", "o"]

test "whatever is pressed, hiding changes no table, order or readiness, and the cursor is in sight" (
  seed: u16,
) {
  var rng = random.new(seed)
  sample = in_progress(random_matrix(2 + seed % 13, 3 + seed % 7, seed), seed % 9, seed)

  // The twin hides nothing, and makes each change in the same cell.
  var trial = Trial.of(sample), twin = Trial.of(sample)
  trial.press("z")
  for number in 0..40 {
    (rows, cursor) = (model_rows(trial.app), trial.app.cursor)
    var from: Cell? = if rows.is_empty() { none } else { cursor }
    match rng.below(10) {
      0 => trial.press("z")
      1 | 2 | 3 => {
        (key, down, right) = cursor_keys[rng.below(cursor_keys.size)]
        trial.press(key)
        if rows.find(cursor.task) is some(row) and rows.find(cursor.source) is some(column) {
          (task, source) =
            ((row + down).clamp(0, rows.size - 1), (column + right).clamp(0, rows.size - 1))
          from = Cell { task: rows[task], source: rows[source] }
        }
      }
      4 => {
        keys = ["u", "u", "U", "Dy", "aT{number}\r\r"][rng.below(5)]
        twin.go_to(cursor.task, cursor.source)
        trial.press(keys)
        if keys != "Dy" or not rows.is_empty() { twin.press(keys) }
        from = none
      }
      5 => {
        trial.press("n")
        from = none
      }
      else => {
        keys = work_keys[rng.below(work_keys.size)]
        twin.go_to(cursor.task, cursor.source)
        trial.press(keys)
        if not rows.is_empty() { twin.press(keys) }
      }
    }

    (app, plan) = (trial.app, trial.app.plan.value)
    expect plan.matrix == twin.app.plan.matrix and app.revision == twin.app.revision
    expect plan.order == twin.app.plan.order
      and ready_tasks(plan) == ready_tasks(twin.app.plan.value)
    if model_rows(app).is_empty() { continue }
    expect model_rows(app).has(app.cursor.task) and model_rows(app).has(app.cursor.source)
    if from is some(cell) {
      expect app.cursor
        == Cell { task: model_landing(app, cell.task), source: model_landing(app, cell.source) }
    }

    // No task that the screen says to revisit is out of sight for being done.
    for task, sign in model_signs(app) {
      if sign == '↺' { expect model_rows(app).has(task) }
    }
  }
}
