// How the table is drawn, and how the cursor moves over it.
import extra/term_ui as ui
import /src/links { Cell }
import /src/samples { in_progress, matrix_of, random_matrix }
import ./helpers/screen_model { expect_model_table }
import ./helpers/trial { Trial, table_in }

test "rows and columns are reordered together, and each circle is boxed" {
  var trial = Trial.of(matrix_of(5, "ab3! ba2! ac1 cd3 dc1 de2"))
  expect table_in(trial.press(""))
    == """
      |        1   2   3   4   5
      | ○1 e   ■   ·   ·   ·   ·
      |          ┌───────┐
      |  2 d   2 │ ■  [1]│ ·   ·
      |  3 c   · │ 3   ■ │ ·   ·
      |          └───────┼───────┐
      |  4 a   ·   ·   1 │ ◆   3!│
      |  5 b   ·   ·   · │ 2!  ◆ │
      |                  └───────┘
      """.replace("|", "")
  expect table_in(trial.press("o"))
    == """
      |        1   2   3   4   5
      |  1 a   ◆   3!  1   ·   ·
      |  2 b   2!  ◆   ·   ·   ·
      |  3 c   ·   ·   ■   3   ·
      |  4 d   ·   ·  [1]  ■   2
      | ○5 e   ·   ·   ·   ·   ■
      """.replace("|", "")
}

test "n goes round the assumptions, and marks the tasks to revisit" {
  var trial = Trial.of(matrix_of(4, "ab1 ba3 bc2 cb3"))
  expect trial.press("").count("↺") == 0
  expect table_in(trial.press("n")).count("↺") == 3
    and trial.app.cursor == Cell { task: 0, source: 1 }
  screen = table_in(trial.press("n"))
  expect screen.count("↺") == 2 and screen.contains("↺ 3 b") and screen.contains("↺ 4 c")
  expect screen.count("?") == 1 and screen.contains("?○2 a")
  trial.press("n")
  expect trial.app.cursor == Cell { task: 0, source: 1 }
}

test "the cursor stops at the edges, and a large table scrolls to it" {
  var trial = Trial.of(matrix_of(26, "zy3"), (40, 12))
  expect not trial.press("okh").contains("26 z") and trial.app.cursor == Cell { task: 0, source: 0 }
  expect trial.press("").contains(" ↓→ ")
  screen = trial.press("\x1b[6~\x1b[6~\x1b[6~\x1b[Fl")
  expect trial.app.cursor == Cell { task: 25, source: 25 }
  expect screen.contains(" 25  26") and screen.contains("26 z") and screen.contains(" 3   ■")
  expect screen.contains(" ←↑ ")
  trial.press("\x1b[5~\x1b[H")
  expect trial.app.cursor == Cell { task: 15, source: 0 }
}

test "the table is drawn as a plain model has it, in either order and wherever it has scrolled" (
  seed: u16,
) {
  var sample = random_matrix(each(5, 26), each(2, 5), seed)

  // This parts the tasks into as many as six boxes.
  parts = 1 + seed % 6
  for task in sample.tasks() {
    for source in sample.tasks().filter(source => task % parts < source % parts) {
      sample.set_link(task, source, none)
    }
  }

  (columns, rows) = each((120, 50), (40, 14))
  var trial = Trial.of(sample, (columns, rows))
  for keys in ["", "n", "nnn", "\x1b[6~\x1b[F", "n", "o", "nn"] {
    screen = trial.press(keys)
    expect_model_table(trial.app, screen, rows)
  }
}

test "a table with work under way is drawn as the model has it too" (seed: u16) {
  var trial =
    Trial.of(in_progress(random_matrix(12, 3 + seed % 5, seed), seed % 13, seed), (100, 30))
  for keys in ["", "n", "n", "nn", "l", "o", "n"] {
    screen = trial.press(keys)
    expect_model_table(trial.app, screen, 30)
  }
}

test "the cell that's highlighted is the one that a key marks" (moves: List<u8>) {
  var trial = Trial.of(matrix_of(26, "ba1 cb1 ac1 xz1"), (40, 12))
  trial.press(each("", "o"))
  for move in moves.first_items(30) {
    trial.press(["h", "j", "k", "l", "\x1b[6~", "\x1b[F"][move % 6])
  }

  // No other cell has this mark. The first line that's reversed is the title bar.
  highlighted = ui.highlighted_text(trial.frame_after("2!"))
  expect highlighted.lines()[1..].join("\n") == if trial.app.is_on_diagonal() { "■" } else { "2!" }
}
