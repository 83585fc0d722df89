// What's on every screen, and the screens of the plan and the help.
import ./report { all_lines }
import ./samples { matrix_of, random_matrix }
import ./tests/helpers/trial { Trial, escape }

test "it draws on a screen of any size" (columns: u8, rows: u8, seed: u8) {
  var trial = Trial.of(random_matrix(seed % 12, 4, seed), (columns % 90, rows % 20))
  for keys in ["njl", "D", "ns", "yw", "nc", "zsf", "np", "p?", "?a"] { trial.press(keys) }
}

test "the plan scrolls to its end, and takes no marks" {
  sample = random_matrix(each(20, 26), each(6, 2), 1)
  var trial = Trial.of(sample, (60, 12))
  expect trial.press("lp3Dy").contains("WORKING ORDER") and trial.app.plan.matrix == sample

  printed = all_lines(trial.app.plan.value, 58)
  var seen = Set<Text>()
  for _ in printed {
    for line in trial.press("\x1b[B").lines() { seen.add(line) }
  }

  for line in printed[1..] { expect seen.keys().any(shown => shown.contains(line)) }
  expect trial.press(escape).contains("working order")
}

test "the help fits a usual screen, and q quits from it" {
  var trial = Trial.of(Matrix.new())
  screen = trial.press("?")
  expect help.lines().all(line => screen.contains(line))
  trial.press("q")
  expect trial.session.has_quit()
}

test "the title is drawn reversed" {
  expect ui.highlighted_text(Trial.of(matrix_of(2, "")).frame_after("")).contains("Who Waits")
}

test "on every screen and at any width, the whole first line is reversed" (width: u8) {
  (size, keys) = (each(0, 3), each("", "o", "p", "?", "a", "D", "f", "sw"))
  columns = 1 + Int(width)
  runs = Trial.of(matrix_of(size, ""), (columns, 24)).frame_after(keys).runs()[0]
  expect runs.all(run => run.style.reverse)
  expect runs.sum(run => tui.display_width(run.text)) == columns
}
