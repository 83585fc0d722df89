import ./samples { matrix_of }

test "a new task has no links, and the others keep theirs" {
  var sample = matrix_of(2, "ab1 ba3!")
  sample.add_task("  c ")
  expect sample == matrix_of(3, "ab1 ba3!")
}

test "a name has to be printable, and unlike the others" {
  var sample = matrix_of(2, "")
  expect sample.add_task(each("", " \u{a0}", "\u{200b}")) fails :blank
  expect sample.add_task(each("x\ny", "\x1b[2J")) fails :unprintable
  expect sample.add_task(" A") fails :taken
  expect sample.rename_task(0, "B") fails :taken
  expect sample == matrix_of(2, "")

  sample.rename_task(0, "A")
  expect sample.names == ["A", "b"]
}

test "removing a task takes its row and its column" {
  var sample = matrix_of(3, "ab1 bc2 ca3! ac2")
  sample.remove_task(1)
  expect sample.names == ["a", "c"] and sample.rows == matrix_of(2, "ba3! ab2").rows
}

test "rows and columns are reordered together" {
  reordered = matrix_of(3, "ab1 bc2!").select([2, 1, 0])
  expect reordered.names == ["c", "b", "a"] and reordered.rows == matrix_of(3, "cb1 ba2!").rows
}

test "stages and assumptions go with their tasks, and a new task hasn't begun" {
  var sample = matrix_of(3, "b:done c:begun ca1? cb2=")
  sample.remove_task(0)
  sample.add_task("d")
  expect sample.stages == [Stage.done, :begun, :not_begun] and sample.assumption(1, 0) == :held
}
