test "a task reaches itself and what it depends on, however indirectly" {
  needs = Needs.of([[1], [2], [1], []])
  expect needs.reach(0) == [true, true, true, false]
  expect needs.reach(2) == [false, true, true, false]
}

test "two circles with a link one way between them are two groups, and the source is first" {
  groups = Needs.of([[1], [0, 2], [3], [2]]).groups()
  expect groups[0] == groups[1] and groups[2] == groups[3] and groups[2] < groups[0]
}

test "tasks without links are in groups of their own, in the order they were entered" {
  groups = Needs.of([[], [], []]).groups()
  expect groups[0] < groups[1] < groups[2]
  expect Needs.of([]).groups().is_empty()
}
