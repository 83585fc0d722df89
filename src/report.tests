import ./samples { matrix_of }

fn worded(size: Size, marks: Str, width: Size = 80) -> Text {
  plan = Plan.of(matrix_of(size, marks))
  sections(plan).flat_map(section => lines(plan, section, width)).join("\n")
}

test "the plan gives the order, and what to revisit for each task's assumptions" {
  expect worded(5, "ab1 ba3 bc2 cb3 ad2 ec1") == """
    5 tasks, 1 box, 2 assumptions

    WORKING ORDER
      1. d
    ┌ 2. a  [assume 3]
    │ 3. b  [assume 4]
    └ 4. c
      5. e

    ASSUMPTIONS
    a (2) begins on assumptions about:
      - b (3), a weak link
      If one proves wrong, revisit whichever of these have begun:
        a (2), b (3), c (4), e (5)

    b (3) begins on assumptions about:
      - c (4), a medium link
      If one proves wrong, revisit whichever of these have begun:
        b (3), c (4), e (5)
      Then check again what these tasks assumed about them:
        a (2)

    """
}

test "a circle that no assumption can open is worked out together" {
  expect worded(2, "ab1! ba3!") == """
    2 tasks, 1 box, 0 assumptions

    WORKING ORDER
    ┌ 1. a  [work out 1–2 together]
    └ 2. b  [work out 1–2 together]
    """
}

test "an empty table has only a summary" {
  expect worded(0, "") == "0 tasks, 0 boxes, 0 assumptions"
}

test "long lines are wrapped and indented" {
  expect worded(3, "ac1 ba2 cb2", width: 18).contains("\n    a (1), b (2),\n    c (3)\n")
}

test "a cell is described from its row's side" {
  plan = Plan.of(matrix_of(4, "ab1! ba2! ac1 cb3 dc3!"))
  expect describe(plan, Cell { task: 0, source: 2 })
    == (
      "a relies on c (weak).",
      "Assume it, to begin. If that proves wrong, revisit the tasks marked ↺.",
    )
  expect describe(plan, Cell { task: 0, source: 1 }).1.contains("worked out together")
  expect describe(plan, Cell { task: 2, source: 1 }).1.contains("nothing has to be guessed")
  expect describe(plan, Cell { task: 3, source: 2 }).1.contains("impossible to guess")
  expect describe(plan, Cell { task: 2, source: 3 }).0 == "Does c rely on d?"
  expect describe(plan, Cell { task: 1, source: 1 })
    == (
      "b is number 2 in the working order.",
      "It shares a box with 2 other tasks. Work out 1–2 together.",
    )
  expect describe(plan, Cell { task: 3, source: 3 }).1 == "It's in no circle."
}
