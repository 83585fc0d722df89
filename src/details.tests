import ./samples { matrix_of }

fn described(plan: Plan, task: Size, source: Size) -> (Text, Text) {
  describe(plan, Cell { task, source }, is_reordered: true, width: 80)
}

test "each circle is counted, and a link between two knots is no part of either" {
  plan = Plan.of(matrix_of(4, "ab1! ba1! cd1! dc1! ca2"))
  expect report.summary(plan) == "4 tasks, 2 boxes, 0 assumptions"
  expect described(plan, 2, 0).1.contains("done first")
}

test "a cell is described from its row's side" {
  plan = Plan.of(matrix_of(4, "ab1! ba2! ac1 cb3 dc3!"))
  expect described(plan, 0, 2)
    == (
      "a relies on c (weak).",
      "Assume it. If it's wrong, revisit the 4 tasks marked ↺. The plan lists them.",
    )
  expect described(plan, 0, 1).1.contains("worked out together")
  expect described(plan, 2, 1).1.contains("nothing has to be guessed")
  expect described(plan, 3, 2).1.contains("impossible to guess")
  expect described(plan, 2, 3).0 == "Does c rely on d?"
  expect described(plan, 1, 1)
    == (
      "b is number 2 in the working order.",
      "It shares a box with 2 other tasks. Work out 1–2 together.",
    )
  expect described(plan, 3, 3).1 == "It's in no circle."
}

test "an open assumption says when it can be checked, and a held one says that it held" {
  plan = Plan.of(matrix_of(5, "a:done b:done c:done e:begun ab1? ac1= ed2? ea1"))
  expect described(plan, 0, 1).1
    == "Press c if it held. If it's wrong, revisit the 2 tasks marked ↺."
  expect described(plan, 4, 3).1
    == "It's assumed for now. If it's wrong, revisit the 1 task marked ↺."
  expect described(plan, 0, 2).1 == "It was assumed, and the assumption held."
}
