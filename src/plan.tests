import ./samples { closure, matrix_of, random_matrix }

fn names(plan: Plan, tasks: [Size]) -> Text { tasks.map(task => plan.matrix.names[task]).join("") }

test "a circle is boxed after what it needs, and begins with the task that assumes" {
  plan = Plan.of(matrix_of(4, "ab2 bc3 cb1 bd2"))
  expect names(plan, plan.order) == "dcba"
  expect plan.box_spans() == [Span { start: 1, end: 3 }] and plan.knot_spans().is_empty()
  expect plan.unsettled.size == 1 and plan.unsettled_sources(2) == [1]
  expect names(plan, plan.built_on(2)) == "cba"
}

test "tasks in a circle of firm links are worked out together, inside their box" {
  plan = Plan.of(matrix_of(3, "ab1! ba1! ac2 cb1"))
  expect names(plan, plan.order) == "cab"
  expect plan.box_spans() == [Span { start: 0, end: 3 }]
  expect plan.knot_spans() == [Span { start: 1, end: 3 }]
}

test "a task that only assumed a revisited result has that assumption checked again" {
  plan = Plan.of(matrix_of(3, "ab1 ba3 bc1 cb3"))
  expect plan.unsettled_sources(0) == [1] and plan.unsettled_sources(1) == [2]
  expect names(plan, plan.built_on(1)) == "bc" and names(plan, plan.put_in_doubt_by(1)) == "a"
  expect names(plan, plan.built_on(0)) == "abc" and plan.put_in_doubt_by(0).is_empty()
}

test "an empty table has an empty plan" {
  plan = Plan.of(Matrix.new())
  expect plan.order.is_empty() and plan.box_spans().is_empty() and plan.unsettled.is_empty()
}

fn is_shared(spans: [Span], a: Size, b: Size) -> Bool {
  spans.any(span => span.has(a) and span.has(b))
}

test "the spans and the assumptions agree with a plain model" (seed: u8) {
  plan = Plan.of(random_matrix(seed % 11, 2 + seed % 5, seed))
  all = closure(plan.reordered, (_, _, _) => true)
  firm = closure(plan.reordered, (_, _, link) => not link.can_guess)
  (boxes, knots) = (plan.box_spans(), plan.knot_spans())
  for a, task in plan.order {
    for b, source in plan.order {
      if a == b { continue }
      expect is_shared(boxes, a, b) == (all[a][b] and all[b][a])
      expect is_shared(knots, a, b) == (firm[a][b] and firm[b][a])

      is_awaited = plan.reordered.link(a, b) is not none and b > a and not is_shared(knots, a, b)
      expect plan.unsettled.has(Cell { task, source }) == is_awaited
    }
  }
}

test "following the doubts from a wrong assumption finds all who depend on it" (seed: u8) {
  plan = Plan.of(random_matrix(7, 3, seed))
  all = closure(plan.matrix, (_, _, _) => true)
  for wrong in plan.unsettled {
    var doubted: List<Size> = [wrong.task], revisited = Set<Size>(), at = 0
    while at < doubted.size {
      revisited.extend(plan.built_on(doubted[at]))
      for other in plan.put_in_doubt_by(doubted[at]) { doubted.push_unique(other) }
      at += 1
    }

    for task in 0..7 { expect revisited.has(task) == all[task][wrong.task] }
  }
}

test "a circle that an open or held assumption has opened gets no suggestion, but is still a box" {
  (marks, open) = each(("b:begun ba3?", 1), ("a:done b:done ba3=", 0))
  plan = Plan.of(matrix_of(2, "ab1 {marks}"))
  expect plan.suggested.is_empty() and plan.unsettled.size == open
  expect names(plan, plan.order) == "ba" and plan.box_spans() == [Span { start: 0, end: 2 }]
}

test "the lists for an open assumption have only tasks that have begun" {
  plan = Plan.of(matrix_of(6, "a:done b:begun d:begun e:begun af1? ba2 ca2 db1? ec1? fa3"))
  expect names(plan, plan.built_on(0)) == "ab"

  // What e assumed is a result of c, which hasn't begun, and so has nothing to change.
  expect names(plan, plan.put_in_doubt_by(0)) == "d"
}

test "a task whose assumption held isn't built on that result, but has to check it again" {
  plan = Plan.of(matrix_of(3, "a:done b:done ab1= ba3 bc1? cb3"))
  expect names(plan, plan.built_on(1)) == "b" and names(plan, plan.put_in_doubt_by(1)) == "a"
}
