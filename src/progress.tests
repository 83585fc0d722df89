import ./samples { matrix_of }

fn plan_of(size: Size, marks: Str) -> Plan { Plan.of(matrix_of(size, marks)) }

fn ready(size: Size, marks: Str) -> Text {
  plan = plan_of(size, marks)
  tasks = plan.matrix.tasks().filter(task => is_ready(plan, task))
  tasks.map(task => plan.matrix.names[task]).join("")
}

test "a task is ready if it hasn't begun, and each link is on a done task or is suggested" {
  expect ready(3, "ab1 ba3 ac2") == "c"
  expect ready(3, "ab1 ba3 ac2 c:begun") == ""
  expect ready(3, "ab1 ba3 ac2 c:done") == "a"
}

test "tasks that are worked out together are ready, begin and finish as one" {
  knot = "ab1! bc1! ca1! ba2"
  expect ready(4, "{knot} cd1") == "d" and ready(4, "{knot} cd1 d:done") == "abc"
  expect unsuggested_count(plan_of(4, "{knot} bd1 cd1"), 0) == 2

  begun = begin(plan_of(4, "{knot} cd1"), each(0..3))
  expect begun == matrix_of(4, "{knot} cd1? a:begun b:begun c:begun")
  expect finish(Plan.of(begun), each(0..3)) == matrix_of(4, "{knot} cd1? a:done b:done c:done")
}

test "a task begins on an open assumption for each source that isn't done" {
  plan = plan_of(5, "ab1 ac2 ad3 ae1 ea3 b:done c:begun")
  expect unsuggested_count(plan, 0) == 2
  expect begin(plan, 0) == matrix_of(5, "ab1 ac2? ad3? ae1? ea3 a:begun b:done c:begun")
}

test "a link that can't be guessed is waited for, and the first in working order is named" {
  expect begin(plan_of(4, "ab1! ac1! ad1! bc1 d:done"), 0) fails :cannot_guess(2)
  expect begin(plan_of(3, "ab1! ba1! bc1! c:begun"), 0) fails :cannot_guess(2)
}

test "a task begins once, and only a begun one can be finished" {
  plan = plan_of(3, "b:begun c:done")
  expect begin(plan, 1) fails :begun_already(1)
  expect begin(plan, 2) fails :done_already(2)
  expect finish(plan, 0) fails :not_begun(0)
  expect finish(plan, 2) fails :done_already(2)
}

test "an open assumption can hold once its source is done, and nothing else can" {
  cell = Cell { task: 0, source: 1 }
  expect hold(plan_of(3, "a:begun b:done c:done ab1? ac1?"), cell)
    == matrix_of(3, "a:begun b:done c:done ab1= ac1?")
  expect hold(plan_of(2, "a:done b:begun ab1?"), cell) fails :not_done(1)
  marks = each("", "ab1 ba3", "a:done b:done ab1", "a:done b:done ab1=")
  expect hold(plan_of(2, marks), cell) fails :not_open
}

test "taking a task back takes all that used its results, and opens what held about them" {
  before = "a:done b:done c:done d:begun e:done af1? ba2 cb3! ca1? ce1= db1= de1="
  expect take_back(plan_of(6, before), 0)
    == matrix_of(6, "d:begun e:done af1 ba2 cb3! ca1 ce1 db1? de1=")
  expect take_back(plan_of(6, before), 5) fails :not_begun(5)
}

test "tasks that began together are taken back together" {
  expect take_back(plan_of(3, "ab1! ba1! bc1? a:begun b:begun"), each(0, 1))
    == matrix_of(3, "ab1! ba1! bc1")
}
