// The questions before a task is deleted, begun out of turn or taken back.
import server/scenarios { read_file }
import /src/samples { matrix_of, random_matrix }
import ./helpers/machine { exit_code, marked_pair, pair, press, saved, screen, start, with_files }
import ./helpers/ministry { ministry, start_ministry }
import ./helpers/trial { Trial, escape }

const survey_question = "Delete Site survey and its 2 links? y deletes it, any other key keeps it."

test "D asks first, y deletes the task, and undo brings it back" with scenarios {
  with_files(() => {
    app = start_ministry()
    press(app, "D", survey_question)
    press(app, "1", "Site survey is number 1")
    expect screen(app).contains("12 tasks") and read_file("ministry.csv") == ministry.utf8()
    press(app, "Dy", "11 tasks")
    press(app, "u", "12 tasks")
  })
}

test "the question before a deletion counts the links in the task's row and column" {
  (marks, question) = each(
    ("bc1", "Delete a?"),
    ("ba1 bc1", "Delete a and its 1 link?"),
    ("ab1 ac2! ba3 bc1", "Delete a and its 3 links?"),
  )
  screen = Trial.of(matrix_of(3, marks)).press("okkhhD")
  expect screen.contains(" {question} y deletes it, any other key keeps it.")
}

test "s asks before it begins a task that isn't ready, and only y does" {
  sample = matrix_of(2, "ba3")
  var trial = Trial.of(sample)
  expect trial.details_after("js")
    == "Begin b on 1 assumption that the plan doesn't suggest?\ny begins it, any other key doesn't."
  expect not trial.press(each("s", "f", "Y", "q", "k", "\r", escape)).contains("Begin b")
  expect trial.app.plan.matrix == sample and not trial.session.has_quit()
  trial.press("sy")
  expect trial.app.plan.matrix == matrix_of(2, "ba3? b:begun")
}

test "w asks first, and counts the other tasks that it takes back" {
  (marks, question) = each(
    ("ba1 ca1? c:done", "Take back a?"),
    ("ba1 cb1 b:begun", "Take back a and 1 task built on it?"),
    ("ba1 cb1 b:done c:done", "Take back a and 2 tasks built on it?"),
  )
  sample = matrix_of(3, "a:done {marks}")
  var trial = Trial.of(sample)
  expect trial.details_after("w") == "{question} y takes it back, any other key keeps it.\n"
  trial.press("w")
  expect trial.app.plan.matrix == sample
  trial.press("wy")
  expect not trial.app.plan.matrix.has_begun(0)
  expect trial.details_after("w").starts_with("a hasn't begun.")
}

test "any other key closes the question and does nothing else" with scenarios {
  with_files(() => {
    app = start("pair.csv")
    press(app, "n", "Assume it")
    before = screen(app)
    var keys: List<Text> = ["\x1by", "\x1b[A", "\x1b[D", "\x1b[3~", "\x1bOP", "é"]
    keys += List
      .filled_by(128, code => "{Char(u8(code))}")
      .filter(key => key != "y" and key != "\x03")
    press(app, "D", "Delete Plans and its 2 links?")
    press(app, keys[each(0..keys.size)], "Assume it")
    expect screen(app) == before
    expect exit_code(app, "q") == 0 and read_file("pair.csv") == pair
  })
}

// The library gives the view no event for a sequence that it doesn't know, such as the keypad's 5.
test "a key that the library doesn't know leaves the question open" with scenarios {
  with_files(() => {
    app = start("pair.csv")
    press(app, "D\x1b[E", "Delete Plans")
    expect exit_code(app, "nq") == 0 and read_file("pair.csv") == pair
  })
}

test "Ctrl-C at the question stops the program, and keeps the task" with scenarios {
  with_files(() => {
    app = start("pair.csv")
    press(app, "n2D", "Delete Plans")
    expect exit_code(app, "\x03") == 130 and saved("pair.csv") == marked_pair
  })
}

// These are keys, and the pieces that a slow line may cut an arrow or Delete into.
const stray_keys: [Str] = [
  "D", "[D", "OD", "y", "Y", "\x1by", "\x1b", "[3~", "\r", " ", "j", "n", "p", "?", "r", "1",
]

test "a task only goes when y answers a question that names it" (choices: List<u8>) {
  var trial = Trial.of(random_matrix(5, 2, 1), (160, 16)), screen = trial.press("")
  for choice in choices.first_items(40) {
    (keys, names) = (stray_keys[choice % stray_keys.size], trial.app.plan.matrix.names)
    asked = names.filter(name => ["?", " and"].any(end => screen.contains("Delete {name}{end}")))
    screen = trial.press(keys)
    is_confirmed = keys == "y" and asked.size == 1
    expect trial.app.size() == names.size - if is_confirmed { 1 } else { 0 }
    if is_confirmed { expect not trial.app.plan.matrix.names.has(asked[0]) }
  }
}
