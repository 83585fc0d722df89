import ./samples { matrix_of, random_matrix }

test "a table is written with its tasks along the top and down the side" {
  expect encode(matrix_of(2, "ab3! ba1")) == "\u{feff}Task,a,b\r\na,,3!\r\nb,1,\r\n"
}

test "what's written reads back the same" (seed: u8, names: List<Text>) {
  var sample = random_matrix(seed % 6, 2, seed)
  for name in names {
    sample.add_task(name) catch _ {}
  }

  expect decode(encode(sample)) == sample
}

test "a large table reads back the same" {
  var sample = random_matrix(26, 2, 1)
  for task in 26..300 {
    sample.add_task("task {task}")
    sample.set_link(task, task - 1, Link { strength: :medium, can_guess: false })
    sample.set_link(task / 2, task, Link { strength: :weak })
  }

  expect decode(encode(sample)) == sample
}

test "names that mean something to a spreadsheet read back the same" {
  var sample = matrix_of(1, "")
  sample.add_task(
    each("=A1", "'=A1", "'", "'7", "007", "-x", "a,=b", "a;b", "\"q\"", "Task", "設計")
  )
  expect decode(encode(sample)) == sample
  expect not encode(sample).contains("\n=")
}

test "a name that looks like a number is kept from a spreadsheet's changes in the first row too" {
  var sample = matrix_of(1, "")
  sample.add_task("1.10")
  expect csv.rows(encode(sample), ',')[0] == ["Task", "a", "'1.10"]
}

test "a row and its column get the same heading, and marks are written as they are" (
  seed: u8,
  names: List<List<u8>>,
) {
  pieces = ["0", "1", "12", ".", "-", "+", "/", ":", "E", "%", " ", "true", "x"]
  var sample = random_matrix(4, 1, seed)
  for task, name in names.first_items(4) {
    typed = name.first_items(4).map(piece => pieces[piece % pieces.size]).join("")
    sample.rename_task(task, typed) catch _ {}
  }

  rows = csv.rows(encode(sample), ',')
  for task, row in rows[1..] {
    expect row[0] == rows[0][task + 1]
    expect row[1..] == sample.rows[task].map(cell => cell?.mark() else "")
  }
}

test "rows may be in another order than the columns" {
  read = decode(",a,B,c\nc,1,0,\n,,,\na,, 2! ,\nb,,,3\n")
  expect read == matrix_of(3, "ca1 ab2! bc3").select([2, 0, 1])
}

test "an empty file is an empty table" { expect decode(each("", "\n", "Task\n")) == Matrix.new() }

fn refusal(text: Str) -> Text {
  _ = decode(text) catch e { return "{e.line}: {e.message}" }
  "accepted"
}

test "a mistake is reported with its line" {
  expect refusal(",a,b\na,,4\nb,,") == "2: \"4\" isn't 1, 2, 3, 1!, 2!, 3! or empty"
  expect refusal(",a,b\na,,\nb,{each("!", "1!!", "x", "11")},").starts_with("3: \"")
  expect refusal(",a,b\na,,\nb,,1") == "3: a task can't rely on itself"
  expect refusal(",a,b\na,\nb,,") == "2: expected 3 cells, as in the first row"
  expect refusal(",a,b\na,,\nA,,") == "3: another task has that name"
  expect refusal(",a,b\na,,") == "1: the column \"b\" has no row of its own"
  expect refusal(",a,a\na,,\nb,,") == "1: the column \"a\" has no row of its own"
  expect refusal(",a\na,\nb,") == "1: the task \"b\" has no column"
  expect refusal(each("Task;a\na;", "a shopping list")).starts_with("1: expected a heading")
  expect refusal(",a\n\"a,").starts_with("2: ")
}

test "a damaged file is read or refused, without a panic" (at: u8, replacement: Text) {
  text = "Task,a,b\na,,3!\nb,1,\n"
  cut = at % text.size
  _ = refusal("{text[..cut]}{replacement}{text[cut + 1..]}")
}

test "stages are written on the diagonal, and assumptions with their links" {
  sample = matrix_of(3, "a:done b:begun ac1? ba2= ca3!")

  // The library puts quotes around the cells of a row that has an equals sign.
  rows = csv.rows(encode(sample), ',').map(row => row.join(","))
  expect rows[1..].join("\n") == "a,done,,1?\nb,2=,begun,\nc,3!,,"
  expect decode(encode(sample)) == sample
  expect decode(",c,b,a\na, 1? ,, done\nb,,begun,2=\nc,0,,3!") == sample
}

test "a stage or an assumption that's misspelled or misplaced is refused" {
  expect refusal(",a,b\na,,\nb,,Done") == "3: \"Done\" isn't begun, done or empty"
  expect refusal(",a,b\na,,done\nb,,") == "2: \"done\" isn't 1, 2, 3, 1!, 2!, 3! or empty"
  expect refusal(",a,b\na,1?,\nb,,") == "2: a task can't rely on itself"
  mark = each("?", "4?", "1!?", "1!=", "1?=", "1??")
  expect refusal(",a,b\na,begun,{mark}\nb,,done") == "2: \"{mark}\" isn't 1?, 2?, 3?, 1=, 2= or 3="
  expect refusal(",a,b\na,begun,1?!\nb,,done").starts_with("2: \"1?!\" isn't")
}

test "states that the keys couldn't have made are refused at their row's line" {
  (marks, start) = each(
    ("b:begun ba1", "3: \"a\" isn't done"),
    ("a:begun b:done ba1!", "3: \"a\" isn't done"),
    ("a:begun b:done ba1=", "3: \"a\" isn't done"),
    ("ca1?", "4: \"a\" can't be assumed by a task that hasn't begun"),
    ("a:done ca1=", "4: \"a\" can't be assumed by a task that hasn't begun"),
    ("b:begun ab1! ba1!", "3: \"a\" is worked out together with this task, so it has to be"),
    ("a:done b:begun ab1! ba1!", "2: \"b\" is worked out together with this task, so it has to be"),
    (
      "a:done b:done c:done ab1! bc1! ca1! ba2=",
      "3: \"a\" is worked out together with this task, so it can't",
    ),
    ("a:done b:done ab1 ba1!", "2: \"b\" is built on this task's results"),
    ("a:done b:done c:done ab1! ba1! bc1 ca1", "3: \"c\" is built on this task's results"),
  )
  expect refusal(encode(matrix_of(3, marks))).starts_with(start)
}
