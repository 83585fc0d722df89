// The two lines below the table, as the screen shows them.
import extra/tui
import /src/matrix { Link }
import /src/samples { closure, matrix_of, random_matrix }
import ./helpers/machine { press }
import ./helpers/screen_model { model_signs }
import ./helpers/trial { Trial }

test "the cell under the cursor is put into words" {
  expect Trial.of(matrix_of(2, "ab1 ba3")).press("n").contains("a relies on b (weak).")
}

test "the screen says how many tasks there are to revisit, when it can't show them all" {
  var sample = matrix_of(26, "ab1")
  for task in 1..26 { sample.set_link(task, 0, Link { strength: :strong }) }
  screen = Trial.of(sample).press("n")
  expect not screen.contains("26 z") and screen.contains("revisit the 26 tasks")
}

test "the number of tasks to revisit counts the rows that are out of sight too" (seed: u16) {
  var trial = Trial.of(random_matrix(26, 3 + seed % 10, seed), (80, 14))
  trial.press(each("", "o"))
  for _ in 0..min(trial.app.plan.unsettled.size, 5) {
    screen = trial.press("n")
    count = model_signs(trial.app).count(sign => sign == '↺')
    expect screen.contains("revisit the {count} tasks marked ↺. The plan lists them.")
  }
}

test "in the order of entry, the tasks to work out together go by the numbers on the screen" {
  expect Trial.of(matrix_of(3, "ac1! ca1! ab1")).press("okh").contains("Work out 1, 3 together.")
}

// The numbers in a text such as "1, 3" or "2–4".
fn numbers_in(text: Str) -> List<Int> {
  text.words().list().flat_map(word => {
    (from, to) = word.trim_suffix(",").cut_text("–")
    first = from.to_int() else panic("{from} isn't a number")
    last = to?.to_int() else first
    List<Int>.filled_by(last - first + 1, at => first + at)
  })
}

test "in either order, the rows to work out together are those in a circle of firm links" (
  seed: u16,
) {
  var trial = Trial.of(random_matrix(12, 1 + seed % 2, seed), (100, 24))
  trial.press(each("", "o") + "k".repeat(12) + "h".repeat(12))
  firm = closure(trial.app.arranged(), (_, _, link) => not link.can_guess)
  for row in 0..12 {
    knot = trial.app.arranged().tasks().filter(other => firm[row][other] and firm[other][row])
    named = trial.press("").cut_text("Work out ").1.map(rest => numbers_in(rest.cut_text(" tog").0))
    expect named == if knot.size > 1 { knot.map(other => other + 1) } else { none }
    trial.press("jl")
  }
}

const long_names: [Str] = [
  "Preliminary structural calculations for the east wing",
  "Mechanical and electrical services coordination drawings",
]

// Two tasks with these names, and the cursor on the first one's row and the second one's column.
fn Trial.of_pair(names: [Str], marks: Str, columns: Int) -> Trial {
  var sample = matrix_of(2, marks)
  for task, name in names {
    sample.rename_task(task, name) catch _ { panic("a bad name") }
  }

  var trial = Trial.of(sample, (columns, 12))
  trial.press("okhl")
  trial
}

// The first line below the table.
fn Trial.fact_after(edit self, keys: Str) -> Text { @press(keys).lines()[9].trim() }

test "long names leave room for the strength of their link" {
  narrow = Trial.of_pair(long_names, "ab1", 80).fact_after("")
  expect narrow.starts_with("Preliminary structural") and narrow.ends_with("(weak).")
  expect narrow.contains("relies on Mechanical and")
  expect Trial.of_pair(long_names, "ab1", 140).fact_after("")
    == "{long_names[0]} relies on {long_names[1]} (weak)."
}

// Whether `shown` is the name, or its start and an ellipsis.
fn stands_for(shown: Str, name: Str) -> Bool {
  shown == name or (shown.strip_suffix("…") is some(start) and name.starts_with(start))
}

test "whatever the names, only they are shortened, the longer first, and no more than they must be" (
  lengths: (u8, u8),
  width: u8,
) {
  names = [
    "A" + each("x", "設", "e\u{301}").repeat(lengths.0 % 100),
    "B" + each("y", "計").repeat(lengths.1 % 100),
  ]

  // These are the words before the first name, after it, and after the second if there is one.
  (marks, keys, lead, middle, tail) = each(
    ("ab2", "", "", " relies on ", some(" (medium).")),
    ("", "", "Does ", " rely on ", some("?")),
    ("", "h", "", " is number 1 in the working order.", none),
    ("ab1 ba1", "D", "Delete ", " and its 2 links?", none),
  )
  columns = 40 + width % 120
  var trial = Trial.of_pair([names[0], names[1]], marks, columns)
  line = trial.fact_after(keys)
  (start, rest) = line.cut_text(middle)
  expect start.starts_with(lead) and rest is not none
  var shown: List<Text> = [start.trim_prefix(lead)]
  if tail is some(words) {
    expect line.ends_with(words)
    shown.push((rest else "").trim_suffix(words))
  }

  // The line begins with a space, and a wide letter can leave a column unused.
  for at, name in shown {
    expect stands_for(name, names[at])
    if name != names[at] {
      expect tui.display_width(line) >= columns - 2
      expect shown.all(other => tui.display_width(other) <= tui.display_width(name) + 3)
    }
  }

  if keys == "D" {
    expect trial.press("").contains("y deletes it, any other key keeps it.")
  }
}
