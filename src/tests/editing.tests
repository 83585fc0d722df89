// Marking links, naming and deleting tasks, and undo.
import tasks
import server/scenarios { CommandResult, read_file, run_command, write_file }
import /src/links { Cell }
import /src/matrix { Matrix }
import /src/samples { matrix_of, random_matrix }
import ./helpers/machine { exit_code, pair, press, saved, screen, start, with_files }
import ./helpers/trial { Trial, escape }

test "tasks are added one after another, and then their links are marked" {
  var trial = Trial.of(Matrix.new())
  expect trial.press("123!rDynuUj").contains("no tasks yet")
  trial.press("aa\rb\r\r")
  expect trial.press("3!kl1").contains("2 tasks, 1 box, 1 assumption")
  expect trial.app.plan.matrix == matrix_of(2, "ba3! ab1")
}

test "marking a suggestion as impossible to guess moves the assumption, but not the cursor" {
  var trial = Trial.of(matrix_of(2, "ab1 ba3"))
  trial.press("n!")
  expect trial.app.plan.unsettled.keys() == [Cell { task: 1, source: 0 }]
  trial.press("2")
  expect trial.app.plan.matrix == matrix_of(2, "ab2! ba3")
  trial.press("0")
  expect trial.app.plan.matrix == matrix_of(2, "ba3")
  trial.press("!")
  expect trial.app.plan.matrix == matrix_of(2, "ab3! ba3")
  trial.press("!")
  expect trial.app.plan.matrix == matrix_of(2, "ab3 ba3")
}

test "a name that's refused stays in the dialog, and typing it gives no commands" {
  var trial = Trial.of(matrix_of(2, ""))
  expect trial.press("r\x7fB\r").contains("another task has that name")
  expect not trial.press("q1D\r").contains("Rename") and not trial.session.has_quit()
  trial.press("rx{escape}")
  expect trial.app.plan.matrix.names == ["Bq1D", "b"]
}

test "names that are the same in capitals are refused, in the dialog and in a file" with scenarios {
  with_files(() => {
    write_file("one.csv", "Task,Maße\nMaße,\n")
    app = start("one.csv")
    press(app, "aMasse\r", "Sorry, another task has that name.")
    expect screen(app).contains("Masse") and screen(app).contains("1 task,")

    write_file("two.csv", "Task,Maße,Masse\nMaße,,\nMasse,,\n")
    stderr = "whowaits: \"two.csv\", line 3: another task has that name\n"
    expect run_command("--print two.csv") == CommandResult { exit_code: 1, stderr }
  })
}

test "Alt-Backspace deletes a word of a name, and not the link behind the dialog" with scenarios {
  with_files(() => {
    app = start("pair.csv")
    press(app, "nr east", "Rename the task")
    press(app, "\x1b\x7f", "1 assumption")
    expect exit_code(app, "west\rq") == 0
    expect saved("pair.csv") == "Task,Plans west,Figures\nPlans west,,1\nFigures,3!,\n"
  })
}

test "no key with Alt changes the table, or leaves the screen that it's pressed on" with scenarios {
  with_files(() => {
    app = start("pair.csv")
    (keys, title) = each(("n", "Assume it"), ("nr", "Rename"), ("na", "Add tasks"), ("p", "ORDER"))
    press(app, keys, title)
    for key in u8(' ')..=0x7f {
      app.type_bytes([0x1b, key])
      _ = tasks.sleep(100ms)
    }

    expect screen(app).contains(title) and read_file("pair.csv") == pair
  })
}

test "a deleted task comes back with its links, and a new change ends what can be redone" {
  sample = matrix_of(3, "ab1 bc2! ca3")
  var trial = Trial.of(sample)
  trial.press("ojDy")
  expect trial.app.plan.matrix.names == ["a", "c"]
  expect trial.press("DyDy").contains("no tasks yet")
  trial.press("uuu")
  expect trial.app.plan.matrix == sample
  trial.press("U")
  expect trial.app.plan.matrix.names == ["a", "c"]
  trial.press("az\r\rU")
  expect trial.app.plan.matrix.names == ["a", "c", "z"]
}

const key_groups: [Str] = [
  "h", "j", "k", "l", "n", "o", "1", "2", "3", "!", "0", "D", "Dy", "u", "U", "ax\r\x15\r",
]

test "whatever is pressed, moving and reordering change no mark, and undo goes all the way back" (
  seed: u8,
  choices: List<u8>,
) {
  sample = random_matrix(4, 2, seed)
  var trial = Trial.of(sample, (40, 12))
  for choice in choices.first_items(30) {
    (keys, before) = (key_groups[choice % key_groups.size], trial.app.plan.matrix)
    trial.press(keys)
    if "hjklno".contains(keys) { expect trial.app.plan.matrix == before }
  }

  for _ in choices.first_items(30) { trial.app.undo() }
  expect trial.app.plan.matrix == sample
}

// A table as its user sees it, in which tasks go by their names.
data ModelTable { names: List<Text>, marks: Map<(Text, Text), Text> }

fn ModelTable.of(sample: Matrix) -> ModelTable {
  var marks = Map<(Text, Text), Text>()
  for a, task in sample.names {
    for b, source in sample.names {
      if sample.link(a, b) is some(link) { marks[(task, source)] = link.mark() }
    }
  }

  ModelTable { names: sample.names, marks }
}

type Edit = mark(u8) | toggle_guess | clear | add | rename | delete
type Action = move(u8) | change(Edit) | undo | redo

// Returns the keys that make this edit, with the cursor on `task` and `source`.
fn ModelTable.apply(edit self, change: Edit, task: Text, source: Text, new_name: Text) -> Text {
  had: Text = @marks.get((task, source)) else ""
  var mark: Text = had
  keys = match change {
    :mark(choice) => {
      mark = "{1 + choice % 3}{if had.ends_with("!") { "!" } else { "" }}"
      "{1 + choice % 3}"
    }
    :toggle_guess => {
      mark = if had == "" { "3!" } else if had.ends_with("!") { had[..1] } else { "{had}!" }
      "!"
    }
    :clear => {
      mark = ""
      "0"
    }
    :add => {
      @names.push(new_name)
      return "a{new_name}\r\r"
    }
    :rename => {
      @names = @names.map(name => renamed(name, task, new_name))
      @marks = Map.of(
        @marks.entry_list(),
        entry => (
          (renamed(entry.key.0, task, new_name), renamed(entry.key.1, task, new_name)),
          entry.value,
        ),
      )
      return "r\x15{new_name}\r"
    }
    :delete => {
      @names.retain(name => name != task)
      @marks.retain((key, _) => key.0 != task and key.1 != task)
      return "Dy"
    }
  }

  if task != source { @marks[(task, source)] = mark }
  @marks.retain((_, text) => text != "")
  keys
}

fn renamed(name: Str, from: Str, to: Str) -> Text {
  if name == from { to } else { name }
}

// The table has more tasks than the actions can delete, so the cursor is always on one.
fn expect_model_edits(seed: u8, actions: [Action]) {
  sample = random_matrix(10, 3, seed)
  var trial = Trial.of(sample, (40, 12)), at = 0
  var versions: List<ModelTable> = [ModelTable.of(sample)]
  trial.press("nj")
  for number, action in actions.first_items(9) {
    match action {
      :move(choice) => trial.press(["h", "j", "k", "l", "n", "o"][choice % 6])
      :change(change) => {
        (names, cursor) = (trial.app.plan.matrix.names, trial.app.cursor)
        var next = versions[at]
        keys = next.apply(change, names[cursor.task], names[cursor.source], "new {number}")
        trial.press(keys)
        if next != versions[at] {
          versions = versions[..=at] + [next]
          at += 1
        }
      }
      :undo => {
        trial.press("u")
        at = max(at - 1, 0)
      }
      :redo => {
        trial.press("U")
        at = min(at + 1, versions.size - 1)
      }
    }

    expect ModelTable.of(trial.app.plan.matrix) == versions[at]
  }
}

test "each edit changes what's under the cursor and nothing else" (
  seed: u8,
  actions: List<Action>,
) {
  expect_model_edits(seed, actions)
}

test "each kind of edit finds its task in a reordered table, and can be undone and redone" {
  change = each(Edit.mark(1), :toggle_guess, :clear, :add, :rename, :delete)
  expect_model_edits(u8(each(0..4)), [:change(change), :move(1), :change(change), :undo, :redo])
}
