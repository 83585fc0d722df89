// The table as a CSV file that a spreadsheet can open. The first row and the first column name the
// tasks, and the diagonal says which have begun or are done.
import csv
import unicode
import ./matrix { Assumption, Link, Matrix, Stage, Strength }
import ./states

pub data Invalid { line: Size, message: Text }

data Row { line: Size, cells: List<Text> }

pub fn encode(matrix: Matrix) -> Text {
  // Every column has a name in it, which a spreadsheet mustn't take for a number or a date.
  var writer = csv.Writer.for_people(',', List.filled(matrix.size() + 1, csv.ColumnFormat.words))
  writer.write_row([Text("Task")] + matrix.names)
  for task, name in matrix.names {
    var marks = matrix.rows[task].map(cell => cell?.mark() else "")
    marks[task] = matrix.stages[task].word
    writer.write_row([name] + marks)
  }

  // Without a byte-order mark, Excel misreads letters that aren't ASCII.
  "\u{feff}{writer.take_text()}"
}

// Columns are matched to rows by name, so sorting the rows in a spreadsheet changes no link.
pub fn decode(text: Str) -> Matrix fails Invalid {
  all_rows = read_rows(text)
  header = all_rows.first() else return Matrix.new()
  rows = all_rows[1..]
  var matrix = Matrix.new()
  for row in rows {
    if row.cells.size != header.cells.size {
      fail row.invalid("expected {header.cells.size} cells, as in the first row")
    }

    matrix.add_task(row.cells[0]) catch problem { fail row.invalid(problem.message) }
  }

  sources = column_tasks(header, matrix)
  for task, row in rows {
    for column, source in sources {
      mark = row.cells[column + 1].trim()
      if mark == "" or mark == "0" { continue }
      if task == source and Stage.all.first_where(stage => stage.word == mark) is some(stage) {
        matrix.set_stage(task, stage)
        continue
      }

      link = parse_link(mark)
        else fail row.invalid("\"{mark}\" isn't {choices(mark, is_on_diagonal: task == source)}")
      if task == source { fail row.invalid("a task can't rely on itself") }
      matrix.set_link(task, source, link)
    }
  }

  if states.first_fault(matrix) is some(fault) {
    fail rows[fault.task].invalid("\"{matrix.names[fault.source]}\" {fault.problem.message}")
  }

  matrix
}

fn Row.invalid(self, message: Str) -> Invalid { Invalid { line: @line, message } }

// Leaves out rows with nothing in them.
fn read_rows(text: Str) -> List<Row> fails Invalid {
  var reader = csv.reader(text, ','), rows = List<Row>()
  while reader.next() catch e { fail Invalid { line: e.line, message: "{e.kind.message()}" } } {
    if reader.row.all(cell => cell.is_blank()) { continue }
    rows.push(Row { line: reader.line, cells: reader.row.map(csv.unescape_formula) })
  }

  rows
}

// The task that each column names, after the first.
fn column_tasks(header: Row, matrix: Matrix) -> List<Size> fails Invalid {
  if header.cells.size == 1 and (matrix.size() > 0 or header.cells[0] != "Task") {
    fail header.invalid("expected a heading and then the tasks' names, with commas between them")
  }

  var unused = Map.of(matrix.tasks(), task => (unicode.name_key(matrix.names[task]), task))
  var tasks = List<Size>()
  for name in header.cells[1..] {
    task = unused.swap_remove(unicode.name_key(unicode.trim(name)))
      else fail header.invalid("the column \"{name}\" has no row of its own")
    tasks.push(task)
  }

  for _, task in unused {
    fail header.invalid("the task \"{matrix.names[task]}\" has no column")
  }

  tasks
}

fn parse_link(mark: Str) -> Link? {
  assumption = assumption_in(mark)
  digit = mark.trim_suffix(assumption?.sign else "!")
  strength = try Strength.all.first_where(strength => digit == "{strength.digit}")
  Link { strength, can_guess: assumption is not none or digit == mark, assumption }
}

fn assumption_in(mark: Str) -> Assumption? {
  Assumption.all.first_where(assumption => mark.ends_with(assumption.sign))
}

// What may have been meant by a mark that can't be read.
fn choices(mark: Str, is_on_diagonal: Bool) -> Str {
  if is_on_diagonal { return "begun, done or empty" }
  if assumption_in(mark) is none {
    "1, 2, 3, 1!, 2!, 3! or empty"
  } else {
    "1?, 2?, 3?, 1=, 2= or 3="
  }
}
