// A plain model of the table on the screen, which shares no code with grid.stet.
import tasks
import /src/app { App }
import /src/links { Cell }
import /src/samples { closure, is_assumed, ready_tasks }

// The screen has to show a window on the model, under the right numbers and with the cursor in it.
pub fn expect_model_table(app: App, screen: Str, rows: Size) {
  header = screen.lines()[1]
  tasks = model_rows(app)
  if tasks.is_empty() {
    expect header.is_blank() and screen.contains("No task is left to show")
    return
  }

  columns = header.words()
    .filter_map(word => word.to_int())
    .map(number => tasks.find(app.task_at(number - 1)) else panic("a hidden task has a column"))
  expect columns == List<Int>.filled_by(columns.size, at => columns[0] + at)
  expect columns.any(column => tasks[column] == app.cursor.source)

  margin_width = "{app.size()}".size + 5
  whole = model_lines(app).map(line => {
    visible = line.cells.char_list()[4 * columns[0]..4 * (columns[0] + columns.size) + 1]
    Text("{line.margin.pad_end(margin_width)}{visible.map(char => "{char}").join("")}".trim_end())
  })

  // The title, the header and four lines at the bottom aren't the table's. Nor is a fifth, which
  // counts the hidden tasks.
  hidden = app.size() - tasks.size
  expect screen.contains("hidden") == (hidden > 0)
  if hidden > 0 {
    expect screen.lines()[rows - 5].starts_with(" {hidden} done task")
  }

  room = rows - if hidden > 0 { 7 } else { 6 }
  height = min(room, whole.size)
  expect screen.lines()[2 + height..2 + room].all(line => line.is_blank())
  shown = screen.lines()[2..2 + height].map(line => Text(line.trim_end()))
  name = " {app.plan.matrix.names[app.cursor.task]} "
  in_whole = whole.find_where(line => line.contains(name)) else panic("the model has every row")
  in_shown = shown.find_where(line => line.contains(name)) else panic("the cursor's row is hidden")
  expect shown == whole[in_whole - in_shown..].first_items(height)
}

// The tasks that should have a row, from the top.
pub fn model_rows(app: App) -> List<Size> {
  order = if app.is_reordered { copy app.plan.order } else { app.plan.matrix.tasks() }
  order.filter(task => not app.hides_done or app.plan.matrix.stages[task] is not :done)
}

// What's beside each task if the assumption under the cursor proves wrong.
pub fn model_signs(app: App) -> List<Char> {
  (plan, marks) = (app.plan.value, app.plan.matrix)
  uses = closure(marks, (task, source, _) => not is_assumed(plan, task, source))
  is_open = app.link()?.assumption == :open
  listed = marks.tasks()
    .filter(task => plan.suggested.has(app.cursor) or (is_open and marks.has_begun(task)))
  revisited = listed.filter(task => uses[task][app.cursor.task])
  marks.tasks().map(task => {
    is_doubted = listed.has(task) and revisited.any(source => is_assumed(plan, task, source))
    if revisited.has(task) { '↺' } else if is_doubted { '?' } else { ' ' }
  })
}

// A line of the whole table: what's beside it, and then four characters for each column.
data ModelLine { margin: Text, cells: Text }

// Takes just the order and the assumptions from the plan, and works out the rest from the marks.
fn model_lines(app: App) -> List<ModelLine> {
  (marks, order) = (app.plan.matrix, model_rows(app))
  (size, rows) = (order.size, List<Size>.filled_by(order.size, row => row))
  all = closure(marks, (_, _, _) => true)
  firm = closure(marks, (_, _, link) => not link.can_guess)
  boxes = order
    .map(a => rows.filter(at => all[a][order[at]] and all[order[at]][a]))
    .map(box => if app.is_reordered and box.size > 1 { box } else { [] })
  (signs, ready) = (model_signs(app), ready_tasks(app.plan.value))

  var lines = List<ModelLine>()
  for row in 0..=size {
    above = if row > 0 { boxes[row - 1] } else { [] }
    box = if row < size { boxes[row] } else { [] }
    if above != box {
      lines.push(ModelLine { margin: "", cells: model_edge(above, box, size) })
    }

    task = order.get(row) else break

    is_in_knot =
      marks.tasks().any(other => other != task and firm[task][other] and firm[other][task])
    var cells = ""
    for column, source in order {
      cells.add(if is_side(box, column) { "│" } else { " " })
      cells.add(match marks.link(task, source) {
        some(link) if link.mark().ends_with("?") => "\{{link.mark()[..1]}}"
        some(link) if link.mark().ends_with("=") => "({link.mark()[..1]})"
        some(link) if app.plan.unsettled.has(Cell { task, source }) => "[{link.mark()}]"
        some(link) => " {link.mark()}".pad_end(3)
        none => if task != source { " · " } else if is_in_knot { " ◆ " } else { " ■ " }
      })
    }

    cells.add(if is_side(box, size) { "│" } else { " " })
    number = "{app.position_of(task) + 1}".pad_start("{app.size()}".size)
    stage = if ready.has(task) { '○' } else { [' ', '◐', '✓'][Int(marks.stages[task])] }
    lines.push(ModelLine { margin: "{signs[task]}{stage}{number} {marks.names[task]}", cells })
  }

  lines
}

fn is_side(box: [Size], column: Size) -> Bool { box.first() == column or box.last() == column - 1 }

// The line between two rows, whose boxes have these columns.
fn model_edge(above: [Size], below: [Size], size: Size) -> Text {
  var edge = ""
  for column in 0..=size {
    edge.add(match (is_side(above, column), is_side(below, column)) {
      (true, true) => "┼"
      (true, false) => if above.has(column) { "└" } else { "┘" }
      (false, true) => if below.has(column) { "┌" } else { "┐" }
      else => if above.has(column) or below.has(column) { "─" } else { " " }
    })

    edge.add(if above.has(column) or below.has(column) { "───" } else { "   " })
  }

  edge
}
