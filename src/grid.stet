// Draws the square table, with a box around each circle.
import unicode
import extra/tui { Frame, Style }
import ./app { App }
import ./links { Cell }
import ./plan { Plan, Span }
import ./progress

const box_style = Style { color: :cyan }
const assumed_style = Style { color: :yellow, bold: true }

// Where things are in the whole table, of which the screen may show only a part. Row n and column n
// belong to the task at `positions[n]`, and boundary n comes just before them. Each boundary has a
// column of the screen, but only one that's the edge of a box has a row.
data Layout {
  positions: List<Size>,
  boxes: List<Span>,
  pitch: Size,
  row_lines: List<Size>,
  height: Size,
}

fn Layout.of(app: App) -> Layout {
  positions = app.shown_positions()
  boxes = if app.is_reordered { app.plan.shown_boxes(app.hides_done) } else { [] }
  edges = Set.of(boxes.flat_map(box => [box.start, box.end]))
  var row_lines = List<Size>(), line = 0
  for boundary in 0..=positions.size {
    if edges.has(boundary) { line += 1 }
    row_lines.push(line)
    line += 1
  }

  Layout {
    positions,
    boxes,
    pitch: max(digits(app), 3) + 1,
    row_lines,
    height: row_lines[positions.size],
  }
}

fn digits(app: App) -> Size { "{app.size()}".size }

// The part of the table that's on the screen.
data Window { left: Int, top: Int, rows: List<Size>, columns: List<Size> }

// Keeps the cursor near the middle once the table is too large to fit, and shows whole columns.
fn Window.of(app: App, layout: Layout, width: Size, height: Size) -> Window {
  size = layout.positions.size
  fitting = min(max((width - 1) / layout.pitch, 1), size)
  first = (app.row_of(app.cursor.source) - fitting / 2).clamp(0, size - fitting)
  cursor_line = layout.row_lines[app.row_of(app.cursor.task)]
  top = (cursor_line - height / 2).clamp(0, max(layout.height - height, 0))
  all = List<Size>.filled_by(size, row => row)
  Window {
    left: first * layout.pitch,
    top,
    rows: all.filter(row => top <= layout.row_lines[row] < top + height),
    columns: all[first..first + fitting],
  }
}

// Points to where the table goes on past the screen.
fn scroll_arrows(window: Window, size: Size) -> Text {
  last = Size(size - 1)
  var arrows = ""
  if not window.columns.has(0) { arrows.add("←") }
  if not window.rows.has(0) { arrows.add("↑") }
  if not window.rows.has(last) { arrows.add("↓") }
  if not window.columns.has(last) { arrows.add("→") }
  arrows
}

// The table must have a task that's shown.
pub fn draw(edit frame: Frame, app: App) {
  layout = Layout.of(app)
  longest =
    layout.positions.map(position => tui.display_width(app.arranged().names[position])).max() else 0
  margin = digits(app) + 4
  spare = frame.columns - (layout.positions.size * layout.pitch + 1)
  names_width = min(margin + longest, max(spare, frame.columns / 3))
  height = max(frame.rows - 1, 0)
  window = Window.of(app, layout, frame.columns - names_width, height)

  frame.put(2, 0, scroll_arrows(window, layout.positions.size), box_style)

  var names = Frame.new((names_width, height))
  draw_names(edit names, app, layout, window)
  frame.put_frame(0, 1, names)

  var cells = Frame.new((window.columns.size * layout.pitch + 1, height))
  draw_cells(edit cells, app, layout, window)
  for box in layout.boxes { draw_box(edit cells, box, layout, window) }
  frame.put_frame(names_width, 1, cells)
  for at, column in window.columns {
    position = layout.positions[column]
    is_current = app.task_at(position) == app.cursor.source
    number = "{position + 1}".pad_start(2)
    frame.put(names_width + at * layout.pitch + 1, 0, number, Style {
      bold: is_current,
      dim: not is_current,
    })
  }
}

// On an assumption, this marks the tasks to revisit if it proves wrong, and those whose own
// assumptions are then in doubt.
fn draw_names(edit frame: Frame, app: App, layout: Layout, window: Window) {
  is_on_assumption = app.plan.unsettled.has(app.cursor)
  revisited = if is_on_assumption { app.plan.built_on(app.cursor.task) } else { [] }
  doubted = if is_on_assumption { app.plan.put_in_doubt_by(app.cursor.task) } else { [] }
  for row in window.rows {
    position = layout.positions[row]
    (task, line) = (app.task_at(position), layout.row_lines[row] - window.top)
    label = "{"{position + 1}".pad_start(digits(app))} {app.arranged().names[position]}"
    style = Style { bold: task == app.cursor.task, underline: task == app.cursor.source }
    if revisited.has(task) { frame.put(0, line, "↺", assumed_style) }
    if doubted.has(task) { frame.put(0, line, "?", assumed_style) }
    (sign, sign_style) = stage_sign(app.plan.value, task)
    frame.put(1, line, sign, sign_style)
    frame.put(2, line, unicode.truncate(label, frame.columns - 3), style)
  }
}

fn stage_sign(plan: Plan, task: Size) -> (Text, Style) {
  match plan.matrix.stages[task] {
    :not_begun => (if progress.is_ready(plan, task) { "○" } else { " " }, Style { bold: true })
    :begun => ("◐", Style { color: :cyan })
    :done => ("✓", Style { color: :green })
  }
}

fn draw_cells(edit frame: Frame, app: App, layout: Layout, window: Window) {
  knots = app.plan.knot_spans()
  for row in window.rows {
    for column in window.columns {
      (position, source_position) = (layout.positions[row], layout.positions[column])
      cell = Cell { task: app.task_at(position), source: app.task_at(source_position) }
      (text, style) = match app.arranged().link(position, source_position) {
        some(link) if link.assumption == :open => ("\{{link.strength.digit}}", assumed_style)
        some(link) if link.assumption == :held =>
          ("({link.strength.digit})", Style { color: :green })
        some(link) if app.plan.suggested.has(cell) => ("[{link.mark()}]", assumed_style)
        some(link) =>
          (" {link.mark()}".pad_end(3), Style { color: if link.can_guess { :usual } else { :red } })
        none if row != column => (" · ", Style { dim: true })
        none if knots.any(knot => knot.has(app.plan.places[cell.task])) =>
          (" ◆ ", Style { color: :red })
        none => (" ■ ", Style { dim: true })
      }

      (x, y) = (column * layout.pitch + 1 - window.left, layout.row_lines[row] - window.top)
      frame.put(x, y, text, Style { ..style, reverse: cell == app.cursor })
    }
  }
}

// Two boxes that follow one another share a corner.
fn draw_box(edit frame: Frame, box: Span, layout: Layout, window: Window) {
  (left, right) = (box.start * layout.pitch - window.left, box.end * layout.pitch - window.left)
  top = layout.row_lines[box.start] - 1 - window.top
  bottom = layout.row_lines[box.end] - 1 - window.top
  touches_last = layout.boxes.any(other => other.end == box.start)
  edge = "─".repeat(right - left - 1)
  frame.put(left, top, "{if touches_last { "┼" } else { "┌" }}{edge}┐", box_style)
  frame.put(left, bottom, "└{edge}┘", box_style)
  for line in top + 1..bottom {
    frame.put(left, line, "│", box_style)
    frame.put(right, line, "│", box_style)
  }
}
