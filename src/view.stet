// What the screen shows, and what each key does.
import extra/term_ui as ui
import extra/tui { Style }
import ./app { App }
import ./grid
import ./report

// How far Page Up and Page Down move the cursor.
const page_rows = 10

// This runs again after every key or timer, so it changes the state only inside a handler.
pub fn show(edit app: App) {
  title_bar(app, if app.is_reordered { "working order" } else { "as entered" })
  if app.size() == 0 {
    ui.column(height: :fill, padding: (2, 1), () => ui.text("There are no tasks yet."))
  } else {
    ui.canvas((edit frame) => grid.draw(edit frame, app))
    movement_keys(edit app)
  }

  if ui.is_pressed(:char('o')) { app.toggle_order() }
  if ui.is_pressed(:char('q')) { ui.quit() }
  ui.label("n next guess  o order  q quit", style: Style { dim: true })
}

fn title_bar(app: App, mode: Str) {
  style = Style { reverse: true }
  ui.row(style: style, () => {
    ui.label(" Who Waits for Whom · {mode}", style: style, width: :fill)
    ui.label("{report.summary(app.plan.value)} ", style: style)
  })
}

fn movement_keys(edit app: App) {
  if ui.is_pressed(:up) or ui.is_pressed(:char('k')) { app.move_by(-1, 0) }
  if ui.is_pressed(:down) or ui.is_pressed(:char('j')) { app.move_by(1, 0) }
  if ui.is_pressed(:left) or ui.is_pressed(:char('h')) { app.move_by(0, -1) }
  if ui.is_pressed(:right) or ui.is_pressed(:char('l')) { app.move_by(0, 1) }
  if ui.is_pressed(:page_up) { app.move_by(-page_rows, 0) }
  if ui.is_pressed(:page_down) { app.move_by(page_rows, 0) }
  if ui.is_pressed(:home) { app.move_by(0, -app.size()) }
  if ui.is_pressed(:end) { app.move_by(0, app.size()) }
  if ui.is_pressed(:char('n')) { app.go_to_next_assumption() }
}
