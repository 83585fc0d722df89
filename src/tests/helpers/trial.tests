// Runs the view with no terminal and no file, which is quick enough for many drawn cases.
import extra/term_ui as ui
import extra/tui
import /src/app { App }
import /src/matrix { Matrix }
import /src/samples { matrix_of }
import /src/split_keys { Fragment }
import /src/view { Mode }

pub const escape = "\x1b"

pub data Trial {
  app: App,
  session: ui.Session,
  mode: Mode = :marking,
  fragment: Fragment = :nothing,
}

pub fn Trial.of(sample: Matrix, size: (Int, Int) = (80, 24)) -> Trial {
  Trial { app: App.new(sample), session: ui.Session.new(size) }
}

// The tasks are in the order of entry, and the cursor is on a's row and b's column.
pub fn Trial.on_first_link(size: Size, marks: Str) -> Trial {
  var trial = Trial.of(matrix_of(size, marks))
  trial.press("o\x1b[5~\x1b[Hl")
  trial
}

// Puts the cursor on this cell, without drawing. A table whose tasks were all deleted has no cell.
pub fn Trial.go_to(edit self, task: Size, source: Size) {
  if @app.size() == 0 { return }
  (row, column) = (@app.position_of(@app.cursor.task), @app.position_of(@app.cursor.source))
  @app.move_by(@app.position_of(task) - row, @app.position_of(source) - column)
}

// Returns the text on the screen after these keys are typed.
pub fn Trial.press(edit self, keys: Str) -> ignorable Text { @frame_after(keys).text() }

pub fn Trial.frame_after(edit self, keys: Str) -> tui.Frame {
  @session.send_keys(keys)
  @session.render((edit provider) => with ui.View = edit provider {
    view.show(edit @app, edit @mode, edit @fragment, warning: none)
  })
}

// The two lines below the table.
pub fn Trial.details_after(edit self, keys: Str) -> Text {
  lines = @press(keys).lines()
  lines[lines.size - 3..lines.size - 1].map(line => line.trim()).join("\n")
}

// The lines of the table, which are those from the second to the first that's blank.
pub fn table_in(screen: Str) -> Text {
  screen.lines()[1..]
    .split_where(line => line.is_blank())[0]
    .map(line => line.trim_end())
    .join("\n")
}
