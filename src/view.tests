// A Session runs the view with no terminal.
import ./samples { matrix_of }

test "the screen lists the tasks" {
  var app = App.new(matrix_of(2, "")), session = ui.Session.new((40, 10))
  frame = session.render((edit provider) => with ui.View = edit provider { show(edit app) })
  expect frame.text().contains("│a") and frame.text().contains("│b")
}
