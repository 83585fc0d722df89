// Works on a copy of examples/ministry.csv, on the simulated machine.
import csv
import server/scenarios { HostProcess, run_command, write_file }
import ./machine { saved, screen, start }

pub const ministry: [u8] = embed "../../../examples/ministry.csv"

pub fn start_ministry() -> HostProcess {
  write_file("ministry.csv", ministry)
  start("ministry.csv")
}

// The keys that go to a cell of the example, by the numbers on the screen.
pub fn at(row: Int, column: Int = 1) -> Text {
  "\x1b[5~\x1b[5~\x1b[H" + "j".repeat(row - 1) + "l".repeat(column - 1)
}

// The keys that do these tasks of the example, while none is hidden.
pub fn doing(rows: [Int]) -> Text { rows.map(row => "{at(row)}sf").join("") }

// Does the first two tasks, and begins Architectural plans from the row of Fire safety.
pub const begin_plans = "sfjsfjjjs"

// Does every task up to the end of the first box, which leaves three assumptions to check.
pub const first_box_done = "{begin_plans}{at(4)}f{doing([3, 6, 7, 8, 9])}"
pub const first_box_held = "{first_box_done}{at(4, 7)}clc{at(7, 9)}c"

// Types the keys, waits until they're saved, and returns the file's plan.
pub fn plan_after(app: HostProcess, keys: Str) -> Text {
  app.type_text(keys)
  scenarios.wait(1s)
  run_command("--print ministry.csv").stdout
}

pub fn hidden_plan() -> Text { run_command("--print --hide-done ministry.csv").stdout }

// The line of the table that has this task's row.
pub fn row_of(app: HostProcess, name: Str) -> Text {
  screen(app).lines().first_where(line => line.contains(" {name}  ")) else panic("it has no row")
}

pub fn saved_mark(task: Str, source: Str) -> Text {
  rows = csv.rows(saved("ministry.csv") else "", ',') catch _ { panic("it isn't CSV") }
  row = rows.first_where(cells => cells[0] == task) else panic("it has no such row")
  row[rows[0].find_where(name => name == source) else panic("it has no such column")]
}
