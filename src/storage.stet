// The file that the table is kept in.
import io
import system
import ./matrix { Matrix }
import ./sheet

pub data Unreadable { message: LogLine }

pub Unreadable is Shown {
  fn text(self) -> LogLine { @message }
}

// A file that isn't there yet holds an empty table, unless it `must_exist`.
pub fn load(path: Path, must_exist: Bool) -> Matrix fails Unreadable {
  text = io.read_text(path) catch e {
    if e.reason is :missing and not must_exist { return Matrix.new() }
    fail Unreadable { message: "{e}" }
  }

  sheet.decode(text) catch e {
    fail Unreadable {
      message: "{path.display()}, line {e.line}: {system.unquoted_line(e.message)}",
    }
  }
}
