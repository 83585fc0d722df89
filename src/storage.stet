// The file that the table is kept in.
import file_changes { Snapshot }
import io
import system
import ./matrix { Matrix }
import ./sheet

pub data Unreadable { message: LogLine }

pub Unreadable is Shown {
  fn text(self) -> LogLine { @message }
}

// What this run last saw in the file. A save that failed may have reached the file all the same,
// so its bytes are kept too, to tell them from someone else's.
pub type Storage {
  known: Snapshot,
  unconfirmed: List<u8>? = none,
  mode: Int? = none,
  is_from_stream: Bool = false,
}

// For a file that isn't there yet, and that only this user should read.
pub fn Storage.of_new_private_file() -> Storage {
  Storage { known: Snapshot { bytes: none }, mode: 0o600 }
}

// A file that isn't there yet holds an empty table, unless it `must_exist`.
pub fn open(path: Path, must_exist: Bool) -> (Storage, Matrix) fails Unreadable {
  known = file_changes.snapshot(path) catch e { fail Unreadable { message: "{e}" } }
  if must_exist and known.bytes is none {
    fail Unreadable { message: "{io.error(path, :missing)}" }
  }

  bytes = known.bytes else []
  text = bytes.utf8() else fail Unreadable { message: "{io.error(path, :not_utf8)}" }
  matrix = sheet.decode(text) catch e {
    reason = system.unquoted_line(e.message)
    fail Unreadable { message: "{path.display()}, line {e.line}: {reason}" }
  }

  (Storage { known, is_from_stream: is_stream(path) }, matrix)
}

// A pipe or a device can't be read a second time, and trying to could wait for ever.
fn is_stream(path: Path) -> Bool {
  stat = io.stat(path) catch _ { return false }
  stat is some(found) and found.kind is not :file | :folder
}

// Whether the file can be read, and holds just what this run last saw in it. A table that came
// through a pipe has no file that could change.
pub fn Storage.is_up_to_date(self, path: Path) -> Bool {
  claim if result and not @is_from_stream {
    any file_changes.snapshot(source) returned found {
      source == path and found.bytes == @known.bytes
    }
  }

  if @is_from_stream { return true }
  if is_stream(path) { return false }
  current = file_changes.snapshot(path) catch _ { return false }
  current.bytes == @known.bytes
}

// Fails with `changed`, and writes nothing, if someone else has changed the file. For a table that
// has been saved already, it only checks that.
pub fn Storage.save(edit self, path: Path, matrix: Matrix) fails io.Error {
  // It only succeeds if this very call wrote the table to the file, or found it there.
  claim if succeeds {
    @known.bytes is some(held) and encodes(held, matrix) and is_in(path, held)
  }

  // Someone else's bytes are never taken for this run's own, and only its own are replaced.
  claim if fails { (old self).is_own(@known) }
  claim if @unconfirmed is some(tried) { tried == old @unconfirmed or encodes(tried, matrix) }
  claim before Snapshot.replace_if_unchanged(expected, _, _, _) { (old self).is_own(expected) }

  bytes = sheet.encode(matrix).into_bytes()
  if @unconfirmed is not none {
    current = file_changes.snapshot(path)
    if current.bytes == @unconfirmed { @known = current }
  } else if @known.bytes == bytes {
    if file_changes.snapshot(path).bytes == bytes { return }
    fail io.error(path, :changed)
  }

  @unconfirmed = bytes
  @known.replace_if_unchanged(path, bytes, @mode)
  (@known, @unconfirmed) = (Snapshot { bytes }, none)
}

// If someone else has changed the file, it's left to them.
pub fn Storage.remove(edit self, path: Path) fails io.Error {
  claim before Snapshot.remove_if_unchanged(expected, _) { (old self).is_own(expected) }

  if @known.bytes is none { return }
  @known.remove_if_unchanged(path) catch io.Error { reason: :changed, .. } {}
  @known = Snapshot { bytes: none }
}

spec fn Storage.is_own(self, contents: Snapshot) -> Bool {
  contents.bytes == @known.bytes or (@unconfirmed is not none and contents.bytes == @unconfirmed)
}

spec fn encodes(bytes: [u8], matrix: Matrix) -> Bool {
  any sheet.encode(encoded) returned text { encoded == matrix and text.bytes == bytes }
}

spec fn is_in(path: Path, bytes: [u8]) -> Bool {
  Snapshot.replace_if_unchanged(path: path, data: bytes) returned _
    or any file_changes.snapshot(source) returned found { source == path and found.bytes == bytes }
}
