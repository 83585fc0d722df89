// A copy of the table, for as long as its own file can't be saved. Printing the table isn't enough,
// since the terminal may be gone by then.
import io
import settings
import ./matrix { Matrix }
import ./storage { Storage }

// Leaves room for the rest of the copy's name, within the usual limit of 255 bytes.
const max_stem_bytes = 200

// The limits in package.stet can't name the table's own folder, so the copy goes in the working
// folder, or else under the user's home.
pub type Rescue { stem: Text, label: Text, nearby: Storage, at_home: Storage }

pub fn Rescue.of(table: Path) -> Rescue {
  name = if table.name() is some(last) { last.bytes.utf8_lossy() } else { "table" }
  Rescue.with_new_label(name.trim_suffix(".csv").first_bytes(max_stem_bytes))
}

// The label is random, so that the copies of other runs are left alone.
fn Rescue.with_new_label(stem: Str) -> Rescue {
  Rescue {
    stem,
    label: "{stem}-{Random.below(1 << 32).hex(8)}",
    nearby: Storage.of_new_private_file(),
    at_home: Storage.of_new_private_file(),
  }
}

// Returns where the copy is, or none if it couldn't be written anywhere.
pub fn Rescue.keep(edit self, matrix: Matrix) -> Path? {
  claim if result is some(place) { Storage.save(path: place, matrix: matrix) returned _ }

  @keep_somewhere(matrix) catch e {
    if e.reason is not :changed { return none }

    // Someone has changed, moved or removed the copy, so its name is theirs now.
    self = Rescue.with_new_label(@stem)
    @keep_somewhere(matrix) catch _ { none }
  }
}

fn Rescue.keep_somewhere(edit self, matrix: Matrix) -> Path? {
  @keep_nearby(matrix) catch e {
    if e.reason is :changed { fail e }
    @keep_at_home(matrix)
  }
}

fn Rescue.keep_nearby(edit self, matrix: Matrix) -> Path? {
  path = @nearby_path()
  @nearby.save(path, matrix)
  path
}

fn Rescue.keep_at_home(edit self, matrix: Matrix) -> Path? {
  folder = try home_folder()
  path = @path_in(folder)
  io.make_private_folders(folder)
  @at_home.save(path, matrix)
  path
}

// A copy that can't be removed does no harm, so it's left.
pub fn Rescue.discard(edit self) {
  @nearby.remove(@nearby_path()) catch _ {}
  if home_folder() is some(folder) {
    @at_home.remove(@path_in(folder)) catch _ {}
  }
}

fn Rescue.nearby_path(self) -> Path { "unsaved-{@label}.csv" }

fn Rescue.path_in(self, folder: Path) -> Path { "{folder}/unsaved-{@label}.csv" }

fn home_folder() -> Path? {
  settings.path("HOME/.local/state/whowaits") catch _ { none }
}
