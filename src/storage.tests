import system { FakeDisk }
import ./samples { matrix_of }

with Fs, Disk, FileInfo, FileControl = FakeDisk.new()

fn reopened() -> Matrix { open("table.csv", must_exist: true).1 }

test "wherever a save fails, the file has a whole table, and the next save works" {
  var storage = open("table.csv", must_exist: false).0
  storage.save("table.csv", matrix_of(2, "ab1"))
  Fs.failing_changes = [each(0..12)]
  storage.save("table.csv", matrix_of(2, "ab2")) catch _ {}
  Fs.failing_changes = []
  expect reopened() == matrix_of(2, "ab1") or reopened() == matrix_of(2, "ab2")

  storage.save("table.csv", matrix_of(2, "ab3"))
  expect reopened() == matrix_of(2, "ab3")
}

test "a power cut during a save leaves the old table or the new one" {
  var storage = open("table.csv", must_exist: false).0
  storage.save("table.csv", matrix_of(2, "ab1"))
  Disk.power_loss_after = each(0..12)
  var is_saved = true
  storage.save("table.csv", matrix_of(2, "ab2")) catch _ { is_saved = false }
  Disk.restart(each(0..5))
  expect reopened() == matrix_of(2, "ab2") or (not is_saved and reopened() == matrix_of(2, "ab1"))
}

test "someone else's change isn't overwritten, however often the save is tried" {
  var storage = open("table.csv", must_exist: false).0
  io.save("table.csv", "Task,x\nx,\n")
  for _ in 0..3 {
    expect storage.save("table.csv", matrix_of(2, "")) fails io.Error { reason: :changed, .. }
  }

  expect reopened().names == ["x"]
}

test "a file in another encoding is refused" {
  Fs.files["table.csv"] = [0xff, 0xfe]
  expect reopened() fails Unreadable { .. }
}

test "saving the same table again writes nothing, unless the last save failed" {
  var storage = open("table.csv", must_exist: false).0
  Fs.failing_changes = [each(0..12)]
  var is_saved = true
  storage.save("table.csv", matrix_of(2, "ab1")) catch _ { is_saved = false }

  // Even if the file has the table, a save that failed may not have made that durable.
  Fs.failing_changes = []
  Fs.free_bytes = 0
  if is_saved {
    storage.save("table.csv", matrix_of(2, "ab1"))
  } else {
    expect storage.save("table.csv", matrix_of(2, "ab1")) fails io.Error { reason: :full, .. }
  }
}
