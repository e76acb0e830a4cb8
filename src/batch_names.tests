import file_details
import system { FakeDisk }
import ./whole_file

with Fs, Disk, FileInfo, FileControl = FakeDisk.new()

test "a path that isn't a file gets the reason that reading it would" {
  io.make_folders("open")
  io.make_folders("locked")
  file_details.chmod("locked", 0o100)
  io.save("mon.csv", "")
  (path, reason): (Path, Text) = each(
    ("open", "open: it's a folder"),
    ("locked", "locked: access is denied"),
    ("missing/", "missing/: no such file or folder"),
    ("mon.csv/", "mon.csv/: it isn't a folder"),
  )

  expect Refusal.of_io(why_not_a_file(path)).reason == reason
  expect whole_file.read_text(path) fails Refusal { reason: reason }
}
