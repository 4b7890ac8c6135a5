import io
import system { FakeDisk, FakeStdout }

fn disk() -> FakeDisk {
  var made = FakeDisk.new()
  made.write_file("in/mars", "red")
  made.write_file("all", "the old archive")
  made
}

with Fs, Disk, FileInfo, FileControl = disk(), Stdout = FakeStdout.new()

fn packed_names() -> List<Text> { open("all").entries().map(entry => copy entry.name) }

test "pack succeeds if a file goes missing during its second start too" {
  for _ in 0..2 { Fs.read.answer_next(:failed(:missing)) }
  pack("in", "all", 100, 4)
  expect packed_names() == ["mars"]
}

test "pack succeeds once the articles stop changing" {
  reason: system.FsError = each(:missing, :changed)
  for _ in 0..each(0..=max_restarts) { Fs.read.answer_next(:failed(reason)) }
  pack("in", "all", 100, 4)
  expect packed_names() == ["mars"]
}

test "pack gives up if they never stop, or can't be read, and keeps the old archive" {
  reason: system.FsError = each(:missing, :changed, :denied)
  readings = if reason is :denied { 1 } else { max_restarts + 2 }
  for _ in 0..readings { Fs.read.answer_next(:failed(reason)) }
  expect pack("in", "all", 100, 4) fails io.Error { path: "in/mars", .. }
  expect io.read_text("all") == "the old archive"
}

test "an archive that doesn't read back isn't saved after a second start either" {
  Fs.read.answer_next(:failed(:missing))
  Disk.write_at.answer_next(:done)  // This write is lost.
  expect pack("in", "all", 100, 4) fails packing.Unfaithful(_)
  expect io.read_text("all") == "the old archive"
}
