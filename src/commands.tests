import io
import system { FakeDisk, FakeStdout, OpenFile }
import ./listing { Changed }
import ./samples

fn disk() -> FakeDisk {
  var made = FakeDisk.new()
  made.write_file("in/mars", "red")
  made.write_file("all", "the old archive")
  made
}

with Fs, Disk, FileInfo, FileControl = disk(), Stdout = FakeStdout.new()

test "pack doesn't start again if an article is missing or changing, and keeps the old archive" {
  reason: system.FsError = each(:missing, :changed)
  Fs.read.answer_next(:failed(reason))
  expect pack("in", each("all", "/dev/null"), 100, 4) fails Changed { path: "in/mars" }
  expect io.read_text("all") == "the old archive"
}

test "an article that can't be read isn't said to have changed" {
  Fs.read.answer_next(:failed(:denied))
  expect pack("in", "all", 100, 4) fails io.Error { path: "in/mars", reason: :denied, .. }
  expect io.read_text("all") == "the old archive"
}

test "an archive that doesn't read back isn't saved" {
  Disk.write_at.answer_next(:done)  // This write is lost.
  expect pack("in", "all", 100, 4) fails packing.Unfaithful(_)
  expect io.read_text("all") == "the old archive"
}

// A disk that flips a bit in whatever is written at one position of a file.
type BadByte { position: Int }

BadByte is Disk {
  fn write_at(self, file: OpenFile, at: Int, data: [u8]) -> Disk.write_at {
    var written = copy data
    if edit written.get(@position - at) is some(byte) { byte ^= 1 }
    Disk.write_at(file, at, written)
  }

  forward open, open_like, open_to_change, open_above, save_target, draft, draft_in_turn, draft_like
  forward create_to_replace, publish, copy_range, read_at, read_at_yielding, sync, sync_yielding
  forward resize, reserve, truncate_and_reopen, size, stat_file, lock, is_locked, sync_parent
  forward unlink, keep_open, free_space, close, real_path
}

BadByte is Fs {
  forward begin, read, write, list, list_with_stat, stat_path, prefetch, mkdir, mkdir_above
  forward rename, remove
}

test "an archive isn't saved if a block after the first portion doesn't read back" {
  for article in samples.letters() { Fs.write_file("letters/{article.name}", article.contents) }
  pack("letters", "sound", 65_536, 16)
  sound = io.read("sound")
  spoiled = samples.flip_in_frame(sound, 16)
  var position = 0
  while sound[position] == spoiled[position] { position += 1 }
  with Fs, Disk = BadByte { position } {
    expect pack("letters", "all", 65_536, 16) fails packing.Unfaithful(_)
  }

  expect io.read_text("all") == "the old archive"
}
