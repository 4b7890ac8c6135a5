import ./samples { read_frames, write_frames }

test "frames read back" (frames: List<List<u8>>) {
  expect read_frames(write_frames(frames)) == frames
}

test "the format, worked by hand" {
  file = write_frames([[7, 8]])
  hash = xxh.xxh64([7, 8])
  edition = xxh.xxh64(hash.le_bytes())
  expect file[..8] == "TOGETHR3".bytes and file.size == 54
  expect file.le64(8) == 34 and file.le64(16) == 1 and file.le64(24) == edition
  expect file[32..34] == [7, 8] and file.le64(34) == 32 and file.le64(46) == 34
  expect file.le32(42) == u32.wrap(xxh.xxh64(hash.le_bytes(), edition))
}

test "any flipped bit, missing end or added byte is noticed" {
  file = write_frames([[1, 2, 3], [], [4]])
  for at in 0..file.size {
    expect read_frames(file[..at]) fails Damage(:not_an_archive | :cut_short)
    for bit in 0..8 {
      var damaged = copy file
      damaged[at] ^= u8(1) << bit
      expect read_frames(damaged) fails Damage(_)
    }
  }

  expect read_frames(file + [0]) fails Damage(:extra_bytes)
}

test "two frames that have changed places are noticed" {
  var file = write_frames([[1], [2]])
  file.swap(32, 33)
  expect read_frames(file) fails Damage(:bad_checksum)

  // Their checksums go with them.
  for at in 42..46 { file.swap(at, at + overhead) }
  expect read_frames(file) fails Damage(:bad_checksum)
}
