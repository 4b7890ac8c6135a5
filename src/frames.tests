import ./samples { write_frames }

fn read_all(file: [u8]) -> List<List<u8>> {
  reader = Reader.open(:memory(file))
  List.filled_by(reader.count, number => reader.frame(number))
}

test "frames read back" (frames: List<List<u8>>) { expect read_all(write_frames(frames)) == frames }

test "the format, worked by hand" {
  file = write_frames([[7, 8]])
  expect file[..8] == "TOGETHR2".bytes and file.size == 46
  expect file.le64(8) == 30 and file.le64(16) == 1 and file[24..26] == [7, 8]
  expect file.le64(30) == 24 and file.le64(38) == 30
}

test "any flipped bit, missing end or added byte is noticed" {
  file = write_frames([[1, 2, 3], [], [4]])
  for at in 0..file.size {
    expect read_all(file[..at]) fails Damage(:not_an_archive | :cut_short)
    for bit in 0..8 {
      var damaged = copy file
      damaged[at] ^= u8(1) << bit
      expect read_all(damaged) fails Damage(_)
    }
  }

  expect read_all(file + [0]) fails Damage(:extra_bytes)
}

test "two frames that have changed places are noticed" {
  file = write_frames([[1], [2]])
  expect read_all(file[..24] + file[29..34] + file[24..29] + file[34..]) fails Damage(:bad_checksum)
}
