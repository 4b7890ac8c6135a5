import ./coder/coder
import ./samples { archive_of, articles_of }

fn read_all(file: [u8]) {
  reader = Reader.open(:memory(file))
  var texts = Texts.new(reader)
  for entry in reader.entries() {
    texts.read_whole(entry, _ => {})
  }
}

test "reading a whole article says how its block is damaged" {
  // Each article has a block, and the second may fill its own.
  file = archive_of(articles_of(["abc", each("def", "defg"), "hij"]), 4)
  expect read_all(file) succeeds
  expect read_all(samples.flip_in_frame(file, 1)) fails Damage(:bad_checksum)

  var parts = samples.read_frames(file)
  parts[1] = coder.pack("too long")
  expect read_all(samples.write_frames(parts)) fails Damage(:over_limit)
  parts[1] = []
  expect read_all(samples.write_frames(parts)) fails Damage(:bad_coding)
}
