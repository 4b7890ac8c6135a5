// The first version's finder of repeats, which the tests keep as a plain one to compare with.

// Positions are kept in 32 bits.
pub const max_size = 1 << 30
pub const min_length = 4

// How many earlier positions are compared, and a length that's good enough to stop at.
const most_compared = 16
const long_enough = 128

// The `length` bytes at `start` are the same as those `distance` bytes before. The two may overlap.
pub data Repeat { start: u32, length: u32, distance: u32 }

pub fn Repeat.end(self) -> Size { Int(@start) + Int(@length) }

// A possible repeat. `worth` is roughly how many bits it saves, and is 0 if there's none.
data Candidate { length: Size = 0, distance: Size = 0, worth: Int = 0 }

// Returns repeats in order. None of them starts before the last has ended.
pub fn find(block: [u8]) -> List<Repeat> {
  require block.size <= max_size

  links = link_alike_positions(block)
  var found = List<Repeat>(), at = 1, last_distance = 1
  while at < links.size {
    var best = best_at(block, links, at, last_distance)
    if best.worth == 0 {
      at += 1
      continue
    }

    // Waiting a byte pays if a clearly better repeat starts there.
    while best.length < long_enough and at + 1 < links.size {
      later = best_at(block, links, at + 1, last_distance)
      if later.worth <= best.worth + 3 { break }
      best = later
      at += 1
    }

    found.push(Repeat { start: u32(at), length: u32(best.length), distance: u32(best.distance) })
    last_distance = best.distance
    at += best.length
  }

  found
}

// Links each position to the last one before it whose four bytes have the same hash, or to -1.
fn link_alike_positions(block: [u8]) -> List<i32> {
  hash_bits = u64(block.size).bit_width().clamp(2, 18) - 1
  var latest = List.filled(1 << hash_bits, i32(-1))
  var links = List.filled(max(block.size - min_length + 1, 0), i32(0))
  for at in 0..links.size {
    hash = (block.load_le32(at) *% 0x9e37_79b1) >> (32 - hash_bits)
    links[at] = latest[hash]
    latest[hash] = i32(at)
  }

  links
}

inline fn best_at(block: [u8], links: [i32], at: Size, last_distance: Size) -> Candidate {
  var best = Candidate {}

  // Using the last distance again is nearly free, and is common where articles share a template.
  if block.load_le32(at - last_distance) == block.load_le32(at) {
    length = common_length(block, at - last_distance, at)
    best = Candidate { length, distance: last_distance, worth: worth(length, 1) }
  }

  var earlier = Int(links[at])
  for _ in 0..most_compared {
    if earlier < 0 or best.length >= long_enough or at + best.length == block.size { break }

    // A longer repeat has to match in the four bytes that end just past the best one.
    probe = max(best.length + 1 - min_length, 0)
    if block.load_le32(earlier + probe) == block.load_le32(at + probe) {
      length = common_length(block, earlier, at)
      candidate = Candidate { length, distance: at - earlier, worth: worth(length, at - earlier) }
      if candidate.worth > best.worth { best = candidate }
    }

    earlier = links[earlier]
  }

  best
}

fn worth(length: Size, distance: Size) -> Int { 5 * length - u64(distance).bit_width() - 5 }

// Counts the bytes that are the same from two positions on, eight at a time.
inline fn common_length(block: [u8], earlier: Size, at: Size) -> Size {
  var length = 0
  while at + length + 8 <= block.size {
    difference = block.load_le64(earlier + length) ^ block.load_le64(at + length)
    if difference != 0 { return length + difference.trailing_zeros() / 8 }
    length += 8
  }

  while at + length < block.size and block[earlier + length] == block[at + length] { length += 1 }
  length
}
