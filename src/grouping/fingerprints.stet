// A piece's fingerprints stand for a sample of its substrings. A substring's own hash decides
// whether it's sampled, so pieces that share a passage share fingerprints, wherever it is in each.
import parallel
import /src/pieces { Piece }

const substring_size = 16

// One substring in 2^sampling_bits is sampled.
const sampling_bits = 3

// A set of fingerprints, in rising order. They're numbered from 0, so that they can index a list.
pub type Prints = List<u32>

// Returns each piece's fingerprints, leaving out those that no other piece has.
pub fn of_pieces(pieces: [Piece]) -> List<Prints> {
  // Each of these is a hash and then its piece, so a sort brings a hash's holders together.
  var held = List<u64>()
  for id, hashes in take parallel.map(pieces, piece => sampled_hashes(piece.bytes)) {
    for hash in hashes { held.push((u64(hash) << 32) | u32(id)) }
  }

  parallel.sort_by_int(edit held, pair => Int(pair >> 32))

  var prints = List<Prints>.filled(pieces.size, []), next = u32(0)
  for holders in held.chunks_by(pair => pair >> 32) {
    if holders.size == 1 { continue }
    for pair in holders { prints[u32.wrap(pair)].push(next) }
    next += 1
  }

  prints
}

fn sampled_hashes(bytes: [u8]) -> List<u32> {
  // Storing every hash, and counting only the sampled ones, avoids a branch that can't be
  // predicted.
  var hashes = List.filled(max(bytes.size - substring_size + 1, 0), u32(0)), count = 0
  for at in 0..hashes.size {
    head = bytes.load_le64(at) *% 0x9e37_79b9_7f4a_7c15
    hash =
      (head.rotate_left(31) ^ bytes.load_le64(at + substring_size - 8)) *% 0xc2b2_ae3d_27d4_eb4f
    hashes[count] = u32.wrap(hash >> (32 - sampling_bits))
    count += Int(hash >> (64 - sampling_bits) == 0)
  }

  hashes.truncate(count)
  hashes.sort_by_int(hash => hash)
  hashes.dedup()
  hashes[..]  // A copy has no spare room.
}

pub fn union(first: [u32], second: [u32]) -> Prints {
  var all = List.filled(first.size + second.size, u32(0)), i = 0, j = 0, count = 0
  while i < first.size and j < second.size {
    least = min(first[i], second[j])
    all[count] = least
    count += 1
    i += Int(first[i] == least)
    j += Int(second[j] == least)
  }

  all.truncate(count)
  all.extend(first[i..])
  all.extend(second[j..])
  all
}
