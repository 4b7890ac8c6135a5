// A piece's fingerprints stand for a sample of its substrings. A substring's own bytes decide
// whether it's sampled, so pieces that share a passage share fingerprints, wherever it is in each.
import masks
import parallel
import sorted/numbers
import /src/pieces { Piece }

const substring_size = 24

// A short piece is sampled more densely than a long one, so that it has at least this many samples.
const samples_per_piece = 24

// Returns how many of every 256 substrings are sampled. A lower rate's are among a higher one's.
fn sampling_rate(piece_size: Size) -> u8 {
  u8((256 * samples_per_piece).ceil_div(max(piece_size, 1)).clamp(4, 32))
}

// Returns how many bytes each fingerprint of such a piece stands for.
pub fn bytes_per_print(piece_size: Size) -> Size { 256 / Int(sampling_rate(piece_size)) }

// The samples of up to 256 pieces whose ids are close together, in four bytes each.
pub type Sheet {
  first_id: Size,
  // Each is the low 24 bits of a hash, and then its piece's id less first_id.
  samples: List<u32>,
  // The samples whose hashes have n as their top byte are samples[starts[n]..starts[n + 1]].
  starts: [u32; 257],
}

// The pieces have to be in the order of their ids.
pub fn sheets_of(pieces: [Piece]) -> List<Sheet> {
  pieces.chunks_by(piece => (piece.id - pieces[0].id) / 256).map(close => Sheet.of(close))
}

fn Sheet.of(pieces: [Piece]) -> Sheet {
  first_id = pieces[0].id
  var found = List<u64>(), starts = [u32(0); 257]
  for piece in pieces { sample(piece.bytes, u8(piece.id - first_id), edit found) }
  numbers.sort_u64s(edit found)
  found.dedup()
  for top in 1..=256 {
    starts[top] = u32(found.partition_point(held => held >> 32 < top))
  }

  Sheet { first_id, samples: found.map(held => u32.wrap(held)), starts }
}

// Adds each sampled substring's hash, with `holder` in the byte below it.
simd fn sample(bytes: [u8], holder: u8, edit found: List<u64>) {
  rate = sampling_rate(bytes.size)
  var first = 0
  while first + 64 + substring_size <= bytes.size {
    window = bytes[first..first + 64 + substring_size]
    var chosen = masks.bitmask_x64(lane => ticket_at(window, lane) < rate)
    while chosen != 0 {
      found.push((u64(hash_at(window, masks.first_set_bit(chosen))) << 8) | holder)
      chosen = masks.clear_first_set_bit(chosen)
    }

    first += 64
  }

  for at in first..=bytes.size - substring_size {
    if ticket_at(bytes, at) < rate { found.push((u64(hash_at(bytes, at)) << 8) | holder) }
  }
}

// A substring is sampled if this is below the rate. It's a hash of one byte, so that a vector can
// work out many at once.
inline fn ticket_at(bytes: [u8], at: Size) -> u8 {
  var ticket = u8(0x5b)
  for step in 0..6 { ticket = (ticket +% ticket +% ticket) ^ bytes[at + 3 * step] }
  ticket
}

inline fn hash_at(bytes: [u8], at: Size) -> u32 {
  var hash = u64(0)
  for word in 0..substring_size / 8 {
    hash = (hash.rotate_left(31) ^ bytes.load_le64(at + 8 * word)) *% 0x9e37_79b9_7f4a_7c15
  }

  u32(hash >> 32)
}

// A set of fingerprints, in rising order. They're numbered from 0, so that they can index a list.
pub type Prints = [u32]

// Which pieces have each fingerprint, leaving out those that only one piece has.
pub data Index {
  // The pieces that have fingerprint n are holders[starts[n]..starts[n + 1]], in rising order.
  starts: List<Size>,
  holders: List<u32>,
}

pub fn Index.of(take sheets: List<Sheet>) -> Index {
  parts = parts_of(sheets)
  var index = Index { starts: [0], holders: [] }
  index.starts.reserve_exact(parts.sum(part => part.starts.size - 1))
  index.holders.reserve_exact(parts.sum(part => part.holders.size))
  for part in take parts {
    for end in part.starts[1..] { index.starts.push(index.holders.size + end) }
    index.holders.extend(part.holders)
  }

  index
}

// This takes the sheets so that they're freed before the parts are joined.
fn parts_of(take sheets: List<Sheet>) -> List<Index> {
  parallel.filled_by(256, top => part_for(sheets, top))
}

// Indexes the hashes that have this top byte. There are few enough to sort in the cache.
fn part_for(sheets: [Sheet], top: Size) -> Index {
  // Each of these is a hash and then its piece, so a sort brings a hash's holders together.
  var held = List<u64>()
  for sheet in sheets {
    for stored in sheet.samples[sheet.starts[top]..sheet.starts[top + 1]] {
      held.push((u64(stored >> 8) << 32) | u32(sheet.first_id + stored % 256))
    }
  }

  numbers.sort_u64s(edit held)

  // Storing every holder, and counting only those that share, avoids a branch that can't be
  // predicted.
  var holders = List.filled(held.size, u32(0)), starts = List<Size>.filled(held.size / 2 + 2, 0)
  var holder_count = 0, print_count = 0, joins_last = false
  held.push(u64.max_value())
  for at in 0..held.size - 1 {
    joins_next = held[at] >> 32 == held[at + 1] >> 32
    holders[holder_count] = u32.wrap(held[at])
    holder_count += Int(joins_last | joins_next)
    starts[print_count + 1] = holder_count
    print_count += Int(joins_last & (not joins_next))
    joins_last = joins_next
  }

  Index { starts: starts[..print_count + 1], holders: holders[..holder_count] }
}

pub inline fn Index.holders_of(self, print: Size) -> [u32] {
  @holders[@starts[print]..@starts[print + 1]]
}

// Which fingerprints each piece has. Those of piece n are all[starts[n]..starts[n + 1]].
pub type PrintTable { starts: List<Int>, all: List<u32> }

pub fn PrintTable.of(index: Index, piece_count: Size) -> PrintTable {
  var starts = List.filled(piece_count + 1, 0)
  for holder in index.holders { starts[Int(holder) + 1] += 1 }
  for id in 0..piece_count { starts[id + 1] += starts[id] }

  // Each quarter of the pieces is filled in by itself, from the whole index.
  edges = List.filled_by(5, quarter => piece_count * quarter / 4)
  var all = List.filled(index.holders.size, u32(0))
  parallel.parts(edit all, edges.map(id => starts[id]), (quarter, edit part) => {
    first = edges[quarter]
    next = starts[first..edges[quarter + 1]].map(start => start - starts[first])
    fill_part(index, first, next, edit part)
  })

  PrintTable { starts, all }
}

// `next` says where each piece's next fingerprint goes, for the pieces from `first` on.
fn fill_part(index: Index, first: Size, take next: List<Int>, edit part: [u32]) {
  for print in 0..index.starts.size - 1 {
    for holder in index.holders_of(print) {
      if edit next.get(Int(holder) - first) is some(at) {
        part[at] = u32(print)
        at += 1
      }
    }
  }
}

// Returns each piece's fingerprints, by its id.
pub fn PrintTable.by_piece(self) -> List<Prints> {
  List.filled_by(@starts.size - 1, id => @all[@starts[id]..@starts[id + 1]])
}
