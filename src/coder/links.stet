// Links each position of a block to the last one before it that seems to start with the same five
// bytes. A link is only a hint, and whoever follows it compares the bytes.
import masks

// Positions are kept in 32 bits, beside at least two bits of a hash.
pub const max_size = 1 << 30

// Positions are linked this many at a time.
pub const group_size = 64

// How many bytes past the block's end may be read.
pub const margin = 2 * group_size

// How many positions are hashed before any is looked up.
const run_size = 256

const slot_bits = 15
type Slot = u32 where it < 1 << slot_bits

pub type Links {
  // Each position's link, or 0 if it has none. It goes on for a group past the block's end.
  pub readonly earlier: List<u32>,
  // A bit for each position, lowest first, which is set if it has a link.
  pub readonly marks: List<u8>,
}

// `padded` is the block and then `margin` more bytes.
pub simd fn Links.of(padded: [u8]) -> Links {
  require margin <= padded.size <= max_size + margin

  size = (padded.size - margin).round_up(group_size)
  position_mask = position_mask_for(size)

  // An entry is a position, and above it the bits of its hash that come after its slot's.
  var latest = [u32(0); 1 << slot_bits]
  var earlier = List<u32>(), marks = List.filled((size + margin) / 8, u8(0))
  earlier.reserve(padded.size)
  var slots: [Slot; run_size] = [0; run_size]
  var entries = [u32(0); run_size], found = [u32(0); run_size]
  for start in 0..size by run_size {
    count = min(run_size, size - start)
    for first in 0..count by 16 {
      bytes = padded[start + first..start + first + group_size]
      for lane in 0..16 {
        hash = hash_at(bytes, lane)
        slots[first + lane] = hash >> (32 - slot_bits)
        entries[first + lane] =
          ((hash <<% slot_bits) & ~position_mask) | u32(start + first) | u32(lane)
      }
    }

    // Stores are what limits this loop, so eight results are stored as one vector.
    for first in 0..count by 8 {
      var row = [u32(0); 8]
      for lane in 0..8 {
        row[lane] = replace(edit latest[slots[first + lane]], entries[first + lane])
      }

      for lane in 0..8 { found[first + lane] = row[lane] }
    }

    for first in 0..count by 32 {
      for lane in 0..32 {
        link = found[first + lane] ^ (entries[first + lane] & ~position_mask)
        found[first + lane] = if link <= position_mask { link } else { 0 }
      }

      marks.store_le32((start + first) / 8, masks.bitmask_x32(lane => found[first + lane] != 0))
    }

    earlier.extend(found[..count])
  }

  earlier.grow_to(padded.size - group_size, 0)
  Links { earlier, marks }
}

fn position_mask_for(size: Size) -> u32 { (u32(1) << u32(max(size - 1, 0)).bit_width()) - 1 }

inline fn hash_at(bytes: [u8], at: Size) -> u32 {
  (bytes.load_le32(at) +% bytes.load_le32(at + 1).rotate_left(13)) *% 0x9e37_79b1
}
