// Finds long repeats at any distance, where links lead only to the latest positions. The block is
// cut into chunks, and every position is looked up among the chunks before it.
import ./links
import ./repeats { Repeat, common_length }

const chunk_size = 64

// A chunk's hash is a polynomial in this, so that it can slide along a byte at a time.
const factor: u64 = 0x9e37_79b9_7f4a_7c15
const first_byte_weight: u64 = hash_of([1] + List.filled(chunk_size - 1, u8(0)))

fn hash_of(bytes: [u8]) -> u64 {
  var hash = u64(0)
  for byte in bytes { hash = (hash +% u64(byte)) *% factor }
  hash
}

// `tag` is some more of the chunk's hash. An `end` of 0 marks a free slot.
data Chunk { end: u32 = 0, tag: u32 = 0 }

// Returns repeats in order. `padded` is the block and then `links.margin` more bytes.
pub simd fn find(padded: [u8]) -> List<Repeat> {
  require links.margin <= padded.size <= links.max_size + links.margin

  size = padded.size - links.margin
  slot_bits = u32(size / chunk_size).bit_width() + 1

  // A slot keeps its first chunk, since that's where a copy of a whole article comes from.
  var slots = List.filled(1 << slot_bits, Chunk {}), found = List<Repeat>()
  var hash = hash_of(padded[..chunk_size]), covered = 0
  for at in 0..=size - chunk_size {
    edit slot = slots[Int(hash >> (64 - slot_bits))]
    tag = u32.wrap(hash >> 16)
    if at >= covered and slot.tag == tag and slot.end > 0 {
      source = Int(slot.end) - chunk_size
      length = common_length(padded, source, at, 0)
      if length >= chunk_size {
        found.push(Repeat { start: u32(at), length: u32(length), distance: u32(at - source) })
        covered = at + length
      }
    }

    if at % chunk_size == 0 and slot.end == 0 { slot = Chunk { end: u32(at + chunk_size), tag } }
    hash = (hash -% u64(padded[at]) *% first_byte_weight +% u64(padded[at + chunk_size])) *% factor
  }

  found
}
