// Packs one block by itself, and unpacks it. format.stet describes the packed bytes.
import cursor
import /src/damage { Damage }
import /src/frames { Version }
import ./decoding
import ./encoding { Encoding }
import ./repeats { Reach }
import ./v1/coder as first_coder

pub const max_size = repeats.max_size

// A block this small isn't worth coding, since a header and the streams take as much.
const too_small = 12

pub fn pack(block: [u8], reach: Reach = :far) -> List<u8> {
  require block.size <= max_size
  claim 1 <= result.size <= block.size + 1
  claim result.size == packed_size(block, reach)
  tested claim unpack(result, block.size) == block

  encoding_for(block, reach)?.write() else concat([[0], block])
}

// Returns the size of what pack would, in less time.
pub fn packed_size(block: [u8], reach: Reach = :far) -> Size {
  require block.size <= max_size

  encoding_for(block, reach)?.size() else (block.size + 1)
}

// Returns none if the block wouldn't shrink.
fn encoding_for(block: [u8], reach: Reach) -> Encoding? {
  if block.size <= too_small { return none }
  chosen = Encoding.of(block, reach)
  if chosen.size() <= block.size { chosen } else { none }
}

// Unpacks a block, or at least its first `wanted` bytes. One that says it's larger than the limit
// is refused before anything is done.
pub fn unpack(packed: [u8], limit: Size, wanted: Size = max_size) -> List<u8> fails Damage {
  claim never panics
  claim if succeeds { result.size <= limit }

  var input = cursor.new(packed)
  size = input.varint_size() catch _ { fail Damage.bad_coding }
  if size == 0 {
    if input.rest.size > limit { fail Damage.over_limit }
    return input.rest
  }

  if size > min(limit, max_size) { fail Damage.over_limit }
  decoding.Coded.read(input.rest, size).decode(min(wanted, size))
}

// The same, for a block from an archive of any version.
pub fn unpack_from(version: Version, packed: [u8], limit: Size, wanted: Size = max_size) -> List<u8>
    fails Damage {
  claim if succeeds { result.size <= limit }

  match version {
    :first => first_coder.unpack(packed, limit)
    :second | :third => unpack(packed, limit, wanted)
  }
}

// If a whole block can be unpacked, then so can any start of it, and that has the same bytes.
// Only tests call this. It makes the two calls so that its claim can compare them.
pub fn start_is_the_same(packed: [u8], limit: Size, wanted: Size) -> Bool {
  claim result

  whole = unpack(packed, limit) catch Damage(_) { return true }
  start = unpack(packed, limit, wanted) catch Damage(_) { return false }
  whole.starts_with(start) and start.size >= min(wanted, whole.size)
}
