// Reads articles' texts on one core, from a reader that all cores share.
import /src/archive { Reader }
import /src/lookup { Entry }

// It keeps two blocks, so that a long article doesn't push out the one that it shares with others.
pub type Texts { reader: read Reader, last_shared: Kept = Kept {}, last_filled: Kept = Kept {} }

// `bytes` is none if the block is damaged, so that each of its articles needn't find that out
// again.
data Kept { number: Size? = none, bytes: List<u8>? = none }

pub data InDamagedBlock {}

pub fn Texts.new(reader: read Reader) -> Texts { Texts { reader } }

// Passes on an article's bytes from `start` to `end`, which may lie beyond it, a piece at a time.
pub inline fn Texts.read(edit self, entry: Entry, start: Int, end: Int, add: fn([u8])) {
  limit = @reader.directory.limit
  var offset = 0
  lookup.each_piece(entry.size, entry.places, limit, (place, size) => {
    (low, high) = (max(start, offset) - offset, min(end, offset + size) - offset)
    if low < high {
      edit kept = if size < limit { @last_shared } else { @last_filled }
      if kept.number != place.block {
        kept = Kept { number: place.block, bytes: @reader.unpack_if_sound(place.block) }
      }

      block = kept.bytes else fail InDamagedBlock {}
      add(archive.piece_of(block, place, size)[low..high])
    }

    offset += size
  })
}

// The same, all at once.
pub fn Texts.bytes(edit self, entry: Entry, start: Int, end: Int) -> List<u8> {
  var bytes = List<u8>()
  @read(entry, start, end, piece => bytes.extend(piece))
  bytes
}
