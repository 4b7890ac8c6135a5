// Reads many articles' texts on one core, and keeps a block for the next article that's in it. The
// reader itself keeps nothing, so that all cores can share it.
import ./archive { Reader, Unpacked }
import ./damage { Damage }
import ./lookup { Entry }

// It keeps two blocks, so that a long article doesn't push out the one that it shares with others.
pub type Texts { reader: read Reader, last_shared: Kept = Kept {}, last_filled: Kept = Kept {} }

// A damaged block is kept too, so that each of its articles needn't find that out again.
data Kept { number: Size? = none, block: Unpacked = :sound([]) }

// Unlike damage outside the blocks, this leaves the other blocks' articles readable.
pub data InDamagedBlock { damage: Damage }

pub fn Texts.new(reader: read Reader) -> Texts { Texts { reader } }

// Passes on an article's bytes from `start` to `end`, which may lie beyond it, a piece at a time.
pub inline fn Texts.read<E>(edit self, entry: Entry, start: Int, end: Int, add: fn([u8]) fails E) {
  limit = @reader.directory.limit
  var offset = 0
  lookup.each_piece(entry.size, entry.places, limit, (place, size) => {
    (low, high) = (max(start, offset) - offset, min(end, offset + size) - offset)
    if low < high {
      edit kept = if size < limit { @last_shared } else { @last_filled }
      if kept.number != place.block {
        kept = Kept {}  // This frees the old block before the next is unpacked.
        kept = Kept { number: place.block, block: @reader.unpack_if_sound(place.block) }
      }

      match kept.block {
        :sound(block) => add(archive.piece_of(block, place, size)[low..high])
        :damaged(damage) => fail InDamagedBlock { damage }
      }
    }

    offset += size
  })
}

// The same, all at once.
pub fn Texts.bytes(edit self, entry: Entry, start: Int, end: Int) -> List<u8> {
  var bytes = List<u8>()
  @read(entry, start, end, piece => bytes.extend(piece))
  bytes
}

// Passes on a whole article, for a caller that stops at any damage, wherever it is.
pub fn Texts.read_whole<E>(edit self, entry: Entry, add: fn([u8]) fails E) {
  @read(entry, 0, entry.size, add) catch InDamagedBlock(block) { fail block.damage }
}
