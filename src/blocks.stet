// A block holds its real packed bytes, so the size that's compared is the size that's written.
import ./coder/coder
import ./frames
import ./pieces { Piece, total_size }

pub type Block { pub readonly members: List<Piece>, pub readonly packed: List<u8> }
  claim @packed == pack(@members)

pub fn Block.of(take members: List<Piece>) -> Block {
  claim result.members == old members

  packed = pack(members)
  Block { members, packed }
}

fn pack(members: [Piece]) -> List<u8> { coder.pack(unpacked(members)) }

fn unpacked(members: [Piece]) -> List<u8> {
  claim result.size == members.sum(piece => piece.bytes.size)

  var bytes = List<u8>()
  bytes.reserve(total_size(members))
  for piece in members { bytes.extend(piece.bytes) }
  bytes
}

// Returns how many bytes the block adds to the archive. One with nothing in it isn't written.
pub fn Block.cost(self) -> Int {
  if @members.is_empty() { 0 } else { @packed.size + frames.overhead }
}

pub spec fn Block.fits(self, limit: Int) -> Bool {
  @members.sum(piece => piece.bytes.size) <= limit
}

pub spec fn copies(members: [Piece], piece: Piece) -> Int {
  members.count(member => member == piece)
}
