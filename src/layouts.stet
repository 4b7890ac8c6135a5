// A layout says which pieces share each block.
import parallel
import ./blocks { Block, copies }
import ./pieces { Limit, Piece, total_size }

pub type Layout {
  pub readonly pieces: [Piece],
  pub readonly limit: Limit,
  pub readonly blocks: List<Block>,
}
  // No piece is left out or stored twice, and nothing else is stored.
  claim every piece: Piece {
    @blocks.sum(block => copies(block.members, piece)) == copies(@pieces, piece)
  }
  // No block unpacks to more than the limit.
  claim every block in @blocks { block.fits(@limit) }

// Packs each piece into the block whose number `homes` has for it.
pub fn Layout.of(pieces: [Piece], homes: [Size], limit: Limit) -> Layout {
  require homes.size == pieces.size
  claim result.pieces == pieces and result.limit == limit

  var groups = List<List<Piece>>.filled(if homes.max() is some(last) { last + 1 } else { 0 }, [])
  for at, member in pieces {
    invariant every piece: Piece {
      groups.sum(group => copies(group, piece)) == copies(pieces[..at], piece)
    }

    groups[homes[at]].push(member)
  }

  if groups.any(group => total_size(group) > limit) { panic("a block was overfilled") }
  Layout { pieces, limit, blocks: parallel.map(groups, group => Block.of(group)) }
}

// Fills each block with pieces in their given order, until the next one doesn't fit.
pub fn in_order(pieces: [Piece], limit: Limit) -> Layout {
  claim result.pieces == pieces and result.limit == limit

  var homes = List<Size>(), home = 0, room: Int = limit
  for piece in pieces {
    if piece.bytes.size > room {
      home += 1
      room = limit
    }

    homes.push(home)
    room -= piece.bytes.size
  }

  Layout.of(pieces, homes, limit)
}

// Returns how many bytes the blocks add to the archive.
pub fn Layout.cost(self) -> Int { @blocks.sum(block => block.cost()) }

// Returns how many blocks will be written.
pub fn Layout.block_count(self) -> Size { @blocks.count(block => not block.members.is_empty()) }
