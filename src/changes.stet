// Decides whether a move or a swap between two blocks is worth keeping, by packing them both again.
import ./blocks { Block, copies }
import ./pieces { Piece, total_size }

// The ids of the pieces that go to the other block.
pub type Change = move(Size) | swap(Size, Size)

fn Change.moves(self, piece: Piece) -> Bool {
  match self {
    :move(id) => piece.id == id
    :swap(one, other) => piece.id == one or piece.id == other
  }
}

// Returns the two blocks after the change, if they still fit and are smaller together. It takes
// copies of them so that the result borrows only the articles, and can replace the originals.
pub fn attempt(
  take first: Block,
  take second: Block,
  change: Change,
  limit: Size,
) -> (Block, Block)? {
  claim if result is some(after) { is_improvement(old first, old second, after, limit) }

  first_members = members_after(first.members, second.members, change)
  second_members = members_after(second.members, first.members, change)
  if total_size(first_members) > limit or total_size(second_members) > limit { return none }

  after = (Block.of(first_members), Block.of(second_members))
  if after.0.cost() + after.1.cost() < first.cost() + second.cost() { after } else { none }
}

pub spec fn is_improvement(first: Block, second: Block, after: (Block, Block), limit: Int) -> Bool {
  (new_first, new_second) = after
  new_first.fits(limit)
    and new_second.fits(limit)
    and new_first.cost() + new_second.cost() < first.cost() + second.cost()
    and every piece: Piece {
      copies(new_first.members, piece) + copies(new_second.members, piece)
        == copies(first.members, piece) + copies(second.members, piece)
    }
}

// Members stay in their order, which tends to keep the most alike close together.
fn members_after(own: [Piece], other: [Piece], change: Change) -> List<Piece> {
  claim every piece: Piece {
    copies(result, piece) == copies(if change.moves(piece) { other } else { own }, piece)
  }

  staying = own.filter(piece => not change.moves(piece))
  arriving = other.filter(piece => change.moves(piece))
  staying + arriving
}
