// A layout says which pieces share each block.
import parallel
import ./blocks { Block, copies }
import ./changes { Change, is_improvement }
import ./pieces { Limit, Piece }

pub type Layout {
  pub readonly pieces: ProofOnly<List<Piece>>,
  pub readonly limit: Limit,
  pub readonly blocks: List<Block>,
}
  // No piece is left out or stored twice, and nothing else is stored.
  claim every piece: Piece {
    @blocks.sum(block => copies(block.members, piece)) == copies(@pieces, piece)
  }
  // No block unpacks to more than the limit.
  claim every block in @blocks { block.fits(@limit) }

// Packs each group of pieces into a block.
pub fn Layout.of(groups: [List<Piece>], limit: Limit) -> Layout {
  proved require every group in groups { group.sum(piece => piece.bytes.size) <= limit }
  claim result.blocks.map(block => block.members) == groups and result.limit == limit
  claim result.pieces == groups.flat_map(group => group)

  blocks = parallel.map(groups, group => Block.of(group))
  Layout { pieces: proof_only(groups.flat_map(group => group)), limit, blocks }
}

// Returns how many bytes the blocks add to the archive.
pub fn Layout.cost(self) -> Int {
  claim result == @exact_cost()

  @blocks.sum(block => block.cost())
}

// The same as cost, for proofs, where the sum can't overflow.
pub spec fn Layout.exact_cost(self) -> Int { @blocks.sum(block => block.cost()) }

// The blocks have as many pieces with each id as the layout began with.
pub proof fn Layout.has_its_pieces(self) {
  claim every id: Size {
    @blocks.sum(block => block.members.count(piece => piece.id == id))
      == @pieces.count(piece => piece.id == id)
  }

  groups = @blocks.map(block => block.members)
  stored = groups.flat_map(group => group)
  prove every piece: Piece { copies(stored, piece) == copies(@pieces, piece) } by {
    count_by_groups(groups, member => member == piece)
  }

  prove is_permutation(stored, @pieces)
  prove every id: Size {
    @blocks.sum(block => block.members.count(piece => piece.id == id))
      == @pieces.count(piece => piece.id == id)
  } by {
    count_by_groups(groups, piece => piece.id == id)
  }
}

pub proof fn count_by_groups(groups: [List<Piece>], is_counted: fn(Piece) -> Bool) {
  claim groups.flat_map(group => group).count(is_counted)
    == groups.sum(group => group.count(is_counted))

  if groups.size > 0 { count_by_groups(groups[..groups.size - 1], is_counted) }
}

// Returns how many blocks will be written.
pub fn Layout.block_count(self) -> Size { @blocks.count(block => not block.members.is_empty()) }

// A change to try between the blocks that have these two numbers.
pub data Proposal { first: Size, second: Size, change: Change } where first != second

fn Proposal.touches(self, block: Size) -> Bool { block == @first or block == @second }

// Tries the proposals on all cores, and returns which were kept. No two may touch the same block.
pub fn Layout.try_all(edit self, proposals: [Proposal]) -> List<Bool> {
  require every at, later in proposals {
    every earlier in proposals[..at] {
      not earlier.touches(later.first) and not earlier.touches(later.second)
    }
  }

  claim @pieces == old @pieces and @limit == old @limit

  // Each change that's kept saves at least a byte, and the others leave no trace.
  claim @exact_cost() <= old @exact_cost() - result.count(was_kept => was_kept)
  claim if not result.has(true) { @blocks == old @blocks }

  outcomes = parallel.map(proposals, proposal => {
    changes.attempt(@blocks[proposal.first], @blocks[proposal.second], proposal.change, @limit)
  })

  var kept = List<Bool>()
  for at, outcome in take outcomes {
    invariant @blocks.size == (old @blocks).size

    // The outcomes that are left still describe their blocks, which nothing has touched.
    invariant every later in proposals[at..] {
      @blocks[later.first] == (old @blocks)[later.first]
        and @blocks[later.second] == (old @blocks)[later.second]
    }

    kept.push(outcome is not none)
    if take outcome is some(after) { @keep(proposals[at], after) }
  }

  kept
}

// This is the only way in which a layout changes.
fn Layout.keep(edit self, proposal: Proposal, take after: (Block, Block)) {
  from after
  require proposal.first < @blocks.size, proposal.second < @blocks.size
  proved require is_improvement(@blocks[proposal.first], @blocks[proposal.second], after, @limit)
  claim @exact_cost() < old @exact_cost()

  @blocks[proposal.first] = after.0
  @blocks[proposal.second] = after.1
}
