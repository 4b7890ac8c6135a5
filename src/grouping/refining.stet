// Improves a layout by moves and swaps. Fingerprints propose them, and the real coder decides.
import parallel
import sorted/numbers
import /src/changes { Change }
import /src/layouts { Layout, Proposal }
import ./estimates
import ./fingerprints { Prints }

// How many waiting pairs are looked at for one round of changes. It doesn't depend on the number of
// cores, so every machine writes the same archive.
const queue_window = 512

// How many pairs of blocks are looked at, for each block.
const pairs_per_block = 2

pub data Trials { tried: Size = 0, kept: Size = 0 }

// Two blocks to look for a change between, with the lower number first.
type BlockPair = (Size, Size)

// Stops when nothing more looks promising, or when it has tried `budget` changes. A change
// is promising if it seems to store at least `least_gain` fewer different bytes.
pub fn refine(edit layout: Layout, prints: [Prints], budget: Size, least_gain: Size = 1) -> Trials {
  claim layout.pieces == old layout.pieces and layout.limit == old layout.limit
  claim layout.exact_cost() <= old layout.exact_cost() - result.kept

  var trials = Trials {}, proposer = Proposer.new(layout, prints, least_gain)
  while trials.tried < budget {
    proposals = proposer.propose(layout, prints, budget - trials.tried)
    if proposals.is_empty() { break }
    kept = layout.try_all(proposals)
    for at, proposal in proposals { proposer.learn(proposal, kept[at]) }
    trials.tried += proposals.size
    trials.kept += kept.count(was_kept => was_kept)
  }

  trials
}

// Chooses the changes to try next, from how the earlier ones turned out.
type Proposer {
  least_gain: Size,
  pairs_by_block: List<List<BlockPair>>,
  waiting: PairQueue = PairQueue {},
  refused: Map<BlockPair, List<Change>> = Map(),
}

fn Proposer.new(layout: Layout, prints: [Prints], least_gain: Size) -> Proposer {
  var proposer = Proposer {
    least_gain,
    pairs_by_block: List<List<BlockPair>>.filled(layout.blocks.size, []),
  }

  for pair in partner_blocks(layout, prints) {
    proposer.pairs_by_block[pair.0].push(pair)
    proposer.pairs_by_block[pair.1].push(pair)
    proposer.waiting.add(pair)
  }

  proposer
}

// Returns up to `most` proposals that share no block, or an empty list if there are no more.
fn Proposer.propose(edit self, layout: Layout, prints: [Prints], most: Size) -> List<Proposal> {
  loop {
    pairs = @waiting.take_disjoint(most)
    found = parallel.map(pairs, pair => @best_for(pair, layout, prints))
    proposals = found.filter_map(proposal => proposal)
    if pairs.is_empty() or not proposals.is_empty() { return proposals }
  }
}

// Returns the pairs of blocks that share the most fingerprints, best first.
fn partner_blocks(layout: Layout, prints: [Prints]) -> List<BlockPair> {
  // Each of these is a fingerprint and then a block that has it.
  var held = List<u64>()
  for number, block in layout.blocks {
    for piece in block.members {
      for print in prints[piece.id] { held.push((u64(print) << 32) | u32(number)) }
    }
  }

  numbers.sort_u64s(edit held)
  held.dedup()

  // A block meets only the next two that have a fingerprint, which keeps the work linear.
  var meetings = List.filled(2 * held.size, u64(0)), count = 0
  for step in 1..=2 {
    for at in step..held.size {
      meetings[count] = (held[at - step] <<% 32) | u32.wrap(held[at])
      count += Int(held[at - step] >> 32 == held[at] >> 32)
    }
  }

  numbers.sort_u64s(edit meetings[..count])
  var runs = meetings[..count].chunks_by(meeting => meeting)
  runs.sort_by_int(run => -run.size)
  best = runs.first_items(pairs_per_block * layout.blocks.size)
  best.map(run => (Size(run[0] >> 32), Size(u32.wrap(run[0]))))
}

fn Proposer.best_for(self, pair: BlockPair, layout: Layout, prints: [Prints]) -> Proposal? {
  (first, second) = pair
  change = try estimates.best_change(
    layout.blocks[first].members,
    layout.blocks[second].members,
    prints,
    layout.limit,
    @refused.get(pair) else [],
    @least_gain,
  )

  Proposal { first, second, change }
}

// A pair that had nothing to offer is looked at again only when one of its blocks has changed. A
// change that the coder refused isn't tried twice.
fn Proposer.learn(edit self, proposal: Proposal, was_kept: Bool) {
  if was_kept {
    for block in [proposal.first, proposal.second] {
      for pair in @pairs_by_block[block] { @waiting.add(pair) }
    }
  } else {
    pair = (proposal.first, proposal.second)
    @refused.get_or_insert(pair, []).push(proposal.change)
    @waiting.add(pair)
  }
}

// A queue that holds each pair at most once.
type PairQueue { order: Deque<BlockPair> = Deque(), held: Set<BlockPair> = Set() }

fn PairQueue.add(edit self, pair: BlockPair) {
  if @held.has(pair) { return }
  @held.add(pair)
  @order.push_back(pair)
}

// Removes up to `most` pairs that share no block. One that clashes goes to the back.
fn PairQueue.take_disjoint(edit self, most: Size) -> List<BlockPair> {
  var pairs = List<BlockPair>(), busy = Set<Size>()
  for _ in 0..min(queue_window, @order.size) {
    if pairs.size == most { break }
    pair = @order.pop_front() else panic("the loop is no longer than the queue")
    if busy.has(pair.0) or busy.has(pair.1) {
      @order.push_back(pair)
    } else {
      _ = @held.swap_remove(pair)
      busy.extend([pair.0, pair.1])
      pairs.push(pair)
    }
  }

  pairs
}
