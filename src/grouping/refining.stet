// Improves a layout by moves and swaps. Fingerprints propose them, and the real coder decides.
import parallel
import /src/changes { Change }
import /src/layouts { Layout, Proposal }
import ./estimates
import ./fingerprints { Prints }
import ./partners

// How many waiting pairs are looked at to make a batch. It doesn't depend on the number of cores,
// so every machine writes the same archive.
const batch_window = 512

pub data Trials { tried: Size = 0, kept: Size = 0 }

// Two blocks to look for a change between, with the lower number first.
type Pair = (Size, Size)

// Stops when nothing more looks promising, or when it has tried `budget` changes.
pub fn refine(edit layout: Layout, prints: [Prints], budget: Size) -> Trials {
  claim layout.pieces == old layout.pieces and layout.limit == old layout.limit
  claim layout.exact_cost() <= old layout.exact_cost() - result.kept

  var trials = Trials {}, search = Search.new(layout, prints)
  while trials.tried < budget {
    proposals = search.propose(layout, prints, budget - trials.tried)
    if proposals.is_empty() { break }
    kept = layout.try_all(proposals)
    for at, proposal in proposals { search.learn(proposal, kept[at]) }
    trials.tried += proposals.size
    trials.kept += kept.count(was_kept => was_kept)
  }

  trials
}

type Search {
  pairs_by_block: List<List<Pair>>,
  waiting: PairQueue = PairQueue {},
  refused: Map<Pair, List<Change>> = Map(),
}

fn Search.new(layout: Layout, prints: [Prints]) -> Search {
  var search = Search { pairs_by_block: List<List<Pair>>.filled(layout.blocks.size, []) }
  for pair in partner_blocks(layout, prints) {
    search.pairs_by_block[pair.0].push(pair)
    search.pairs_by_block[pair.1].push(pair)
    search.waiting.add(pair)
  }

  search
}

// Returns up to `most` proposals that share no block, or an empty list if there are no more.
fn Search.propose(edit self, layout: Layout, prints: [Prints], most: Size) -> List<Proposal> {
  loop {
    batch = @waiting.take_batch(most)
    found = parallel.map(batch, pair => @best_for(pair, layout, prints))
    proposals = found.filter_map(proposal => proposal)
    if batch.is_empty() or not proposals.is_empty() { return proposals }
  }
}

fn partner_blocks(layout: Layout, prints: [Prints]) -> List<Pair> {
  sets = parallel.map(layout.blocks, block => {
    var all = block.members.flat_map(piece => prints[piece.id])
    all.sort_by_int(print => print)
    all.dedup()
    all
  })

  partners.closest_pairs(sets.map(set => set[..]), (_, _) => true)
}

fn Search.best_for(self, pair: Pair, layout: Layout, prints: [Prints]) -> Proposal? {
  (first, second) = pair
  change = try estimates.best_change(
    layout.blocks[first].members,
    layout.blocks[second].members,
    prints,
    layout.limit,
    @refused.get(pair) else [],
  )

  Proposal { first, second, change }
}

// A pair that had nothing to offer is looked at again only when one of its blocks has changed. A
// change that the coder refused isn't tried twice.
fn Search.learn(edit self, proposal: Proposal, was_kept: Bool) {
  if was_kept {
    for block in [proposal.first, proposal.second] {
      for pair in @pairs_by_block[block] { @waiting.add(pair) }
    }
  } else {
    pair = (proposal.first, proposal.second)
    @refused.get_or_insert(pair, []).push(proposal.change)
    @waiting.add(pair)
  }
}

// A queue that holds each pair at most once.
type PairQueue { order: Deque<Pair> = Deque(), held: Set<Pair> = Set() }

fn PairQueue.add(edit self, pair: Pair) {
  if @held.has(pair) { return }
  @held.add(pair)
  @order.push_back(pair)
}

// Removes up to `most` pairs that share no block. One that clashes goes to the back.
fn PairQueue.take_batch(edit self, most: Size) -> List<Pair> {
  var batch = List<Pair>(), busy = Set<Size>()
  for _ in 0..min(batch_window, @order.size) {
    if batch.size == most { break }
    pair = @order.pop_front() else panic("the loop is no longer than the queue")
    if busy.has(pair.0) or busy.has(pair.1) {
      @order.push_back(pair)
    } else {
      _ = @held.swap_remove(pair)
      busy.extend([pair.0, pair.1])
      batch.push(pair)
    }
  }

  batch
}
