// Improves a layout by moves and swaps. Fingerprints propose them, and the real coder decides.
import parallel
import /src/changes { Change }
import /src/layouts { Layout, Proposal }
import ./estimates
import ./fingerprints { Prints }
import ./partners

// How many waiting pairs are looked at to make a batch. It doesn't depend on the number of cores,
// so every machine writes the same archive.
const batch_window = 512

pub data Trials { tried: Size = 0, kept: Size = 0 }

// Two blocks to look for a change between, with the lower number first.
type Pair = (Size, Size)

// Stops when nothing more looks promising, or when it has tried `budget` changes.
pub fn refine(edit layout: Layout, prints: [Prints], budget: Size) -> Trials {
  claim layout.pieces == old layout.pieces and layout.limit == old layout.limit
  claim layout.exact_cost() <= old layout.exact_cost() - result.kept

  var trials = Trials {}, search = Search {}
  while trials.tried < budget {
    invariant layout.exact_cost() <= old layout.exact_cost() - trials.kept

    proposals = search.propose(layout, prints, budget - trials.tried)
    if proposals.is_empty() { break }
    kept = layout.try_all(proposals)
    for at, proposal in proposals { search.learn(proposal, kept[at]) }
    trials.tried += proposals.size
    trials.kept += kept.count(was_kept => was_kept)
  }

  trials
}

type Search { waiting: Deque<Pair> = Deque(), refused: Map<Pair, List<Change>> = Map() }

// Returns up to `most` proposals that share no block. If it has been through every pair of
// partners without finding any, it returns an empty list.
fn Search.propose(edit self, layout: Layout, prints: [Prints], most: Size) -> List<Proposal> {
  var has_refilled = false
  loop {
    if @waiting.is_empty() {
      if has_refilled { return [] }
      for pair in partner_blocks(layout, prints) { @waiting.push_back(pair) }
      has_refilled = true
    }

    batch = @take_batch(most)
    proposals =
      parallel.map(batch, pair => @best_for(pair, layout, prints)).filter_map(found => found)
    if not proposals.is_empty() { return proposals }
  }
}

fn partner_blocks(layout: Layout, prints: [Prints]) -> List<Pair> {
  sets = parallel.map(layout.blocks, block => {
    var all = block.members.flat_map(piece => prints[piece.id])
    all.sort_by_int(print => print)
    all.dedup()
    all
  })

  partners.closest_pairs(sets.map(set => set[..]), (_, _) => true)
}

// A pair that shares a block with the batch goes to the back of the queue.
fn Search.take_batch(edit self, most: Size) -> List<Pair> {
  var batch = List<Pair>(), busy = Set<Size>()
  for _ in 0..min(batch_window, @waiting.size) {
    if batch.size == most { break }
    (first, second) = @waiting.pop_front() else panic("the loop is no longer than the queue")
    if busy.has(first) or busy.has(second) {
      @waiting.push_back((first, second))
    } else {
      busy.extend([first, second])
      batch.push((first, second))
    }
  }

  batch
}

fn Search.best_for(self, pair: Pair, layout: Layout, prints: [Prints]) -> Proposal? {
  (first, second) = pair
  change = try estimates.best_change(
    layout.blocks[first].members,
    layout.blocks[second].members,
    prints,
    layout.limit,
    @refused.get(pair) else [],
  )

  Proposal { first, second, change }
}

// A pair that gained once may gain again, but a change that the coder refused isn't tried twice.
fn Search.learn(edit self, proposal: Proposal, was_kept: Bool) {
  pair = (proposal.first, proposal.second)
  if was_kept {
    @waiting.push_back(pair)
  } else {
    @refused.get_or_insert(pair, []).push(proposal.change)
  }
}
