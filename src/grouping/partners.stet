// Finds which pieces have the most fingerprints in common, without comparing every pair.
import sorted/numbers
import ./fingerprints { Index, Prints }

const max_partners = 16

// A piece meets only this many of a common fingerprint's holders, which are those around itself.
// That keeps the work linear when every article has the same footer.
const most_met = 24

pub data Pair { piece: u32 = 0, partner: u32 = 0 }

// `affinity` adds up the fingerprints that two pieces share, with more weight for the rarer ones.
data Partner { id: u32 = 0, affinity: u32 = 0 }

// Returns what a fingerprint adds to the affinity of any two of its holders.
fn weight_for(holder_count: Size) -> u32 { weights[min(holder_count, weights.size - 1)] }

const weights: List<u32> =
  List.filled_by(1024, holders => u32((4096 / max(holders - 1, 1)).isqrt()))

// Pairs each piece with its likeliest partners. The closest pairs come first.
pub fn closest_pairs(take index: Index, prints: [Prints]) -> List<Pair> {
  found = find(index, prints)

  // This is a counting sort. The pairs of each grade start at next[grade].
  var next = List.filled(grade_of(u32.max_value()) + 1, 0), count = 0
  for partner in found { next[grade_of(partner.affinity)] += 1 }
  for grade in reverse 1..next.size { count += replace(edit next[grade], count) }
  var pairs = List.filled(count, Pair {})
  for at, partner in found {
    if partner.affinity == 0 { continue }
    edit place = next[grade_of(partner.affinity)]
    pairs[place] = Pair { piece: u32(at / max_partners), partner: partner.id }
    place += 1
  }

  pairs
}

// Affinities are ordered by their eight highest bits.
fn grade_of(affinity: u32) -> Size {
  dropped = (affinity | 128).bit_width() - 8
  128 * dropped + Int(affinity >> dropped)
}

// Returns max_partners for each piece, best first. Those that it lacks have an affinity of 0. This
// takes the index so that it's freed before the pairs are made.
fn find(take index: Index, prints: [Prints]) -> List<Partner> {
  var found = List.filled(prints.size * max_partners, Partner {})
  found.parallel_chunks((256 + prints.size / 64) * max_partners, (first, edit chunk) => {
    var affinities = List.filled(prints.size, u32(0)), met = List<u64>()
    for at in 0..chunk.size by max_partners {
      piece = u32((first + at) / max_partners)
      met.grow_to(min(most_met * prints[piece].size, prints.size) + 1, 0)
      count = meet(index, piece, prints[piece], edit affinities, edit met)
      numbers.sort_u64s(edit met[..count])
      for rank in 0..min(count, max_partners) {
        best = met[count - 1 - rank]
        chunk[at + rank] = Partner { id: u32.wrap(best), affinity: u32(best >> 32) }
      }
    }
  })

  found
}

// Puts the pieces that share fingerprints with this one in `met`, each below its affinity, and
// returns how many there are. `affinities` is scratch space, which is all zeros before and after.
fn meet(index: Index, piece: u32, prints: [u32], edit affinities: [u32], edit met: [u64]) -> Size {
  var count = 0
  for at, print in prints {
    // Nearly every lookup misses the cache, so both of its steps are started early.
    if prints.get(at + 8) is some(later) { index.starts.prefetch(later) }
    if prints.get(at + 4) is some(soon) { index.holders.prefetch(index.starts[soon]) }

    holders = index.holders_of(print)
    weight = weight_for(holders.size)
    for holder in holders_around(holders, piece) {
      met[count] = holder
      count += Int(affinities[holder] == 0)
      affinities[holder] += weight
    }
  }

  affinities[piece] = 0
  for edit other in met[..count] { other |= u64(replace(edit affinities[Int(other)], 0)) << 32 }
  count
}

inline fn holders_around(holders: [u32], piece: u32) -> [u32] {
  if holders.size <= most_met { return holders }
  own = holders.partition_point(holder => holder < piece)
  first = (own - most_met / 2).clamp(0, holders.size - most_met)
  holders[first..first + most_met]
}
