// Finds which pieces have the most fingerprints in common, without comparing every pair.
import parallel
import sorted/numbers
import ./fingerprints { Index, Prints }

const max_partners = 16

// A piece meets only this many of a common fingerprint's holders on each side of itself, which
// keeps the work linear when every article has the same footer.
const reach = 8

// `affinity` adds up the fingerprints that two pieces share, with more weight for the rarer ones.
pub data Pair { piece: u32, partner: u32, affinity: u32 }

// Returns what a fingerprint adds to the affinity of any two of its holders.
fn weight_for(holder_count: Size) -> u32 { weights[min(holder_count, weights.size - 1)] }

const weights: List<u32> =
  List.filled_by(1024, holders => u32((4096 / max(holders - 1, 1)).isqrt()))

// Pairs each piece with its likeliest partners. The closest pairs come first.
pub fn closest_pairs(index: Index, prints: [Prints]) -> List<Pair> {
  var pairs = List.filled(prints.size * max_partners, Pair { piece: 0, partner: 0, affinity: 0 })
  pairs.parallel_chunks((256 + prints.size / 64) * max_partners, (first, edit chunk) => {
    var affinities = List.filled(prints.size, u32(0)), met = List.filled(prints.size + 1, u64(0))
    for at in 0..chunk.size by max_partners {
      piece = u32((first + at) / max_partners)
      count = meet(index, piece, prints[piece], edit affinities, edit met)
      numbers.sort_u64s(edit met[..count])
      for rank in 0..min(count, max_partners) {
        best = met[count - 1 - rank]
        chunk[at + rank] = Pair { piece, partner: u32.wrap(best), affinity: u32(best >> 32) }
      }
    }
  })

  pairs.retain(pair => pair.affinity > 0)
  parallel.sort_by_int(edit pairs, pair => -Int(pair.affinity))
  pairs
}

// Puts the pieces that share fingerprints with this one in `met`, each below its affinity, and
// returns how many there are. `affinities` is scratch space, which is all zeros before and after.
fn meet(index: Index, piece: u32, prints: [u32], edit affinities: [u32], edit met: [u64]) -> Size {
  var count = 0
  for at, print in prints {
    // Nearly every lookup misses the cache, so both of its steps are started early.
    if prints.get(at + 8) is some(later) { index.starts.prefetch(later) }
    if prints.get(at + 4) is some(soon) { index.holders.prefetch(index.starts[soon]) }

    holders = index.holders_of(print)
    weight = weight_for(holders.size)
    own = if holders.size > reach { holders.partition_point(holder => holder < piece) } else { 0 }
    for holder in holders[max(own - reach, 0)..min(own + reach + 1, holders.size)] {
      met[count] = holder
      count += Int(affinities[holder] == 0)
      affinities[holder] += weight
    }
  }

  affinities[piece] = 0
  for edit other in met[..count] { other |= u64(replace(edit affinities[Int(other)], 0)) << 32 }
  count
}
