// Finds which sets of fingerprints have the most in common, without comparing every pair. A set
// may be a piece's, or a whole group's.

const max_partners = 12

// A set meets only this many of a common fingerprint's holders on each side of itself, which keeps
// the work linear when every article has the same footer.
const reach = 12

// What a fingerprint adds to the affinity of its two holders, if it has only two.
const full_weight = 1024

// `affinity` adds up the fingerprints that two sets share, with more weight for the rarer ones.
data Partner { set: Size, affinity: Int }

// Pairs each set with its likeliest partners among those that `allows` accepts. The closest pairs
// come first, and each comes once, with its lower number first.
pub fn closest_pairs(sets: [[u32]], allows: pure fn(Size, Size) -> Bool) -> List<(Size, Size)> {
  var links = List<(Size, Partner)>()
  for set, found in find(sets, allows) {
    for partner in found { links.push((set, partner)) }
  }

  links.sort_by_int(((_, partner)) => -partner.affinity)

  var pairs = Set<(Size, Size)>()
  for (set, partner) in links { pairs.add((min(set, partner.set), max(set, partner.set))) }
  pairs.keys()
}

// Returns each set's likeliest partners, best first.
fn find(sets: [[u32]], allows: pure fn(Size, Size) -> Bool) -> List<List<Partner>> {
  index = Index.of(sets)
  var found = List<List<Partner>>.filled(sets.size, [])
  found.parallel_chunks(1 + sets.size / 64, (first, edit chunk) => {
    var affinities = List.filled(sets.size, 0)
    for at in 0..chunk.size {
      set = first + at
      var met = index.meet(set, sets[set], edit affinities)
      met.retain(partner => partner.set != set and allows(set, partner.set))
      met.sort_by_int(partner => -partner.affinity)
      chunk[at] = met.first_items(max_partners)
    }
  })

  found
}

// The sets that have fingerprint n are holders[starts[n]..starts[n + 1]], in rising order.
type Index { starts: List<Size>, holders: List<u32> }

fn Index.of(sets: [[u32]]) -> Index {
  var starts: List<Size> = [0]
  for prints in sets {
    if prints.last() is some(last) { starts.grow_to(Int(last) + 2, 0) }
    for print in prints { starts[print] += 1 }
  }

  // Each run is filled from its end, which leaves `starts` at its start.
  for print in 1..starts.size { starts[print] += starts[print - 1] }
  var holders = List.filled(starts[starts.size - 1], u32(0))
  for set, prints in reverse sets {
    for print in prints {
      starts[print] -= 1
      holders[starts[print]] = u32(set)
    }
  }

  Index { starts, holders }
}

// Returns the sets that share fingerprints with this one. `affinities` is scratch space, which is
// all zeros before and after.
fn Index.meet(self, set: Size, prints: [u32], edit affinities: [Int]) -> List<Partner> {
  var met = List<u32>()
  for at, print in prints {
    // Nearly every lookup misses the cache, so both of its steps are started early.
    if prints.get(at + 16) is some(later) { @starts.prefetch(later) }
    if prints.get(at + 8) is some(soon) { @holders.prefetch(@starts[soon]) }

    holders = @holders[@starts[print]..@starts[print + 1]]
    if holders.size == 1 { continue }
    weight = full_weight.ceil_div(holders.size - 1)
    own = if holders.size > reach { holders.partition_point(holder => holder < set) } else { 0 }
    for holder in holders[max(own - reach, 0)..min(own + reach + 1, holders.size)] {
      if affinities[holder] == 0 { met.push(holder) }
      affinities[holder] += weight
    }
  }

  met.map(other => Partner { set: other, affinity: replace(edit affinities[other], 0) })
}
