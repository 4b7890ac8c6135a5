fn borrowed(sets: [List<u32>]) -> List<[u32]> { sets.map(set => set[..]) }

fn sets_in(found: [Partner]) -> List<Size> { found.map(partner => partner.set) }

test "one rare fingerprint counts for more than two common ones" {
  sets: List<List<u32>> = [[0, 1, 2], [0, 1], [0, 1], [0, 1], [2], []]
  found = find(borrowed(sets), (_, _) => true)
  expect sets_in(found[0]) == [4, 1, 2, 3] and found[5] == []
  expect sets_in(find(borrowed(sets), (_, other) => other != 4)[0]) == [1, 2, 3]
}

test "each pair comes once, and the closest first" {
  sets: List<List<u32>> = [[0], [1, 2], [0, 1, 2]]
  expect closest_pairs(borrowed(sets), (_, _) => true) == [(1, 2), (0, 2)]
}

test "among many sets that are all alike, each has partners of its own" {
  sets = List<List<u32>>.filled(500, [0])
  for set, found in find(borrowed(sets), (_, _) => true) {
    expect found.size == max_partners and found.all(partner => (partner.set - set).abs() <= reach)
  }
}

type FewPrints = u32 where it < 8

test "affinities match a comparison of every pair" (drawn: List<Set<FewPrints>>) {
  sets = drawn.first_items(max_partners).map(set => set.map(print => u32(print)).sorted())
  for set, found in find(borrowed(sets), (_, _) => true) {
    var expected = List<Partner>()
    for other in 0..sets.size {
      shared = sets[set].filter(print => sets[other].has(print))
      if other == set or shared.is_empty() { continue }
      affinity = shared.sum(print => full_weight.ceil_div(sets.count(held => held.has(print)) - 1))
      expected.push(Partner { set: other, affinity })
    }

    expect found.sorted_by(partner => partner.set) == expected
  }
}
