import /src/samples { borrowed }

fn index_for(sets: [List<u32>]) -> Index {
  var index = Index { starts: [0], holders: [] }
  for print in 0..8 {
    for id, set in sets {
      if set.has(u32(print)) { index.holders.push(u32(id)) }
    }

    index.starts.push(index.holders.size)
  }

  index
}

fn pairs_for(sets: [List<u32>]) -> List<Pair> { closest_pairs(index_for(sets), borrowed(sets)) }

fn partners_of(piece: Size, pairs: [Pair]) -> List<Int> {
  pairs.filter(pair => pair.piece == piece).map(pair => Int(pair.partner))
}

test "one rare fingerprint counts for more than two common ones" {
  pairs = pairs_for([[0, 1, 2], [2], [], [0, 1], [0, 1], [0, 1], [0, 1], [0, 1]])
  expect partners_of(0, pairs) == [1, 7, 6, 5, 4, 3] and partners_of(2, pairs) == []
}

test "the closest pairs come first" {
  pairs = pairs_for([[0], [1, 2], [0, 1, 2]])
  expect pairs.map(pair => (Int(pair.piece), Int(pair.partner))) == [(1, 2), (2, 1), (0, 2), (2, 0)]
}

test "among many pieces that are all alike, each has partners of its own" {
  pairs = pairs_for(List<List<u32>>.filled(500, [0]))
  for piece in 0..500 {
    found = partners_of(piece, pairs)
    expect found.size == max_partners
    expect found.all(partner => (partner - piece).abs() <= most_met)
  }
}

type FewPrints = u32 where it < 8

test "affinities match a comparison of every pair" (drawn: List<Set<FewPrints>>) {
  sets = drawn.first_items(max_partners).map(set => set.map(print => u32(print)).sorted())
  found = find(index_for(sets), borrowed(sets))
  for piece, own in sets {
    var expected = List<Partner>()
    for id, other in sets {
      shared = own.filter(print => other.has(print))
      if id == piece or shared.is_empty() { continue }
      affinity = shared.sum(print => weight_for(sets.count(set => set.has(print))))
      expected.push(Partner { id: u32(id), affinity: u32(affinity) })
    }

    real = found.chunk(piece, max_partners).filter(partner => partner.affinity > 0)
    expect real.sorted_by(partner => partner.id) == expected
  }
}

test "a greater affinity never has a lower grade" (one: u32, other: u32) {
  expect grade_of(min(one, other)) <= grade_of(max(one, other))
}
