fn pairs_for(sets: [Prints]) -> List<Pair> {
  var index = Index { starts: [0], holders: [] }
  for print in 0..8 {
    for id, set in sets {
      if set.has(u32(print)) { index.holders.push(u32(id)) }
    }

    index.starts.push(index.holders.size)
  }

  closest_pairs(index, sets)
}

fn partners_of(piece: Size, pairs: [Pair]) -> List<Int> {
  pairs.filter(pair => pair.piece == piece).map(pair => Int(pair.partner))
}

test "one rare fingerprint counts for more than two common ones" {
  pairs = pairs_for([[0, 1, 2], [2], [], [0, 1], [0, 1], [0, 1], [0, 1], [0, 1]])
  expect partners_of(0, pairs) == [1, 7, 6, 5, 4, 3] and partners_of(2, pairs) == []
}

test "the closest pairs come first" {
  pairs = pairs_for([[0], [1, 2], [0, 1, 2]])
  expect pairs.map(pair => (Int(pair.piece), Int(pair.partner))) == [(1, 2), (2, 1), (0, 2), (2, 0)]
}

test "among many pieces that are all alike, each has partners of its own" {
  pairs = pairs_for(List<Prints>.filled(500, [0]))
  for piece in 0..500 {
    found = partners_of(piece, pairs)
    expect found.size == min(min(piece, reach) + min(499 - piece, reach), max_partners)
    expect found.all(partner => (partner - piece).abs() <= reach)
  }
}

type FewPrints = u32 where it < 8

test "affinities match a comparison of every pair" (drawn: List<Set<FewPrints>>) {
  sets = drawn.first_items(max_partners).map(set => set.map(print => u32(print)).sorted())
  var expected = List<Pair>()
  for piece, own in sets {
    for partner, other in sets {
      affinity = own.filter(print => other.has(print)).sum(print => {
        apart = sets[min(piece, partner)..max(piece, partner)].count(set => set.has(print))
        u32(1 <= apart <= reach) * weight_for(sets.count(set => set.has(print)))
      })

      if affinity > 0 {
        expected.push(Pair { piece: u32(piece), partner: u32(partner), affinity: u32(affinity) })
      }
    }
  }

  expect pairs_for(sets).sorted_by(pair => (pair.piece, pair.partner)) == expected
}
