import /src/samples { borrowed }

const filler = "xxx"

fn piece_of(id: Size, size: Size) -> Piece { Piece { id, bytes: filler.bytes[..size] } }

test "a move if there's room, or else a swap, but nothing that was refused" {
  sets: List<List<u32>> = [[0, 1], [2], [0, 1], []]
  prints = borrowed(sets)
  first = [piece_of(0, 1), piece_of(1, 1)]
  second = [piece_of(2, 1), piece_of(3, 1)]
  expect best_change(first, second, prints, 3, []) == :move(0)
  expect best_change(first, second, prints, 3, [:move(0)]) == :move(2)
  expect best_change(first, second, prints, 2, []) == :swap(0, 3)
  expect best_change(first, second, prints, 2, [:swap(0, 3), :swap(1, 2)]) is none
}

// Makes the change and counts each block's fingerprints. Returns none if a block is overfilled.
fn plain_count(
  first: [Piece],
  second: [Piece],
  moved: [Size],
  prints: [Prints],
  limit: Size,
) -> Int? {
  var count = 0
  for (own, other) in [(first, second), (second, first)] {
    members =
      own.filter(piece => not moved.has(piece.id)) + other.filter(piece => moved.has(piece.id))
    if total_size(members) > limit { return none }
    count += Set.of(members.flat_map(piece => prints[piece.id])).size
  }

  count
}

// Each bit that's set in `mask` is a fingerprint.
data Drawn { is_first: Bool, size: Int where 1 <= it <= 3, mask: u8 }

test "no move or swap is better than the one that's chosen" (drawn: [Drawn; 6], has_slack: Bool) {
  sets = drawn.map(each => [u32(0), 1, 2, 3, 4, 5, 6, 7].filter(bit => (each.mask >> bit) & 1 == 1))
  prints = borrowed(sets)
  all = List.filled_by(drawn.size, id => piece_of(id, drawn[id].size))
  first = all.filter(piece => drawn[piece.id].is_first)
  second = all.filter(piece => not drawn[piece.id].is_first)
  limit = max(total_size(first), total_size(second)) + Int(has_slack)

  var options: List<List<Size>> = [[]]
  for piece in all { options.push([piece.id]) }
  for one in first {
    for other in second { options.push([one.id, other.id]) }
  }

  counts = options.filter_map(moved => plain_count(first, second, moved, prints, limit))

  chosen: List<Size> = match best_change(first, second, prints, limit, []) {
    none => []
    some(:move(id)) => [id]
    some(:swap(one, other)) => [one, other]
  }

  expect plain_count(first, second, chosen, prints, limit) == counts.min()
  expect chosen.is_empty() == (counts.min() == counts[0])
}
