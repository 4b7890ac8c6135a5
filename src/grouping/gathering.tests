import /src/collections { Article }
import /src/pieces { Limit }
import /src/samples { articles_of, index_of, interleaved, passage }

fn gathered(articles: [Article], limit: Limit) -> List<List<u32>> {
  all = samples.cut_all(articles, limit)
  prints = samples.prints_of(all)
  pairs = partners.closest_pairs(index_of(all), prints.by_piece())
  groups = gather(all.map(piece => piece.bytes.size), pairs, limit, id => id)
  groups.map(group => group.sorted()).sorted()
}

test "each topic gets a block" {
  expect gathered(interleaved(3, 3), 1200) == [[0, 3, 6], [1, 4, 7], [2, 5, 8]]
}

test "partners stay apart if they're a byte too large together" {
  expect gathered(interleaved(1, 2), 799) == [[0], [1]]
}

test "articles with nothing in common still share blocks" {
  expect gathered(articles_of(["a", "bb", "ccc", "dd"]), 4) == [[0, 2], [1, 3]]
  expect gathered([], 4) == []
}

test "gathering never overfills a block" (drawn: List<(Bool, u8)>, extra_room: u8) {
  articles = articles_of(drawn.map(((topic, size)) => passage(Int(topic), size)))
  limit = 50 + Int(extra_room)
  all = samples.cut_all(articles, limit)
  for block in gathered(articles, limit) { expect 0 < block.sum(id => all[id].bytes.size) <= limit }
}
