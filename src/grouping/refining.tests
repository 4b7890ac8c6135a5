import /src/samples { ids, interleaved, prints_of }

test "swaps sort out blocks that are full of strangers" {
  articles = interleaved(3, 3)
  all = samples.cut_all(articles, 1200)
  found = prints_of(all)
  prints = found.by_piece()
  var layout = samples.in_order(all, 1200)
  expect refine(edit layout, prints, 100).kept >= 3
  expect ids(layout).sorted() == [[0, 3, 6], [1, 4, 7], [2, 5, 8]]
  expect refine(edit layout, prints, 100) == Trials {}
}

test "refining stops at its budget" {
  budget = each(0, 1, 2)
  articles = interleaved(4, 4)
  all = samples.cut_all(articles, 1600)
  var layout = samples.in_order(all, 1600)
  expect refine(edit layout, prints_of(all).by_piece(), budget).tried == budget
}

test "fingerprints that mislead can't spoil a good layout" {
  articles = interleaved(2, 2)
  all = samples.cut_all(articles, 800)
  var layout = samples.layout_of(all, [0, 1, 0, 1], 800)
  expect refine(edit layout, samples.borrowed([[0], [0], [1], [1]]), 100)
    == Trials { tried: 2, kept: 0 }
  expect ids(layout) == [[0, 2], [1, 3]]
}
