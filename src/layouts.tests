import ./samples { articles_of, ids }

test "blocks are filled in order, right up to the limit" {
  articles = articles_of(["ab", "cd", "e", "", "fghijk", "l"])
  all = pieces.cut_all(articles, 4)
  layout = in_order(all, 4)
  expect ids(layout) == [[0, 1], [2], [3], [4, 5]]
  expect layout.blocks[3].packed == concat([[0], "jkl"])
  expect layout.cost() == 12 + 4 * (1 + 12)
}

test "no pieces make no blocks" { expect in_order([], 4).block_count() == 0 }
