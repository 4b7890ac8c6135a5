import ./samples { articles_of, ids, in_order, interleaved }

test "blocks are filled in order, right up to the limit" {
  articles = articles_of(["ab", "cd", "e", "", "fghijk", "l"])
  all = samples.cut_all(articles, 4)
  layout = in_order(all, 4)
  expect ids(layout) == [[0, 1], [2], [3], [4, 5]]
  expect layout.blocks[3].packed == concat([[0], "jkl"])
  expect layout.cost() == 12 + 4 * (1 + 12)
}

test "no pieces make no blocks" { expect in_order([], 4).block_count() == 0 }

test "a change is kept only if it fits and is smaller" {
  articles = interleaved(2, 4)
  all = samples.cut_all(articles, 1199)
  var layout = samples.layout_of(all, [0, 0, 1, 1, 2, 3, 2, 3], 1199)
  overfills = Proposal { first: 0, second: 1, change: :move(0) }
  unites = Proposal { first: 0, second: 1, change: :swap(1, 2) }
  separates = Proposal { first: 2, second: 3, change: :swap(4, 5) }
  expect layout.try_all([overfills]) == [false]
  expect layout.try_all([separates, unites]) == [false, true]
  expect ids(layout) == [[0, 2], [1, 3], [4, 6], [5, 7]]
}

test "a tie isn't kept, but emptying a block is" {
  articles = articles_of(["a", "b"])
  all = samples.cut_all(articles, 2)
  var layout = samples.layout_of(all, [0, 1], 2)
  expect layout.try_all([Proposal { first: 0, second: 1, change: :swap(0, 1) }]) == [false]
  expect layout.try_all([Proposal { first: 0, second: 1, change: :move(0) }]) == [true]
  expect ids(layout) == [[], [0, 1]] and layout.block_count() == 1
}

type Few = Int where 0 <= it < 6

test "the real file shrinks by what each kept change saves" (steps: List<(Few, Few, Few)>) {
  articles = interleaved(2, 3)
  all = samples.cut_all(articles, 1200)
  var layout = samples.layout_of(all, [0, 0, 1, 1, 2, 2], 1200)
  for (block, one, other) in steps {
    (file, cost) = (samples.write_archive(articles, layout), layout.cost())
    change: Change = if one == other { :move(one) } else { :swap(one, other) }
    kept = layout.try_all([Proposal { first: block % 3, second: (block + 1) % 3, change }])
    new_file = samples.write_archive(articles, layout)
    expect if kept[0] { new_file.size < file.size } else { new_file == file }
    expect file.size - new_file.size == cost - layout.cost()
  }

  expect samples.reads_back(samples.write_archive(articles, layout), articles)
}
