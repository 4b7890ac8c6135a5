import /src/samples { articles_of, passage }

fn prints_of(texts: [Text]) -> List<Prints> {
  articles = articles_of(texts)
  of_pieces(pieces.cut_all(articles, 10_000))
}

test "a shared passage is found wherever it is" {
  shared = passage(1, 800)
  prints =
    prints_of([shared + passage(2, 99), passage(3, 37) + shared + shared, passage(4, 800), "hi"])
  expect 70 <= prints[0].size <= 130 and prints[0] == prints[1]
  expect prints[0] == List.filled_by(prints[0].size, number => u32(number))
  expect prints[2] == [] and prints[3] == []
}

fn as_set(numbers: [u32]) -> Prints { Set.of(numbers).keys().sorted() }

test "union matches a plain version" (first: List<u32>, second: List<u32>) {
  expect union(as_set(first), as_set(second)) == as_set(first + second)
}
