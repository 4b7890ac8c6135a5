import /src/samples { articles_of, passage }

fn prints_of(texts: [Text]) -> List<List<u32>> {
  articles = articles_of(texts)
  prints = samples.prints_of(samples.cut_all(articles, 20_000))
  prints.by_piece().map(own => own.list())
}

test "a shared passage is found wherever it is" {
  shared = passage(1, 6400)
  prints =
    prints_of([shared + passage(2, 99), passage(3, 37) + shared + shared, passage(4, 800), "hi"])
  expect 70 <= prints[0].size <= 130 and prints[0] == prints[1]
  expect prints[0] == List.filled_by(prints[0].size, number => u32(number))
  expect prints[2] == [] and prints[3] == []
}

fn plain_prints(texts: [Text]) -> List<List<u32>> {
  hashes = texts.map(text => {
    var sampled = Set<u32>()
    for at in 0..=text.size - substring_size {
      if ticket_at(text, at) < sampling_rate(text.size) { sampled.add(hash_at(text, at)) }
    }

    sampled.keys().sorted()
  })

  runs = hashes.flatten().sorted()
  shared = runs.chunks_by(hash => hash).filter(run => run.size > 1).map(run => run[0])
  hashes.map(own => own.filter_map(hash => shared.find(hash)).map(number => u32(number)))
}

test "fingerprints match a plain version" (drawn: List<(Bool, u8, u8)>) {
  texts = drawn.map(((topic, size, own)) => passage(Int(topic), size) + passage(own, 1 + own / 4))
  expect prints_of(texts) == plain_prints(texts)
}

test "pieces on different sheets share fingerprints" {
  texts = List.filled_by(600, at => passage(at % 299, 50))
  expect prints_of(texts) == plain_prints(texts)
}
