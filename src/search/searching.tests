import system
import /src/coder/coder
import /src/collections { Article }
import /src/damage { Damage }
import /src/lookup { Place }
import /src/samples { SmallLimit, archive_of, articles_of }
import ./model { Few, Term, Token }

fn lines(file: [u8], typed: [Text]) -> List<Text> {
  search(Reader.open(:memory(file)), Terms.of(typed)).hits.map(hit => hit.line())
}

// Each row is a name and a text.
fn named_articles(rows: [(Str, Str)]) -> List<Article> {
  all = rows.map(((name, text)) => Article { name, contents: text.bytes })
  all.sorted_by(article => article.name[..])
}

test "each term may be in the name or the text, but no match runs out of either" {
  articles = named_articles([("a/red", "planet deep"), ("b", "sea"), ("c/red planet", "")])
  file = archive_of(articles, each(1, 100))
  expect lines(file, ["red", "planet"]) == ["0\tc/red planet\t", "1\ta/red\tplanet deep"]
  expect lines(file, ["red planet"]) == ["0\tc/red planet\t"]
  expect lines(file, ["deep sea"]) == [] and lines(file, ["deep a"]) == []
  expect lines(file, ["deep", "sea"]) == []
}

test "matching names come first, the shortest in bytes first, and ties are in list's order" {
  invalid = system.decode_file_name(['x', 0xff])
  articles = named_articles([
    ("B", "x"),
    ("a", "x"),
    ("c", "x x"),
    ("x-ab", "x x x"),
    ("x-é", ""),
    ("x-b", ""),
    (invalid, ""),
  ])
  expect lines(archive_of(articles, 4), ["x"]).map(line => copy line.cut_last('\t').0)
    == ["0\tx�", "0\tx-b", "3\tx-ab", "0\tx-é", "2\tc", "1\tB", "1\ta"]
}

test "a match may begin many blocks before it ends" {
  text = "one\ntwo a{"\u{301}".repeat(500)}{"—".repeat(500)}b{"c".repeat(500)}"
  file = archive_of(named_articles([("long", text)]), each(1, 7, 100, 10_000))
  expect lines(file, ["a b*"]) == ["1\tlong\ttwo a{"\u{301}".repeat(75)}"]
}

test "no article is lost between pages or portions" {
  articles = articles_of(List.filled_by(600, at => "{" ".repeat(at * 17)}x {at}"))
  file = archive_of(articles, each(4096, 1 << 20))
  reader = Reader.open(:memory(file))
  expect portions_of(reader.entries_by_block(), reader.directory.limit).size > 1
  expect lines(file, ["x"])
    == List.filled_by(600, at => "1\t{at.zero_pad(4)}\t{" ".repeat(min(at * 17, 30))}x {at}")
}

type ShortText = List<Token> where it.size <= 30
type FewArticles = List<(Few<Token>, ShortText)> where it.size <= 8

fn generated(rows: FewArticles) -> List<Article> {
  articles = List.filled_by(rows.size, at => {
    name = system.decode_file_name(concat([model.text_of(rows[at].0), "/{at}"]))
    Article { name, contents: model.text_of(rows[at].1) }
  })

  articles.sorted_by(article => article.name[..])
}

test "it prints what the model does, with any block size and grouping" (
  first: Term,
  others: Few<Term>,
  rows: FewArticles,
  limit: SmallLimit,
) {
  typed = ([first] + others).map(term => term.text())
  articles = generated(rows)
  expected = model.search(typed, articles)
  expect lines(archive_of(articles, limit), typed) == expected
  expect lines(archive_of(articles, 65_536), typed) == expected
  expect lines(samples.backward_archive_of(articles, limit), typed) == expected

  named = search_names(Reader.open(:memory(archive_of(articles, limit))), Terms.of(typed))
  expect named.hits.map(hit => hit.shown_name()) == model.search_names(typed, articles)
}

// Flips a bit in each of these blocks.
fn spoiled(file: [u8], blocks: [Size]) -> List<u8> {
  var all = copy file
  for block in blocks {
    for at, byte in samples.flip_in_frame(file, block) { all[at] ^= byte ^ file[at] }
  }

  all
}

// Expects the results for all the articles that have no piece in the `damaged` blocks.
fn expect_rest(file: [u8], damaged: [Size], typed: [Text], articles: [Article]) {
  reader = Reader.open(:memory(file))
  sound = articles.filter(article => {
    entry = reader.find(article.name) else panic("the table isn't damaged")
    not entry.places.any(place => damaged.has(place.block))
  })

  results = search(reader, Terms.of(typed))
  expect results.hits.map(hit => hit.line()) == model.search(typed, sound)
  expect results.left_out == articles.size - sound.size
}

test "damaged blocks leave out just their own articles, and each is counted once" (
  term: Term,
  rows: FewArticles,
  limit: SmallLimit,
  picks: Few<u8>,
) {
  articles = generated(rows)
  file = archive_of(articles, limit)
  block_count = Reader.open(:memory(file)).block_count
  damaged = List<Size>
    .filled_by(block_count, at => at)
    .filter(at => picks.any(pick => pick % block_count == at))
  expect_rest(spoiled(file, damaged), damaged, [term.text()], articles)
}

test "articles that are left out are counted in every portion" {
  articles = articles_of(List.filled(3, " ".repeat(archive.portion_size)) + ["x"])
  file = spoiled(archive_of(articles, archive.portion_size), [0, 2])
  results = search(Reader.open(:memory(file)), Terms.of(["0*"]))
  expect results.left_out == 2 and results.hits.map(hit => copy hit.name) == ["0001", "0003"]
}

test "a block that can't be unpacked is damaged, though its checksum is right" {
  articles = named_articles([("a", "x"), ("b", "x x"), ("c", "x x x")])
  var parts = samples.read_frames(archive_of(articles, 5))
  parts[0] = each(List<u8>(), [4, 0xff], coder.pack("over the limit"))
  expect_rest(samples.write_frames(parts), [0], ["x"], articles)
}

test "a place that can't be right is damage outside the blocks" {
  wrong = each(Place { block: 0, offset: 2 }, Place { block: 1, offset: 0 })
  entries = [
    Entry { name: "a", size: 1, places: [Place { block: 0, offset: 0 }] },
    Entry { name: "b", size: 3, places: [wrong] },
  ]
  file = samples.write_frames([coder.pack("x yz")] + samples.write_table(entries, 4))
  expect lines(file, ["x"]) fails Damage(:bad_table)
}
