import system
import /src/collections { Article }
import /src/pieces { Limit }
import /src/samples
import ./model { Few, Term, Token }

fn archive_of(articles: [Article], limit: Limit) -> List<u8> {
  samples.write_archive(articles, samples.in_order(samples.cut_all(articles, limit), limit))
}

fn lines(file: [u8], typed: [Text]) -> List<Text> {
  search(Reader.open(:memory(file)), Terms.of(typed)).map(hit => hit.line())
}

fn articles_of(rows: [(Str, Str)]) -> List<Article> {
  all = rows.map(((name, text)) => Article { name, contents: text.bytes })
  all.sorted_by(article => article.name[..])
}

test "each term may be in the name or the text, but no match runs out of either" {
  articles = articles_of([("a/red", "planet deep"), ("b", "sea"), ("c/red planet", "")])
  file = archive_of(articles, each(1, 100))
  expect lines(file, ["red", "planet"]) == ["0\tc/red planet\t", "1\ta/red\tplanet deep"]
  expect lines(file, ["red planet"]) == ["0\tc/red planet\t"]
  expect lines(file, ["deep sea"]) == [] and lines(file, ["deep a"]) == []
  expect lines(file, ["deep", "sea"]) == []
}

test "matching names come first, the shortest in bytes first, and ties are in list's order" {
  invalid = system.decode_file_name(['x', 0xff])
  articles = articles_of([
    ("B", "x"),
    ("a", "x"),
    ("c", "x x"),
    ("x-ab", "x x x"),
    ("x-é", ""),
    ("x-b", ""),
    (invalid, ""),
  ])
  expect lines(archive_of(articles, 4), ["x"]).map(line => copy line.cut_last('\t').0)
    == ["0\tx�", "0\tx-b", "3\tx-ab", "0\tx-é", "2\tc", "1\tB", "1\ta"]
}

test "a match may begin many blocks before it ends" {
  text = "one\ntwo a{"\u{301}".repeat(500)}{"—".repeat(500)}b{"c".repeat(500)}"
  file = archive_of(articles_of([("long", text)]), each(1, 7, 100, 10_000))
  expect lines(file, ["a b*"]) == ["1\tlong\ttwo a{"\u{301}".repeat(75)}"]
}

test "no article is lost between pages or batches" {
  articles = samples.articles_of(List.filled_by(600, at => "{" ".repeat(at * 17)}x {at}"))
  file = archive_of(articles, each(4096, 1 << 20))
  reader = Reader.open(:memory(file))
  expect batches_of(reader.entries_by_block(), reader.directory.limit).size > 1
  expect lines(file, ["x"])
    == List.filled_by(600, at => "1\t{at.zero_pad(4)}\t{" ".repeat(min(at * 17, 30))}x {at}")
}

type SmallLimit = Int where 1 <= it <= 40
type ShortText = List<Token> where it.size <= 30
type FewArticles = List<(Few<Token>, ShortText)> where it.size <= 8

fn generated(rows: FewArticles) -> List<Article> {
  articles = List.filled_by(rows.size, at => {
    name = system.decode_file_name(concat([model.text_of(rows[at].0), "/{at}"]))
    Article { name, contents: model.text_of(rows[at].1) }
  })

  articles.sorted_by(article => article.name[..])
}

test "it prints what the model does, with any block size and grouping" (
  first: Term,
  others: Few<Term>,
  rows: FewArticles,
  limit: SmallLimit,
) {
  typed = ([first] + others).map(term => term.text())
  articles = generated(rows)
  expected = model.search(typed, articles)
  backward = samples.in_order(samples.cut_all(articles, limit).reversed(), limit)
  expect lines(archive_of(articles, limit), typed) == expected
  expect lines(archive_of(articles, 65_536), typed) == expected
  expect lines(samples.write_archive(articles, backward), typed) == expected

  named = search_names(Reader.open(:memory(archive_of(articles, limit))), Terms.of(typed))
  expect named.map(hit => hit.shown_name()) == model.search_names(typed, articles)
}
