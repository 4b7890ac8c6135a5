import /src/collections { Article }
import /src/damage { Damage }
import /src/samples { SmallLimit }
import ./model { Tokens }

// Each article's text is its path.
fn articles_at(paths: [Text]) -> List<Article> {
  paths.sorted().map(name => Article { name, contents: name.bytes })
}

fn archive_with(paths: [Text]) -> List<u8> { samples.archive_of(articles_at(paths), 1000) }

// Returns the text that a name opens, and how many articles it's the first of.
fn opened(file: [u8], name: Str) -> (Text, Size)? {
  reader = Reader.open(:memory(file))
  Choice { entry, among } = try choose(reader, name)
  var contents = List<u8>()
  reader.read(entry, piece => contents.extend(piece))
  (contents.utf8_lossy(), among)
}

test "the shortest path in bytes opens, and ties go in list's order" {
  invalid = system.decode_file_name([0xff, '/', 'x'])
  expect opened(archive_with(["aa/x", "b/x.y", "z/X"]), "x") == ("z/X", 3)
  expect opened(archive_with(["a/x", "Z/X", "b/x"]), "x") == ("Z/X", 3)
  expect opened(archive_with(["éé/x", "zzz/x"]), "x") == ("zzz/x", 2)
  expect opened(archive_with(["aa/x", invalid]), "x") == (invalid, 2)
}

test "an exact path opens its own article, even if a shorter or an earlier one fits" {
  paths: List<Text> = ["Mars.txt", "mars.txt", "a/mars.txt", "cafe", "café", "cafe\u{301}"]
  file = archive_with(paths)
  for path in paths { expect opened(file, path) == (path, 1) }
  expect opened(file, "MARS.txt") == ("Mars.txt", 3) and opened(file, "Café") == ("cafe", 3)
}

test "an empty name opens nothing, even in a forged archive, and nor does an empty archive" {
  expect opened(archive_with(["", "a"]), "") is none and opened(archive_with([]), "a") is none
}

// These fill three pages.
fn many_paths() -> List<Text> { List.filled_by(513, at => "{at.zero_pad(3)}/Index.html") }

test "articles that fit are found and counted on every page" {
  var paths = many_paths()
  at = each(0, 255, 256, 511, 512)
  expect opened(archive_with(paths), "{at.zero_pad(3)}/index") == (paths[at], 1)
  expect opened(archive_with(paths), "index") == (paths[0], 513)

  paths[at] = paths[at].trim_suffix("l")
  expect opened(archive_with(paths), "index") == (paths[at], 513)
}

test "a title needs every page to be sound, and an exact path only its own" {
  page = each(0..3)
  file = archive_with(many_paths())
  damaged = samples.flip_in_frame(file, Reader.open(:memory(file)).block_count + page)
  for name in ["index", "000/index", "nothing"] {
    expect opened(damaged, name) fails Damage(:bad_checksum)
  }

  elsewhere = many_paths()[(page + 1) % 3 * 256]
  expect opened(damaged, elsewhere) == (elsewhere, 1)
}

test "names that are out of order are damage, though their checksum is right" {
  var parts = samples.read_frames(archive_with(["a/x", "b/x", "c/x"]))
  parts[1] = parts[1].replace("b/x", each("c/x", "d/x"))
  expect opened(samples.write_frames(parts), "x") fails Damage(:bad_table)
}

type FewPaths = List<Tokens> where it.size <= 6

test "it opens what the model does, with any block size and grouping" (
  rows: FewPaths,
  limit: SmallLimit,
) {
  paths = Set.of(rows.map(tokens => model.text_of(tokens))).keys().sorted()
  articles = articles_at(paths)
  files = [
    archive_with(paths),
    samples.archive_of(articles, limit),
    samples.backward_archive_of(articles, limit),
  ]
  for short in paths.flat_map(path => model.shortenings(path)) {
    for name in [short, short.upper_ascii(), "a{short}"] {
      expect files.all(file => opened(file, name) == model.choose(name, paths))
    }
  }
}
