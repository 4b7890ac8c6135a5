import ./coder/coder
import ./collections { Article, Collection }
import ./lookup { Entry, Place }
import ./pieces { Limit }
import ./samples { archive_of, articles_of }

fn is_archive_of(file: [u8], articles: [Article], limit: Limit = 4) -> Bool {
  checksums = samples.cut_all(articles, limit).map(piece => pieces.checksum(piece.bytes))
  reads_back(:memory(file), Collection.of(articles, limit).catalog, checksums)
}

// Writes an archive of two articles of two bytes, at any places in any blocks.
fn arranged(blocks: [Str], places: [(Size, Size)]) -> List<u8> {
  entries = List.filled_by(2, at => {
    (block, offset) = places[at]
    Entry { name: at.zero_pad(4), size: 2, places: [Place { block, offset }] }
  })

  samples.write_frames(blocks.map(block => coder.pack(block)) + samples.write_table(entries, 4))
}

test "a sound archive reads back" (texts: List<Text>) {
  articles = articles_of(texts)
  expect is_archive_of(archive_of(articles, 9), articles, 9)
}

test "an article that's changed, renamed, missing or extra is noticed" {
  file = archive_of(articles_of(["ab", "cdefg"]), 4)
  expect not is_archive_of(file, articles_of(["ab", "cdefh"]))
  expect not is_archive_of(file, articles_of(["ab", "cdef"]))
  expect not is_archive_of(file, articles_of(["ab"]))
  expect not is_archive_of(file, articles_of([]))
  expect not is_archive_of(file, articles_of(["ab", "cdefg", ""]))
  expect not is_archive_of(file, articles_of(["ab", "cdefg"]), limit: 5)

  var renamed = articles_of(["ab", "cdefg"])
  renamed[1].name = "other"
  expect not is_archive_of(file, renamed)
}

test "a slip in any byte of the file is noticed" {
  articles = articles_of(["ab", "", "cdefg"])
  file = archive_of(articles, 4)
  for at in 0..file.size {
    var damaged = copy file
    damaged[at] ^= u8(1) << (at % 8)
    expect not is_archive_of(damaged, articles)
  }
}

test "an entry that points to the wrong bytes is noticed" {
  articles = articles_of(["ab", "cd"])
  expect is_archive_of(arranged(["cdab"], [(0, 2), (0, 0)]), articles)
  expect not is_archive_of(arranged(["cdab"], [(0, 0), (0, 2)]), articles)
  expect not is_archive_of(arranged(["cd", "ab"], [(0, 0), (1, 0)]), articles)
  expect not is_archive_of(arranged(["ab"], [(0, 0), (1, 0)]), articles)
  expect not is_archive_of(arranged(["abc"], [(0, 0), (0, 2)]), articles)
}

test "bytes that are stored twice, or that two articles share, are noticed" {
  articles = articles_of(["ab", "ab"])
  expect is_archive_of(arranged(["ab", "ab"], [(0, 0), (1, 0)]), articles)
  expect not is_archive_of(arranged(["ab"], [(0, 0), (0, 0)]), articles)
  expect not is_archive_of(arranged(["abab", "ab"], [(0, 0), (1, 0)]), articles)
  expect not is_archive_of(arranged(["abab", each("ab", "")], [(0, 0), (0, 2)]), articles)
}

test "the last article of the last page is compared too" {
  var articles = articles_of(List.filled_by(513, at => "{at}"))
  file = archive_of(articles, 100)
  expect is_archive_of(file, articles, 100)
  articles[512].contents[0] = 'x'
  expect not is_archive_of(file, articles, 100)
}

test "a flipped bit in any block or page is noticed" {
  limit: Limit = each(64 << 10, 1 << 20)
  (articles, file) = samples.many_blocks(limit)
  expect is_archive_of(file, articles, limit)
  for number in 0..samples.read_frames(file).size {
    expect not is_archive_of(samples.flip_in_frame(file, number), articles, limit)
  }
}

test "a wrong text or name is noticed in any block and on any page" {
  limit: Limit = each(64 << 10, 1 << 20)
  (articles, file) = samples.many_blocks(limit)
  for at in 0..articles.size {
    var changed = copy articles, renamed = copy articles
    changed[at].contents[0] = 'x'
    renamed[at].name += "x"
    expect not is_archive_of(file, changed, limit) and not is_archive_of(file, renamed, limit)
  }
}
