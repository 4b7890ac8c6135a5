import crc
import cursor
import ./checking
import ./collections { Article }
import ./samples { SmallLimit, archive_of, articles_of, reads_back, write_archive }
import ./texts { Texts }

fn contents_of(file: [u8], name: Str) -> List<u8>? {
  reader = Reader.open(:memory(file))
  var contents = List<u8>()
  entry = try reader.find(name)
  reader.read(entry, piece => contents.extend(piece))
  contents
}

// Returns how many articles there are, or none if there's damage.
fn checked(file: [u8]) -> Size? {
  { some(checking.check(Reader.open(:memory(file)))) } catch Damage(_) { none }
}

fn plainly_checked(file: [u8]) -> Size? {
  {
    reader = Reader.open(:memory(file))
    entries = reader.entries_by_block()
    var texts = Texts.new(reader)
    for entry in entries {
      texts.read_whole(entry, _ => {})
    }

    some(entries.size)
  } catch Damage(_) {
    none
  }
}

test "every article can be looked up" (texts: List<Text>, limit: SmallLimit) {
  articles = articles_of(texts)
  file = archive_of(articles, limit)
  for article in articles { expect contents_of(file, article.name) == article.contents }
  expect contents_of(file, "") is none and contents_of(file, "0000x") is none
  expect reads_back(file, articles)
}

test "articles on both sides of a page's edge can be looked up" {
  articles = articles_of(List.filled_by(513, at => "article number {at}"))
  file = archive_of(articles, 1000)
  for at in [0, 255, 256, 511, 512] {
    expect contents_of(file, articles[at].name) == articles[at].contents
  }

  expect reads_back(file, articles) and checked(file) == 513
}

test "empty blocks aren't written" {
  articles = articles_of(["a", "b", "c"])
  all = samples.cut_all(articles, 2)
  file = write_archive(articles, samples.layout_of(all, [3, 1, 3], 2))
  expect file == write_archive(articles, samples.layout_of(all, [1, 0, 1], 2))
    and reads_back(file, articles)
}

test "reading back notices an article that's changed, renamed, missing or extra" {
  file = archive_of(articles_of(["a", "b"]), 10)
  expect not reads_back(file, articles_of(["a", "c"]))
  expect not reads_back(file, articles_of(["b", "a"]))
  expect not reads_back(file, articles_of(["a"]))
  expect not reads_back(file, articles_of(["a", "b", ""]))

  var renamed = articles_of(["a", "b"])
  renamed[1].name = "other"
  expect not reads_back(file, renamed)
  expect not reads_back(file[1..], articles_of(["a", "b"]))
}

// The checksums are right, so only the reader's own checks can refuse these.
fn forged(place: Place, block: Str) -> List<u8> {
  entry = Entry { name: "a", size: 3, places: [place] }
  other = Entry { name: "b", size: 1, places: [Place { block: 0, offset: 0 }] }
  samples.write_frames([coder.pack(block)] + samples.write_table([entry, other], 4))
}

test "a forged table or block is refused" {
  expect contents_of(forged(Place { block: 0, offset: 1 }, "wxyz"), "a") == "xyz".bytes
  expect contents_of(forged(Place { block: 0, offset: 2 }, "wxyz"), "a") fails Damage(:bad_table)
  expect contents_of(forged(Place { block: 1, offset: 0 }, "wxyz"), "a") fails Damage(:bad_table)
  expect contents_of(forged(Place { block: 0, offset: 0 }, "vwxyz"), "a") fails Damage(:over_limit)
}

fn sample_articles() -> List<Article> {
  articles_of(["a long one, ".repeat(12), "", "a short one", "one more, one more, one more"])
}

test "a flipped bit never shows wrong text" {
  articles = sample_articles()
  file = archive_of(articles, 100)
  for at in 0..file.size {
    var damaged = copy file
    damaged[at] ^= u8(1) << (at % 8)
    expect not reads_back(damaged, articles) and checked(damaged) is none
    for article in articles {
      shown = contents_of(damaged, article.name) catch Damage(_) { continue }
      expect shown == article.contents
    }
  }
}

test "damage behind a correct checksum can't crash the reader" (edits: List<(u8, u8, u8)>) {
  articles = sample_articles()
  var parts = samples.read_frames(archive_of(articles, 100))
  for (number, at, byte) in edits.first_items(3) {
    edit part = parts[Int(number) % parts.size]
    part[Int(at) % part.size] = byte
  }

  damaged = samples.write_frames(parts)
  _ = reads_back(damaged, articles)
  for article in articles {
    _ = contents_of(damaged, article.name) catch Damage(_) { none }
  }

  expect checked(damaged)
    == if every_block_unpacks(damaged) { plainly_checked(damaged) } else { none }
}

fn every_block_unpacks(file: [u8]) -> Bool {
  {
    reader = Reader.open(:memory(file))
    for block in 0..reader.block_count { _ = reader.unpack(block) }
    true
  } catch Damage(_) {
    false
  }
}

test "check and unpack notice a flipped bit in any block or page" {
  (articles, file) = samples.many_blocks(each(64 << 10, 1 << 20))
  expect checked(file) == articles.size
  for number in 0..samples.read_frames(file).size {
    damaged = samples.flip_in_frame(file, number)
    expect checked(damaged) is none and plainly_checked(damaged) is none
  }
}

test "check notices any block that's too short, though its checksum is right" {
  file = samples.many_blocks(each(64 << 10, 1 << 20)).1
  reader = Reader.open(:memory(file))
  for number in 0..reader.block_count {
    var parts = samples.read_frames(file)
    parts[number] = coder.pack(reader.unpack(number)[1..])
    expect checked(samples.write_frames(parts)) is none
  }
}

test "check notices damage in a block that no article is in" {
  var parts = samples.read_frames(archive_of(articles_of(["a"]), 10))
  parts.insert(1, coder.pack("spare"))
  file = samples.write_frames(parts)
  expect checked(file) == 1 and checked(samples.flip_in_frame(file, 1)) is none
}

test "check notices pages that are out of order" {
  (later, earlier) = (
    archive_of([Article { name: "b", contents: [] }], 4),
    archive_of([Article { name: each("a", "b"), contents: [] }], 4),
  )
  (one, other) = (frames.Reader.open(:memory(later)), frames.Reader.open(:memory(earlier)))
  file = samples.write_frames([one.frame(0), other.frame(0), one.frame(1) + other.frame(1)[2..]])
  expect Reader.open(:memory(file)).directory.page_count() == 2
  expect checked(file) is none and plainly_checked(file) is none
}

// Writes a table of empty articles, with any names in any order.
fn with_pages(pages: [[Str]]) -> List<u8> {
  var parts = List<List<u8>>(), directory: List<u8> = [4, 0]
  for names in pages {
    var listed = List<u8>(), page = List<u8>()
    for name in names {
      cursor.put_length_prefixed(edit listed, name)
      listed.push(0)
    }

    cursor.put_length_prefixed(edit page, coder.pack(listed))
    parts.push(page)
    cursor.put_length_prefixed(edit directory, names[0])
  }

  samples.write_frames(parts + [directory])
}

test "a table is sound just if each name comes after the last, wherever its pages end" {
  choices = ["", "a", "ab", "é"]
  (one, two, three) = (each(0..4), each(0..4), each(0..4))
  names = [choices[one], choices[two], choices[three]]
  expected: Size? = if one < two < three { 3 } else { none }
  for file in [
    with_pages([names[..]]),
    with_pages([names[..1], names[1..]]),
    with_pages([names[..2], names[2..]]),
  ] {
    expect checked(file) == expected and plainly_checked(file) == expected
  }
}

// How one edition of a collection may differ from the next.
type Revision = reworded | traded | lengthened | renamed | added | regrouped | other_limit

// Returns the archives of an edition and of the next. `at` is the article that a revision picks.
fn editions(articles: [Article], revision: Revision, at: Size) -> (List<u8>, List<u8>) {
  first = archive_of(articles, 16)
  var next = copy articles
  match revision {
    :reworded => for edit article in next {
      for edit byte in article.contents { byte ^= 1 }
    }
    :traded => {
      next[at].contents = articles[0].contents
      next[0].contents = articles[at].contents
    }
    :lengthened => next[at].contents.push('!')
    :renamed => next[at].name += "x"
    :added => next.push(Article { name: "new", contents: articles[at].contents })
    :regrouped => return (first, samples.backward_archive_of(articles, 16))
    :other_limit => return (first, archive_of(articles, 15))
  }

  (first, archive_of(next, 16))
}

// Returns `base` with a stretch from `other`. One that reaches other's end becomes the file's end.
fn spliced(base: [u8], other: [u8], start: Size, end: Size) -> List<u8> {
  rest = if end < min(base.size, other.size) { base[end..] } else { base[..0] }
  concat([base[..start], other[start..end], rest])
}

// Whether every answer that `file` gives, short of damage, is the one that `edition` gives.
fn answers_as(file: [u8], edition: [u8], names: [Text]) -> Bool {
  ((entries_of(file) == entries_of(edition)) catch Damage(_) { true }) and names.all(name => {
    (contents_of(file, name) == contents_of(edition, name)) catch Damage(_) { true }
  })
}

fn entries_of(file: [u8]) -> List<Entry> { Reader.open(:memory(file)).entries() }

fn expect_mix_is_damage(mix: [u8], one: [u8], other: [u8]) {
  is_whole = mix == one or mix == other
  expect (checked(mix) is not none) == is_whole and (plainly_checked(mix) is not none) == is_whole
  names = (entries_of(one) + entries_of(other)).map(entry => copy entry.name)
  expect answers_as(mix, one, names) or answers_as(mix, other, names)
}

fn expect_every_splice_is_damage(one: [u8], other: [u8]) {
  for start in 0..=min(one.size, other.size) {
    for end in start..=other.size {
      expect_mix_is_damage(spliced(one, other, start, end), one, other)
    }
  }
}

test "any stretch from another edition is damage" {
  articles = articles_of(["Mars is red.", "Moon is dry."])
  (earlier, later) = editions(articles, each(Revision.all), 1)
  expect_every_splice_is_damage(earlier, later)
  expect_every_splice_is_damage(later, earlier)
}

// Blocks of one size that hold such articles all have the same CRC-32, whatever it starts from.
test "editions are told apart even if their articles end with their own CRC-32" {
  sealed = [["Mars", "red."], ["Moon", "dry."]].map(texts => {
    var articles = articles_of(texts.map(text => copy text))
    for edit article in articles { article.contents.put_le32(crc.crc32(0, article.contents)) }
    archive_of(articles, 8)
  })

  expect_every_splice_is_damage(sealed[0], sealed[1])
}

// Each bit of `picks` says which edition a run of differing bytes comes from.
test "any number of stretches from another edition is damage" (
  texts: List<Text>,
  revision: Revision,
  at: u8,
  picks: u8,
) {
  articles = articles_of(texts + ["Venus is hot."])
  (one, other) = editions(articles, revision, Int(at) % articles.size)
  var mix = copy one, run = 0
  for position in 1..min(one.size, other.size) {
    if one[position] != other[position] and one[position - 1] == other[position - 1] { run += 1 }
    if ((picks >> (run % 8)) & 1) == 1 { mix[position] = other[position] }
  }

  expect_mix_is_damage(mix, one, other)
}
