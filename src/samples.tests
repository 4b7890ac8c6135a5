// Articles, and plain versions of the steps that pack takes a batch at a time, for the other tests.
import random
import system { FakeDisk }
import ./archive { Reader }
import ./catalogs { Catalog, Listed }
import ./collections { Article, Collection }
import ./damage { Damage }
import ./frames
import ./grouping/fingerprints { Index, PrintTable, Prints }
import ./layouts { Layout }
import ./lookup { Entry, Table }
import ./pieces { Limit, Piece }
import ./texts { Texts }

// Most articles are cut into pieces under such a limit.
pub type SmallLimit = Int where 1 <= it <= 40

// Makes an article of each text, with names that are in the same order.
pub fn articles_of(texts: [Text]) -> List<Article> {
  List.filled_by(texts.size, at => Article { name: at.zero_pad(4), contents: texts[at].bytes })
}

// Returns the ids of the pieces in each block, in rising order.
pub fn ids(layout: Layout) -> List<List<Size>> {
  layout.blocks.map(block => block.members.map(piece => piece.id).sorted())
}

// Returns random letters, which have nothing in common with another seed's.
pub fn passage(seed: Int, size: Size) -> Text {
  var rng = random.new(seed)
  List.filled_by(size, _ => u8('a' + rng.below(26))).utf8_lossy()
}

// Makes articles of 400 bytes that take turns at the topics, so that no two neighbors are alike.
pub fn interleaved(topics: Size, each_topic: Size) -> List<Article> {
  articles_of(
    List.filled_by(topics * each_topic, at => passage(at % topics, 360) + passage(1000 + at, 40))
  )
}

// Makes 17 articles that each fill a block of the default size, which is one more than a portion.
pub fn letters() -> List<Article> {
  articles_of("abcdefghijklmnopq".char_list().map(letter => "{letter}".repeat(65_536)))
}

// Returns a disk that has the articles in the folder "in".
pub fn disk_with(articles: [Article]) -> FakeDisk {
  var disk = FakeDisk.new()
  for article in articles { disk.files["in/{article.name}"] = article.contents }
  disk
}

pub fn index_of(all: [Piece]) -> Index { Index.of(fingerprints.sheets_of(all)) }

pub fn prints_of(all: [Piece]) -> PrintTable { PrintTable.of(index_of(all), all.size) }

pub fn borrowed(sets: [List<u32>]) -> List<Prints> { sets.map(set => set[..]) }

pub fn cut_all(articles: [Article], limit: Limit) -> List<Piece> {
  var all = List<Piece>()
  for article in articles {
    for bytes in article.contents.chunks(limit) { all.push(Piece { id: all.size, bytes }) }
  }

  all
}

// Fills each block with pieces in their given order, until the next one doesn't fit.
pub fn in_order(all: [Piece], limit: Limit) -> Layout {
  var homes = List<Size>(), home = 0, room: Int = limit
  for piece in all {
    if piece.bytes.size > room {
      home += 1
      room = limit
    }

    homes.push(home)
    room -= piece.bytes.size
  }

  layout_of(all, homes, limit)
}

// Packs each piece into the block whose number `homes` has for it.
pub fn layout_of(all: [Piece], homes: [Size], limit: Limit) -> Layout {
  var groups = List<List<Piece>>.filled(if homes.max() is some(last) { last + 1 } else { 0 }, [])
  for at, piece in all { groups[homes[at]].push(piece) }
  Layout.of(groups, limit)
}

pub fn write_frames(parts: [List<u8>]) -> List<u8> {
  var writer = frames.Writer.new(:memory([]))
  for part in parts { writer.add(part) }
  writer.finish().into_bytes()
}

pub fn write_table(entries: [Entry], limit: Limit) -> List<List<u8>> {
  catalog = Catalog.of(entries.map(entry => Listed { name: entry.name, size: entry.size }), limit)
  Table.of(catalog).write(entries.flat_map(entry => entry.places[..]))
}

pub fn write_archive(articles: [Article], layout: Layout) -> List<u8> {
  var writer = archive.Writer.new(:memory([]), layout.blocks.sum(block => block.members.size))
  for block in archive.finished_blocks(layout) { writer.add(block) }
  collection = Collection.of(articles, layout.limit)
  writer.finish(Table.of(collection.catalog)).into_bytes()
}

// Returns an archive whose blocks are filled alphabetically.
pub fn archive_of(articles: [Article], limit: Limit) -> List<u8> {
  write_archive(articles, in_order(cut_all(articles, limit), limit))
}

// The same, but they're filled from the last piece to the first, which makes another grouping.
pub fn backward_archive_of(articles: [Article], limit: Limit) -> List<u8> {
  write_archive(articles, in_order(cut_all(articles, limit).reversed(), limit))
}

// Returns articles that fill three pages, and an archive that has them in 35 blocks. Those make
// three portions with a limit of 64K, and a portion each with 1M.
pub fn many_blocks(limit: Limit) -> (List<Article>, List<u8>) {
  articles = articles_of(List.filled_by(35 * 15, at => "{at}"))
  homes = List<Size>.filled_by(articles.size, at => at / 15)
  file = write_archive(articles, layout_of(cut_all(articles, limit), homes, limit))
  (articles, file)
}

pub fn read_frames(file: [u8]) -> List<List<u8>> {
  reader = frames.Reader.open(:memory(file))
  List.filled_by(reader.count, number => reader.frame(number))
}

// Flips a bit in the last byte of a frame, and leaves its checksum as it was.
pub fn flip_in_frame(take file: List<u8>, number: Size) -> List<u8> {
  frames_end = Int(file.load_le64(8))
  file[frames_end - read_frames(file)[number + 1..].sum(later => later.size) - 1] ^= 1
  file
}

// Returns whether reading the file gives exactly these articles, which are in the order of their
// names.
pub fn reads_back(file: [u8], articles: [Article]) -> Bool {
  {
    reader = Reader.open(:memory(file))
    entries = reader.entries_by_block()
    var texts = Texts.new(reader)
    for entry in entries {
      at = articles.partition_point(article => article.name < entry.name)
      var contents = List<u8>()
      texts.read_whole(entry, piece => contents.extend(piece))
      if articles.get(at) != (Article { name: entry.name, contents }) { return false }
    }

    entries.size == articles.size
  } catch Damage(_) {
    false
  }
}
