// An archive is a file of frames: the blocks, then the lookup table's pages, then its directory.
// In the first version it was the directory, the pages and then the blocks.
import ./coder/coder
import ./damage { Damage }
import ./frames
import ./layouts { Layout }
import ./lookup { Directory, Entry, Place }
import ./pieces { Article }

// The layout has to be of these articles' pieces, and the articles in the order of their names.
pub fn write(articles: [Article], layout: Layout) -> List<u8> {
  places = places_of(layout)
  var entries = List<Entry>(), first = 0
  for article in articles {
    size = article.contents.size
    end = first + pieces.count(size, layout.limit)
    entries.push(Entry { name: article.name, size, places: places[first..end] })
    first = end
  }

  frames.write(block_frames(layout) + lookup.write(entries, layout.limit))
}

fn block_frames(layout: Layout) -> List<List<u8>> {
  // The cost that the search lowers is what the blocks really take up in the file.
  claim result.sum(frame => frame.size + frames.overhead) == layout.cost()

  layout.blocks.filter(block => not block.members.is_empty()).map(block => copy block.packed)
}

// Returns each piece's place, by its id.
fn places_of(layout: Layout) -> List<Place> {
  var places = List<Place?>.filled(layout.pieces.size, none), number = 0
  for block in layout.blocks {
    if block.members.is_empty() { continue }
    var offset = 0
    for piece in block.members {
      places[piece.id] = Place { block: number, offset }
      offset += piece.bytes.size
    }

    number += 1
  }

  places.map(place => place else panic("a layout has every piece"))
}

pub type Reader {
  file: frames.Reader,
  pub readonly directory: Directory,
  first_page: Size,
  first_block: Size,
  pub readonly block_count: Size,
  last_shared: UnpackedBlock? = none,
}

data UnpackedBlock { number: Size, bytes: List<u8> }

pub fn Reader.open(take source: frames.Source) -> Reader {
  file = frames.Reader.open(source)
  directory = Directory.read(file.frame(if file.version is :first { 0 } else { file.count - 1 }))
  table_frames = 1 + directory.first_names.size
  block_count = Size.of(file.count - table_frames) else fail Damage.bad_table
  (first_page, first_block) = if file.version is :first {
    (1, table_frames)
  } else {
    (block_count, 0)
  }

  Reader { file, directory, first_page, first_block, block_count }
}

pub fn Reader.find(self, name: Str) -> Entry? {
  for entry in take @page(try @directory.page_for(name)) {
    if entry.name == name { return entry }
  }

  none
}

fn Reader.page(self, number: Size) -> List<Entry> {
  entries = @directory.read_page(@file.version, @file.frame(@first_page + number))
  if entries.first()?.name != @directory.first_names[number] { fail Damage.bad_table }
  entries
}

// Returns every article's entry, in the order of their names.
pub fn Reader.entries(self) -> List<Entry> {
  var entries = List<Entry>()
  for number in 0..@directory.first_names.size { entries.append(@page(number)) }
  if not lookup.is_in_order(entries) { fail Damage.bad_table }
  entries
}

// Returns every article's entry, in an order in which reading them unpacks each block just once.
pub fn Reader.entries_by_block(self) -> List<Entry> {
  var entries = @entries()
  entries.sort_by(entry => if entry.places.last() is some(place) { place.block } else { -1 })
  entries
}

// Passes an article to `add` a piece at a time, so that a long one needn't fit in memory.
pub fn Reader.read<E>(edit self, entry: Entry, add: fn([u8]) fails E) {
  var left = entry.size
  for place in entry.places {
    size = min(left, @directory.limit)
    left -= size
    if @last_shared is some(block) and block.number == place.block {
      add(block.piece(place, size))
      continue
    }

    block = @unpack(place.block)
    add(block.piece(place, size))

    // No other article can need a block that one piece fills.
    if size < @directory.limit { @last_shared = block }
  }
}

fn Reader.unpack(self, number: Size) -> UnpackedBlock {
  claim if succeeds { result.bytes.size <= @directory.limit }

  if number >= @block_count { fail Damage.bad_table }
  packed = @file.frame(@first_block + number)
  UnpackedBlock { number, bytes: coder.unpack_from(@file.version, packed, @directory.limit) }
}

fn UnpackedBlock.piece(self, place: Place, size: Size) -> [u8] {
  @bytes.slice(place.offset, place.offset + size) else fail Damage.bad_table
}

// Returns whether reading the file gives exactly these articles, which are in the order of their
// names.
pub fn reads_back(file: [u8], articles: [Article]) -> Bool {
  {
    var reader = Reader.open(:memory(file))
    entries = reader.entries_by_block()
    for entry in entries {
      at = articles.partition_point(article => article.name < entry.name)
      var contents = List<u8>()
      reader.read(entry, piece => contents.extend(piece))
      if articles.get(at) != (Article { name: entry.name, contents }) { return false }
    }

    entries.size == articles.size
  } catch Damage(_) {
    false
  }
}
