// An archive is a file of frames: the blocks, then the lookup table's pages, then its directory.
// In the first version it was the directory, the pages and then the blocks.
import ./blocks { Block }
import ./coder/coder
import ./damage { Damage }
import ./frames { Sink }
import ./layouts { Layout }
import ./lookup { Directory, Entry, Place, Table }
import ./pieces

// A block that's ready to be written, with the id and the offset of each piece in it.
pub type Finished { packed: List<u8>, offsets: List<(Size, Size)> }

pub fn finished_blocks(layout: Layout) -> List<Finished> {
  // The cost that the search lowers is what the blocks really take up in the file.
  claim result.sum(block => block.packed.size + frames.overhead) == layout.cost()

  layout.blocks.filter(block => not block.members.is_empty()).map(block => Finished.of(block))
}

// Nothing else makes one, so a block is written only once its pieces have been read back from it.
fn Finished.of(block: Block) -> Finished {
  claim result.packed == block.packed

  unpacked = coder.unpack(block.packed, pieces.total_size(block.members)) catch Damage(_) {
    panic("a new block can't be unpacked")
  }

  var offsets = List<(Size, Size)>(), offset = 0
  for piece in block.members {
    if not unpacked[offset..].starts_with(piece.bytes) { panic("a new block doesn't read back") }
    offsets.push((piece.id, offset))
    offset += piece.bytes.size
  }

  Finished { packed: block.packed, offsets }
}

// `places` has each piece's place, by its id, once its block has been added.
pub type Writer { file: frames.Writer, places: List<Place?> }

pub fn Writer.new(take sink: Sink, piece_count: Size) -> Writer {
  Writer { file: frames.Writer.new(sink), places: List<Place?>.filled(piece_count, none) }
}

pub fn Writer.add(edit self, block: Finished) {
  for (id, offset) in block.offsets {
    if @places[id] is not none { panic("a piece would be stored twice") }
    @places[id] = Place { block: @file.count, offset }
  }

  @file.add(block.packed)
}

// Adds the lookup table, and returns the sink.
pub fn Writer.finish(take self, table: Table) -> Sink {
  Writer { file, places } = take self
  var output = file
  found = places.map(place => place else panic("a piece would be left out"))
  for frame in table.write(found) { output.add(frame) }
  output.finish()
}

pub type Reader {
  file: frames.Reader,
  pub readonly directory: Directory,
  first_page: Size,
  first_block: Size,
  pub readonly block_count: Size,
  last_shared: UnpackedBlock? = none,
}

data UnpackedBlock { number: Size, bytes: List<u8> }

pub fn Reader.open(take source: frames.Source) -> Reader {
  file = frames.Reader.open(source)
  directory = Directory.read(file.frame(if file.version is :first { 0 } else { file.count - 1 }))
  table_frames = 1 + directory.page_count()
  block_count = Size.of(file.count - table_frames) else fail Damage.bad_table
  (first_page, first_block) = if file.version is :first {
    (1, table_frames)
  } else {
    (block_count, 0)
  }

  Reader { file, directory, first_page, first_block, block_count }
}

pub fn Reader.find(self, wanted: Str) -> Entry? {
  var found: Entry? = none
  @each_entry(try @directory.page_for(wanted), (name, size, places) => {
    if name == wanted and found is none { found = Entry { name, size, places } }
  })

  found
}

// Visits each entry on a page, as its name, size and places.
pub inline fn Reader.each_entry(self, page: Size, visit: fn(Str, Size, [Place]) fails Damage) {
  var is_first = true
  @directory.each_entry(@file.version, @file.frame(@first_page + page), (name, size, places) => {
    if is_first and name.bytes != @directory.first_name(page) { fail Damage.bad_table }
    is_first = false
    visit(name, size, places)
  })

  if is_first { fail Damage.bad_table }
}

// Returns every article's entry, in the order of their names.
pub fn Reader.entries(self) -> List<Entry> {
  var entries = List<Entry>()
  for page in 0..@directory.page_count() {
    @each_entry(page, (name, size, places) => entries.push(Entry { name, size, places }))
  }

  if not lookup.is_in_order(entries) { fail Damage.bad_table }
  entries
}

// Returns every article's entry, in an order in which reading them unpacks each block just once.
pub fn Reader.entries_by_block(self) -> List<Entry> {
  var entries = @entries()
  entries.sort_by(entry => if entry.places.last() is some(place) { place.block } else { -1 })
  entries
}

// Passes an article to `add` a piece at a time, so that a long one needn't fit in memory. Each
// block's checksum is checked, but it's unpacked only as far as the article goes.
pub fn Reader.read<E>(self, entry: Entry, add: fn([u8]) fails E) {
  for at, place in entry.places {
    end = place.offset + @piece_size(entry.size, at)
    add(piece_of(@unpack(place.block, end), place, end))
  }
}

// The same, for reading many articles. It keeps the last shared block for the next one.
pub fn Reader.read_next<E>(edit self, entry: Entry, add: fn([u8]) fails E) {
  for at, place in entry.places {
    size = @piece_size(entry.size, at)
    if @last_shared is some(block) and block.number == place.block {
      add(piece_of(block.bytes, place, place.offset + size))
      continue
    }

    bytes = @unpack(place.block)
    add(piece_of(bytes, place, place.offset + size))

    // No other article can need a block that one piece fills.
    if size < @directory.limit { @last_shared = UnpackedBlock { number: place.block, bytes } }
  }
}

pub fn Reader.piece_size(self, article_size: Size, piece: Size) -> Size {
  min(article_size - piece * @directory.limit, @directory.limit)
}

// Unpacks a block, or at least its first `wanted` bytes.
pub fn Reader.unpack(self, number: Size, wanted: Size = coder.max_size) -> List<u8> {
  claim if succeeds { result.size <= @directory.limit }

  if number >= @block_count { fail Damage.bad_table }
  coder.unpack_from(@file.version, @file.frame(@first_block + number), @directory.limit, wanted)
}

fn piece_of(block: [u8], place: Place, end: Size) -> [u8] {
  block.slice(place.offset, end) else fail Damage.bad_table
}
