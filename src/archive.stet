// An archive is a file of frames: the blocks, then the lookup table's pages, then its directory.
// In the first version it was the directory, the pages and then the blocks.
import ./blocks { Block }
import ./coder/coder
import ./damage { Damage }
import ./frames { Sink }
import ./grouping/groupings { once_if }
import ./layouts { Layout }
import ./lookup { Directory, Entry, Place, Table }
import ./pieces { Piece }

// A block that's ready to be written, with the id and the offset of each piece in it.
pub type Finished {
  pub readonly packed: List<u8>,
  pub readonly offsets: List<(Size, Size)>,
  pub readonly unpacked: ProofOnly<List<u8>>,
}

pub spec fn Finished.cost(self) -> Int { @packed.size + frames.overhead }

pub spec fn Finished.copies(self, id: Int) -> Int { @offsets.count(entry => entry.0 == id) }

// Whether each of the block's pieces is at its offset.
spec fn Finished.locates(self, members: [Piece]) -> Bool {
  @offsets.size == members.size and every at, piece in members {
    @offsets[at].0 == piece.id and appears_at(@unpacked, piece.bytes, @offsets[at].1)
  }
}

// Whether each offset leads to the bytes of the piece that has its id, among `all`.
pub spec fn Finished.points_into(self, all: [Piece]) -> Bool {
  every (id, offset) in @offsets {
    any piece in all {
      piece.id == id and appears_at(@unpacked, piece.bytes, offset)
    }
  }
}

pub fn finished_blocks(layout: Layout) -> List<Finished> {
  claim every block in result { block.points_into(layout.pieces) }

  // The cost that moves and swaps lower is what the blocks really take up in the file.
  claim result.sum(block => block.cost()) == layout.exact_cost()
  claim every id: Size {
    result.sum(block => block.copies(id)) == layout.pieces.count(piece => piece.id == id)
  }

  var finished = List<Finished>()
  for at, block in layout.blocks {
    invariant every id: Size {
      finished.sum(done => done.copies(id))
        == layout.blocks[..at].sum(done => done.members.count(piece => piece.id == id))
    }

    invariant every done in finished { done.points_into(layout.pieces) }

    prove every piece in block.members { layout.pieces.has(piece) }

    if not block.members.is_empty() { finished.push(Finished.of(block)) }
  }

  proof layout.has_its_pieces()
  finished
}

// Nothing else makes one, so a block is written only once its pieces have been read back from it.
fn Finished.of(block: Block) -> Finished {
  claim result.packed == block.packed and result.locates(block.members)
  claim coder.unpack(result.packed, pieces.total_size(block.members)) == result.unpacked
  claim every id: Size {
    result.copies(id) == block.members.count(piece => piece.id == id)
  }

  unpacked = coder.unpack(block.packed, pieces.total_size(block.members)) catch Damage(_) {
    panic("a new block can't be unpacked")
  }

  var offsets = List<(Size, Size)>(), offset = 0
  for piece in block.members {
    if not unpacked[offset..].starts_with(piece.bytes) { panic("a new block doesn't read back") }
    offsets.push((piece.id, offset))
    offset += piece.bytes.size
  }

  Finished { packed: block.packed, offsets, unpacked: proof_only(unpacked) }
}

// `places` has each piece's place, by its id, once its block has been added.
pub type Writer {
  file: frames.Writer,
  pub readonly places: List<Place>,
  pub readonly blocks: ProofOnly<List<Finished>> = proof_only([]),
  // False once a write has failed, and so left part of a block in the file.
  pub readonly is_intact: ProofOnly<Bool> = proof_only(true),
}
  claim if @is_intact {
    @file.count == @blocks.size
      and @file.file_size() == frames.empty_size + @blocks.sum(block => block.cost())
  }
  // The place of a piece that has been added names a block that has it, and its offset there.
  claim if @is_intact {
    every id, place in @places {
      @copies(id) == 0
        or (place.block < @blocks.size and @blocks[place.block].offsets.has((id, place.offset)))
    }
  }

// How many times a piece has been added.
pub spec fn Writer.copies(self, id: Int) -> Int { @blocks.sum(block => block.copies(id)) }

pub fn Writer.new(take sink: Sink, piece_count: Size) -> Writer {
  claim if succeeds {
    result.is_intact and result.blocks == [] and result.places.size == piece_count
  }

  places = List.filled(piece_count, Place { block: 0, offset: 0 })
  Writer { file: frames.Writer.new(sink), places }
}

pub fn Writer.add(edit self, block: Finished) {
  claim @places.size == old @places.size
  claim if fails { not @is_intact }
  claim if succeeds {
    @is_intact == old @is_intact and identical(@blocks, old @blocks + [block])
  }

  spec was_intact = @is_intact
  @is_intact = proof_only(false)
  number = @file.count
  @file.add(block.packed)
  for at, (id, offset) in block.offsets {
    invariant every other, place in @places {
      if block.offsets[..at].count(entry => entry.0 == other) == 0 {
        place == (old @places)[other]
      } else {
        place.block == number and block.offsets.has((other, place.offset))
      }
    }

    @places[id] = Place { block: number, offset }
  }

  @blocks = proof_only(@blocks + [block])
  @is_intact = proof_only(was_intact)
}

// The size of an archive whose blocks take up this much.
pub spec fn size_of(blocks_cost: Int, table: Table) -> Int {
  frames.empty_size + blocks_cost + table.exact_cost()
}

// Adds the lookup table, and returns the sink.
pub fn Writer.finish(take self, table: Table) -> Sink {
  // Every piece of the collection is stored once, and nothing else is.
  proved require every id: u32 { @copies(id) == once_if(id < table.catalog.spans.size) }
  proved require @is_intact and @places.size == table.catalog.spans.size
  claim if succeeds {
    result.size() == size_of((old @blocks).sum(block => block.cost()), table)
  }

  Writer { file, places, .. } = take self
  var output = file
  for frame in table.write(places) { output.add(frame) }
  output.finish()
}

pub type Reader {
  file: frames.Reader,
  pub readonly directory: Directory,
  first_page: Size,
  first_block: Size,
  pub readonly block_count: Size,
}

pub fn Reader.open(take source: frames.Source) -> Reader {
  file = frames.Reader.open(source)
  directory = Directory.read(file.frame(if file.version is :first { 0 } else { file.count - 1 }))
  table_frames = 1 + directory.page_count()
  block_count = Size.of(file.count - table_frames) else fail Damage.bad_table
  (first_page, first_block) = if file.version is :first {
    (1, table_frames)
  } else {
    (block_count, 0)
  }

  Reader { file, directory, first_page, first_block, block_count }
}

pub fn Reader.find(self, wanted: Str) -> Entry? {
  claim Reader.unpack never called

  // So an article that's within the limit is in at most one block.
  claim if succeeds and result is some(entry) {
    entry.name == wanted and entry.places.size == pieces.count(entry.size, @directory.limit)
  }

  var found: Entry? = none
  @each_entry(try @directory.page_for(wanted), (name, size, places) => {
    if name == wanted and found is none { found = Entry { name, size, places } }
  })

  found
}

// Visits each entry on a page, as its name, size and places.
pub inline fn Reader.each_entry(self, page: Size, visit: fn(Str, Size, [Place]) fails Damage) {
  var is_first = true
  @directory.each_entry(@file.version, @file.frame(@first_page + page), (name, size, places) => {
    if is_first and name.bytes != @directory.first_name(page) { fail Damage.bad_table }
    is_first = false
    visit(name, size, places)
  })

  if is_first { fail Damage.bad_table }
}

// The same, but the page is damaged unless its names are in order, and before the next page's.
pub inline fn Reader.each_entry_in_order(
  self,
  page: Size,
  visit: fn(Str, Size, [Place]) fails Damage,
) {
  var is_first = true, last_name = List<u8>()
  @each_entry(page, (name, size, places) => {
    if not is_first and name.bytes <= last_name { fail Damage.bad_table }
    is_first = false
    last_name.clear()
    last_name.extend(name)
    visit(name, size, places)
  })

  if page + 1 < @directory.page_count() and @directory.first_name(page + 1) <= last_name {
    fail Damage.bad_table
  }
}

// Returns every article's entry, in the order of their names.
pub fn Reader.entries(self) -> List<Entry> {
  var entries = List<Entry>()
  for page in 0..@directory.page_count() { entries.append(@entries_on(page)) }
  entries
}

// The same, for one page.
pub fn Reader.entries_on(self, page: Size) -> List<Entry> {
  require page < @directory.page_count()
  claim if succeeds {
    every entry in result { entry.is_cut_by(@directory.limit) }
  }

  var entries = List<Entry>()
  @each_entry_in_order(page, (name, size, places) => entries.push(Entry { name, size, places }))
  entries
}

// Returns every article's entry, in an order in which reading them unpacks each block just once.
pub fn Reader.entries_by_block(self) -> List<Entry> {
  var entries = @entries()
  entries.sort_by(entry => entry.last_block())
  entries
}

// Passes an article to `add` a piece at a time, so that a long one needn't fit in memory. Each
// block's checksum is checked, but it's unpacked only as far as the article goes. To read many
// articles, use texts.Texts.
pub fn Reader.read<E>(self, entry: Entry, add: fn([u8]) fails E) {
  // It unpacks one block for each piece, and no others.
  claim Reader.unpack.calls.size <= entry.places.size except [add]

  lookup.each_piece(entry.size, entry.places, @directory.limit, (place, size) => {
    add(piece_of(@unpack(place.block, place.offset + size), place, size))
  })
}

// A portion is the work that a core takes before it asks for more. It unpacks to about this size.
pub const portion_size = 1 << 20

// Divides the blocks' numbers into portions, for reading them all on several cores.
pub fn Reader.portions(self) -> List<List<Size>> {
  claim every block in 0..@block_count {
    any portion in result { portion.has(block) }
  }

  claim every portion in result {
    every block in portion { block < @block_count }
  }

  numbers = List<Size>.filled_by(@block_count, number => number)
  per_portion = portion_size.ceil_div(@directory.limit)
  portions = numbers.chunks(per_portion).list().map(portion => copy portion)
  prove every block in 0..@block_count {
    portions[block / per_portion][block % per_portion] == block
  }

  portions
}

// Unpacks a block, or at least its first `wanted` bytes.
pub fn Reader.unpack(self, number: Size, wanted: Size = coder.max_size) -> List<u8> {
  claim never panics
  claim if succeeds { result.size <= @directory.limit }

  if number >= @block_count { fail Damage.bad_table }
  coder.unpack_from(@file.version, @file.frame(@first_block + number), @directory.limit, wanted)
}

pub type Unpacked = sound(List<u8>) | damaged(Damage)

// Unpacks a whole block, or returns how it's damaged. It fails if the damage is plainly outside the
// block, as when its number or its offsets can't be right.
pub fn Reader.unpack_if_sound(self, number: Size) -> Unpacked {
  claim if succeeds and result is :sound(block) { block.size <= @directory.limit }

  if number >= @block_count { fail Damage.bad_table }
  packed = @file.frame(@first_block + number) catch Damage(:bad_checksum) {
    return :damaged(:bad_checksum)
  }

  block = coder.unpack_from(@file.version, packed, @directory.limit) catch Damage(damage) {
    return :damaged(damage)
  }

  :sound(block)
}

pub fn piece_of(block: [u8], place: Place, size: Size) -> [u8] {
  block.slice(place.offset, place.offset + size) else fail Damage.bad_table
}
