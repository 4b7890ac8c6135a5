// The lookup table, which says where each article is. It's split into pages so that finding one
// article reads only the directory and one page, however large the collection is.
//
// The directory has:
//   varint         the size limit
//   varint         how many pieces there are
//   for each page  its first name, after its length
//
// A page has up to 256 articles, in the order of their names:
//   varint         the length of the next part
//   packed         each name, after its length, and then the article's size as a varint
//   bits           each piece's block, and its offset there, lowest bit first
//
// A block's number is as wide as the count of pieces, and an offset as wide as the largest that the
// limit allows. So the table's size doesn't depend on the grouping, and a move that saves a byte in
// the blocks saves a byte in the file.
import cursor
import leb128
import parallel
import cursor/low_bits
import ./catalogs { Catalog, Listed }
import ./coder/coder
import ./damage { Damage }
import ./frames { Version }
import ./pieces { Limit }

pub const articles_per_page = 256

pub data Place { block: Size, offset: Size where it < coder.max_size }

// An article, with a place for each of its pieces.
pub data Entry { name: Text, size: Size, places: List<Place> }

// Whether it has as many pieces as this limit makes. Within the limit, that's at most one.
pub spec fn Entry.is_cut_by(self, limit: Limit) -> Bool {
  @places.size == pieces.count(@size, limit)
}

// The only block that an article may share with others. An empty one has none, and gives -1.
pub fn Entry.last_block(self) -> Int { @places.last()?.block else -1 }

// Visits the place and the size of each of an article's pieces.
pub inline fn each_piece<E>(
  size: Size,
  places: [Place],
  limit: Limit,
  visit: fn(Place, Size) fails E,
) {
  var left = size
  for place in places {
    part = min(left, limit)
    visit(place, part)
    left -= part
  }
}

// The pages' first names are kept together, since showing one article would otherwise spend much
// of its time allocating them.
pub type Directory {
  pub readonly limit: Limit,
  piece_count: Size,
  first_names: List<u8> = [],
  name_ends: List<Size> = [],
}
  claim every page, end in @name_ends {
    (@name_ends.get(page - 1) else 0) <= end <= @first_names.size
  }

pub fn Directory.page_count(self) -> Size { @name_ends.size }

fn Directory.add_page(edit self, first_name: Str) {
  @first_names.extend(first_name)
  @name_ends.push(@first_names.size)
}

pub fn Directory.first_name(self, page: Size) -> [u8] {
  @first_names[(@name_ends.get(page - 1) else 0)..@name_ends[page]]
}

fn Directory.block_bits(self) -> Size { max(u64(@piece_count).bit_width(), 1) }

fn Directory.offset_bits(self) -> Size { u64(@limit - 1).bit_width() }

fn Directory.place_bits(self) -> Size { @block_bits() + @offset_bits() }

// All of a new table that doesn't depend on the grouping, which is all but the places.
pub type Table {
  pub readonly catalog: read Catalog,
  directory: Directory,
  written_directory: List<u8>,
  pages: List<Page>,
}

// A page's articles, their packed names and sizes, and the ids of their pieces.
data Page { first: Size, end: Size, names: List<u8>, first_id: Size, end_id: Size }

pub fn Table.of(catalog: read Catalog) -> Table {
  claim result.catalog == catalog

  page_count = catalog.articles.size.ceil_div(articles_per_page)
  var planned = Directory { limit: catalog.limit, piece_count: catalog.spans.size }
  for page in 0..page_count {
    planned.add_page(catalog.articles[page * articles_per_page].name)
  }

  written_directory = planned.write()
  directory = Directory.read(written_directory) catch _ { panic("a new directory can't be read") }
  pages = parallel.filled_by(page_count, page => {
    first = page * articles_per_page
    end = min(first + articles_per_page, catalog.articles.size)
    names = write_names(catalog.articles[first..end])
    Page { first, end, names, first_id: catalog.firsts[first], end_id: catalog.firsts[end] }
  })

  Table { catalog, directory, written_directory, pages }
}

// How many bytes the table adds to the archive.
pub spec fn Table.exact_cost(self) -> Int {
  pages = @pages.sum(page => page.size(@directory.place_bits()) + frames.overhead)
  pages + @written_directory.size + frames.overhead
}

spec fn Page.size(self, place_bits: Int) -> Int {
  @names.size + ((@end_id - @first_id) * place_bits).ceil_div(8)
}

// Returns the pages, and then the directory, once every entry has been read back from them.
// `places` has each piece's, by its id.
pub fn Table.write(self, places: [Place]) -> List<List<u8>> {
  // Its size is the same wherever the pieces are.
  claim result.sum(frame => frame.size + frames.overhead) == @exact_cost()

  var written = parallel.filled_by(@pages.size, number => @write_page(number, places))

  written.push(@written_directory)
  written
}

fn Table.write_page(self, number: Size, places: [Place]) -> List<u8> {
  require number < @pages.size
  claim result.size == @pages[number].size(@directory.place_bits())

  page = @pages[number]
  bytes = page.names + @directory.write_places(places[page.first_id..page.end_id])
  entries =
    List.filled_by(page.end - page.first, at => entry_for(@catalog, page.first + at, places))
  if not @directory.reads_back(number, bytes, entries) { panic("a new page doesn't read back") }
  bytes
}

fn entry_for(catalog: Catalog, article: Size, places: [Place]) -> Entry {
  Listed { name, size } = catalog.articles[article]
  first = catalog.firsts[article]
  Entry { name, size, places: places[first..first + catalog.piece_count(article)] }
}

fn Directory.reads_back(self, page: Size, bytes: [u8], entries: [Entry]) -> Bool {
  is_in_order(entries)
    and [0, entries.size - 1].all(at => @page_for(entries[at].name) == page)
    and ((@read_page(:third, bytes) == entries) catch _ { false })
}

// This checks what a new page is given, and not what a reader finds.
fn is_in_order(entries: [Entry]) -> Bool {
  every at in 1..entries.size { entries[at - 1].name < entries[at].name }
}

fn Directory.write(self) -> List<u8> {
  var output = List<u8>()
  leb128.put(edit output, u64(@limit))
  leb128.put(edit output, u64(@piece_count))
  for page in 0..@page_count() { cursor.put_length_prefixed(edit output, @first_name(page)) }
  output
}

fn write_names(articles: [Listed]) -> List<u8> {
  var names = List<u8>(), output = List<u8>()
  for article in articles {
    cursor.put_length_prefixed(edit names, article.name)
    leb128.put(edit names, u64(article.size))
  }

  // Long names can make a page large even among small blocks, whose archives have to stay the same.
  cursor.put_length_prefixed(edit output, coder.pack(names, :near))
  output
}

fn Directory.write_places(self, places: [Place]) -> List<u8> {
  claim result.size == (places.size * @place_bits()).ceil_div(8)

  var output = low_bits.Writer.new()
  for at, place in places {
    invariant output.position() == at * @place_bits()

    output.put(place.block, @block_bits())
    output.put(place.offset, @offset_bits())
  }

  output.finish()
}

pub fn Directory.read(bytes: [u8]) -> Directory fails Damage {
  claim never panics

  var input = cursor.new(bytes)
  {
    limit = Limit.of(input.varint_size()) else fail Damage.bad_table
    var directory = Directory { limit, piece_count: input.varint_size() }
    directory.first_names.reserve_exact(bytes.size)
    while not input.is_at_end() { directory.add_page(as_name(input.length_prefixed())) }
    directory
  } catch cursor.Error(_) {
    fail Damage.bad_table
  }
}

// Returns the only page that could have this name.
pub fn Directory.page_for(self, name: Str) -> Size? {
  var low = 0, high = @page_count()
  while low < high {
    middle = (low + high) / 2
    if @first_name(middle) <= name.bytes { low = middle + 1 } else { high = middle }
  }

  Size.of(low - 1)
}

fn Directory.read_page(self, version: Version, bytes: [u8]) -> List<Entry> fails Damage {
  claim never panics

  var entries = List<Entry>()
  @each_entry(version, bytes, (name, size, places) => entries.push(Entry { name, size, places }))
  entries
}

// Visits each entry on a page, as its name, size and places.
pub inline fn Directory.each_entry(
  self,
  version: Version,
  bytes: [u8],
  visit: fn(Str, Size, [Place]) fails Damage,
) fails Damage {
  var input = cursor.new(bytes), places = List<Place>()
  {
    unpacked = coder.unpack_from(version, input.length_prefixed(), coder.max_size)
    var names = cursor.new(unpacked), bits = low_bits.reader(input.rest)
    while not names.is_at_end() {
      name = as_name(names.length_prefixed())
      size = names.varint_size()
      places.clear()
      for _ in 0..pieces.count(size, @limit) {
        block = bits.unsigned(@block_bits())
        if block >= @piece_count { fail Damage.bad_table }
        places.push(Place { block, offset: bits.unsigned(@offset_bits()) })
      }

      visit(name, size, places)
    }
  } catch cursor.Error(_) {
    fail Damage.bad_table
  }
}

fn as_name(bytes: [u8]) -> Str { bytes.utf8() else fail Damage.bad_table }
