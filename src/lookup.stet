// The lookup table, which says where each article is. It's split into pages so that finding one
// article reads only the directory and one page, however large the collection is.
//
// The directory has:
//   varint         the size limit
//   varint         how many pieces there are
//   for each page  its first name, after its length
//
// A page has up to 256 articles, in the order of their names:
//   varint         the length of the next part
//   packed         each name, after its length, and then the article's size as a varint
//   bits           each piece's block, and its offset there, lowest bit first
//
// A block's number is as wide as the count of pieces, and an offset as wide as the largest that the
// limit allows. So the table's size doesn't depend on the grouping, and a move that saves a byte in
// the blocks saves a byte in the file.
import cursor
import leb128
import parallel
import cursor/low_bits
import ./coder/coder
import ./damage { Damage }
import ./frames { Version }
import ./pieces { Limit }

const articles_per_page = 256

pub data Place { block: Size, offset: Size }

// An article, with a place for each of its pieces.
pub data Entry { name: Text, size: Size, places: List<Place> }

pub data Directory { limit: Limit, piece_count: Size, first_names: List<Text> }

fn Directory.block_bits(self) -> Size { max(u64(@piece_count).bit_width(), 1) }

fn Directory.offset_bits(self) -> Size { u64(@limit - 1).bit_width() }

// Returns the pages, and then the directory.
pub fn write(entries: [Entry], limit: Limit) -> List<List<u8>> {
  require is_in_order(entries)

  pages = entries.chunks(articles_per_page).list()
  directory = Directory {
    limit,
    piece_count: entries.sum(entry => entry.places.size),
    first_names: pages.map(page => copy page[0].name),
  }

  parallel.map(pages, page => directory.write_page(page)) + [directory.write()]
}

pub fn is_in_order(entries: [Entry]) -> Bool {
  every at in 1..entries.size { entries[at - 1].name < entries[at].name }
}

fn Directory.write(self) -> List<u8> {
  var output = List<u8>()
  leb128.put(edit output, u64(@limit))
  leb128.put(edit output, u64(@piece_count))
  for name in @first_names { cursor.put_length_prefixed(edit output, name) }
  output
}

fn Directory.write_page(self, entries: [Entry]) -> List<u8> {
  var names = List<u8>(), places = low_bits.Writer.new()
  for entry in entries {
    cursor.put_length_prefixed(edit names, entry.name)
    leb128.put(edit names, u64(entry.size))
    for place in entry.places {
      places.put(place.block, @block_bits())
      places.put(place.offset, @offset_bits())
    }
  }

  var output = List<u8>()
  cursor.put_length_prefixed(edit output, coder.pack(names))
  output + places.finish()
}

pub fn Directory.read(bytes: [u8]) -> Directory fails Damage {
  claim never panics

  var input = cursor.new(bytes), first_names = List<Text>()
  {
    limit = Limit.of(input.varint_size()) else fail Damage.bad_table
    piece_count = input.varint_size()
    while not input.is_at_end() { first_names.push(read_name(edit input)) }
    Directory { limit, piece_count, first_names }
  } catch cursor.Error(_) {
    fail Damage.bad_table
  }
}

// Returns the only page that could have this name.
pub fn Directory.page_for(self, name: Str) -> Size? {
  Size.of(@first_names.partition_point(first => first <= name) - 1)
}

pub fn Directory.read_page(self, version: Version, bytes: [u8]) -> List<Entry> fails Damage {
  tested claim never panics

  var input = cursor.new(bytes), entries = List<Entry>()
  {
    unpacked = coder.unpack_from(version, input.length_prefixed(), coder.max_size)
    var names = cursor.new(unpacked), bits = low_bits.reader(input.rest)
    while not names.is_at_end() {
      name = read_name(edit names)
      size = names.varint_size()
      var places = List<Place>()
      for _ in 0..pieces.count(size, @limit) {
        block = bits.unsigned(@block_bits())
        if block >= @piece_count { fail Damage.bad_table }
        places.push(Place { block, offset: bits.unsigned(@offset_bits()) })
      }

      entries.push(Entry { name, size, places })
    }

    entries
  } catch cursor.Error(_) {
    fail Damage.bad_table
  }
}

fn read_name(edit input: cursor.Cursor) -> Text {
  input.length_prefixed().utf8() else fail Damage.bad_table
}
