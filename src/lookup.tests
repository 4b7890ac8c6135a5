import random
import ./samples { write_table }

// Makes entries of these sizes, whose places depend on the seed.
fn entries_of(sizes: [u8], limit: Limit, seed: u8) -> List<Entry> {
  piece_count = sizes.sum(size => pieces.count(size, limit))
  List.filled_by(sizes.size, at => Entry {
    name: "article {at.zero_pad(4)}",
    size: sizes[at],
    places: List.filled_by(pieces.count(sizes[at], limit), piece => {
      Place { block: (at + piece) * seed % piece_count, offset: at * seed % limit }
    }),
  })
}

test "entries read back" (sizes: List<u8>, limit: Limit, seed: u8) {
  entries = entries_of(sizes, limit, seed)
  written = write_table(entries, limit)
  directory = Directory.read(written[written.size - 1])
  expect directory.limit == limit
  expect written[..written.size - 1].flat_map(page => directory.read_page(:second, page)) == entries
}

test "the table's size doesn't depend on the grouping" (sizes: List<u8>, limit: Limit, seed: u8) {
  expect write_table(entries_of(sizes, limit, seed), limit).map(part => part.size)
    == write_table(entries_of(sizes, limit, 0), limit).map(part => part.size)
}

test "each name leads to its page" {
  entries = entries_of(List.filled(513, u8(1)), 10, 1)
  directory = Directory.read(write_table(entries, 10)[3])
  for at, entry in entries { expect directory.page_for(entry.name) == at / 256 }
  expect directory.page_for("aardvark") is none
}

test "a page that's cut short, and a limit of 0, are refused" {
  written = write_table(entries_of([5, 25], 10, 1), 10)
  directory = Directory.read(written[1])
  for size in 0..written[0].size {
    expect directory.read_page(:second, written[0][..size]) fails :bad_table
  }

  expect Directory.read([0, 0]) fails :bad_table
}

test "a block's number has to be below the count of pieces" {
  directory = Directory { limit: 4, piece_count: 1 }
  names = write_names([Listed { name: "a", size: 3 }])
  page = names + directory.write_places([Place { block: 1, offset: 0 }])
  expect directory.read_page(:second, page) fails :bad_table
}

test "a page of over 64K packs to the bytes that it always has" {
  var rng = random.new(1)
  folder = List.filled_by(300, _ => u8('0' + rng.below(2))).utf8_lossy()
  articles =
    List.filled_by(articles_per_page, at => Listed { name: "{folder}/{at.zero_pad(3)}", size: 1 })
  expect pieces.checksum(write_names(articles)) == 3729200023
}
