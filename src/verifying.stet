// Reads a new archive back as any other is read, and compares it with what was meant to go in.
import cores
import ./archive { Reader }
import ./catalogs { Catalog }
import ./damage { Damage }
import ./frames { Source }
import ./lookup
import ./pieces

// Returns whether the archive has just the catalog's articles, with each piece stored once. The
// articles are no longer in memory, so a piece is compared with its CRC-32 in `checksums`.
pub fn reads_back(take source: Source, catalog: Catalog, checksums: [u32]) -> Bool {
  claim if succeeds and result { compare(catalog: catalog, checksums: checksums) returned _ }

  { compare(Reader.open(source), catalog, checksums) } catch Damage(_) { return false }
  true
}

fn compare(reader: Reader, catalog: Catalog, checksums: [u32]) {
  // No block or page is skipped.
  claim if succeeds {
    every blocks in reader.portions() { compare_portion(portion: blocks) returned _ }
  }

  claim if succeeds {
    every page in 0..reader.directory.page_count() { compare_page(page: page) returned _ }
  }

  page_count = catalog.articles.size.ceil_div(lookup.articles_per_page)
  if reader.directory.limit != catalog.limit or reader.directory.page_count() != page_count {
    fail Damage.bad_table
  }

  by_block = cores.fold(
    List.filled_by(page_count, page => page),
    :in_order,
    List<List<Stored>>.filled(reader.block_count, []),
    page => compare_page(reader, page, catalog),
    (edit whole, take part) => {
      for (block, stored) in part { whole[block].push(stored) }
    },
  )

  _ = cores.map(reader.portions(), portion => compare_portion(reader, portion, by_block, checksums))
}

fn compare_portion(reader: Reader, portion: [Size], by_block: [List<Stored>], checksums: [u32]) {
  claim if succeeds {
    every block in portion { compare_block(number: block) returned _ }
  }

  for number in portion { compare_block(reader, number, by_block[number], checksums) }
}

// What the table says of a piece, besides its block.
data Stored { id: u32, offset: u32, size: u32 }

// Returns the block of each piece that the page names, and where it is there.
fn compare_page(reader: Reader, page: Size, catalog: Catalog) -> List<(Size, Stored)> {
  var found = List<(Size, Stored)>(), article = page * lookup.articles_per_page
  end = min(article + lookup.articles_per_page, catalog.articles.size)
  reader.each_entry(page, (name, size, places) => {
    if article == end or reader.directory.page_for(name) != page { fail Damage.bad_table }
    listed = catalog.articles[article]
    if name != listed.name or size != listed.size { fail Damage.bad_table }
    var id = catalog.firsts[article]
    lookup.each_piece(size, places, catalog.limit, (place, part) => {
      if place.block >= reader.block_count { fail Damage.bad_table }
      found.push((place.block, Stored { id: u32(id), offset: u32(place.offset), size: u32(part) }))
      id += 1
    })

    article += 1
  })

  if article != end { fail Damage.bad_table }
  found
}

// The pieces have to fill the block, with no gap or overlap.
fn compare_block(reader: Reader, number: Size, members: [Stored], checksums: [u32]) {
  block = reader.unpack(number)
  var rest = block[..]
  for stored in members.sorted_by(member => member.offset) {
    if stored.offset != block.size - rest.size or stored.size > rest.size { fail Damage.bad_table }
    if pieces.checksum(rest[..stored.size]) != checksums[stored.id] { fail Damage.bad_checksum }
    rest = rest[stored.size..]
  }

  if members.is_empty() or not rest.is_empty() { fail Damage.extra_bytes }
}
