// Looks for damage in any page or block, on all cores.
import cores
import ./archive { Reader }
import ./damage { Damage }
import ./lookup

// Returns how many articles there are.
pub fn check(reader: Reader) -> Size {
  // No block or page is skipped.
  claim if succeeds {
    every blocks in reader.portions() { check_portion(portion: blocks) returned _ }
  }

  claim if succeeds {
    every page in 0..reader.directory.page_count() { check_page(page: page) returned _ }
  }

  (article_count, needed) = cores.fold(
    List.filled_by(reader.directory.page_count(), page => page),
    :in_order,
    (Size(0), List<Size>.filled(reader.block_count, 0)),
    page => check_page(reader, page),
    (edit whole, take part) => {
      whole.0 = Size.of(whole.0 + part.0) else fail Damage.bad_table
      for need in part.1 {
        edit most = whole.1.get(need.block) else fail Damage.bad_table
        most = max(most, need.size)
      }
    },
  )

  _ = cores.map(reader.portions(), portion => check_portion(reader, portion, needed))
  article_count
}

fn check_portion(reader: Reader, portion: [Size], needed: [Size]) {
  claim if succeeds {
    every block in portion { Reader.unpack(number: block) returned _ }
  }

  for block in portion {
    if reader.unpack(block).size < needed[block] { fail Damage.bad_table }
  }
}

// A block has to unpack to at least this size, for a piece to be in it.
data Need { block: Size, size: Size }

// Returns how many articles a page has, and what their pieces need.
fn check_page(reader: Reader, page: Size) -> (Size, List<Need>) {
  proved require page < reader.directory.page_count()
  claim never panics

  var count = 0, needs = List<Need>()
  reader.each_entry_in_order(page, (_, size, places) => {
    count += 1
    lookup.each_piece(size, places, reader.directory.limit, (place, part) => {
      needs.push(Need { block: place.block, size: place.offset + part })
    })
  })

  (count, needs)
}
