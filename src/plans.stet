// A plan says which pieces start in each block, and divides the blocks into batches. A batch is
// read, packed and improved by itself, so that only a few of them are ever in memory.
import ./catalogs { Catalog }
import ./grouping/gathering
import ./grouping/partners { Pair }

// The ids of each block's pieces.
pub data Batch { blocks: List<List<u32>> }

// Moves stay within a batch, so it needs room for many blocks.
fn batch_size(catalog: Catalog) -> Size { max(16 * catalog.limit, 1 << 18) }

// Fills each block with pieces in their given order, until the next one doesn't fit.
pub fn alphabetical(catalog: Catalog) -> List<Batch> {
  blocks = in_order(piece_sizes(catalog), catalog.limit)
  sizes = blocks.map(ids => catalog.size_of(ids))
  batches_of(blocks, in_order(sizes, batch_size(catalog)))
}

// Puts partners in the same block, or failing that in the same batch.
pub fn gathered(catalog: Catalog, pairs: [Pair]) -> List<Batch> {
  blocks = gathering.gather(piece_sizes(catalog), pairs, catalog.limit, id => id)
  var homes = List.filled(catalog.spans.size, u32(0))
  for home, ids in blocks {
    for id in ids { homes[id] = u32(home) }
  }

  sizes = blocks.map(ids => catalog.size_of(ids))
  batches_of(blocks, gathering.gather(sizes, pairs, batch_size(catalog), id => homes[id]))
}

fn piece_sizes(catalog: Catalog) -> List<Size> { catalog.spans.map(span => Size(span.size)) }

fn in_order(sizes: [Size], limit: Size) -> List<List<u32>> {
  var groups = List<List<u32>>(), room = 0
  for item, size in sizes {
    if size > room {
      groups.push([])
      room = limit
    }

    groups[groups.size - 1].push(u32(item))
    room -= size
  }

  groups
}

fn batches_of(blocks: [List<u32>], groups: [List<u32>]) -> List<Batch> {
  groups.map(numbers => Batch { blocks: numbers.map(number => copy blocks[number]) })
}
