// A plan says which pieces start in each block, and divides the blocks into batches. A batch is
// read, packed and improved by itself, so that only a few of them are ever in memory.
import ./catalogs { Catalog }
import ./coder/coder
import ./frames
import ./grouping/gathering
import ./grouping/groupings { is_grouping, once_if, size_of }
import ./grouping/partners { Pair }

// The ids of each block's pieces.
pub data Batch { blocks: List<List<u32>> }

// Each piece is in exactly one block, and no block is over the limit.
pub spec fn is_plan_for(plan: [Batch], catalog: Catalog) -> Bool {
  (every id: u32 {
    plan.sum(batch => batch.copies(id)) == once_if(id < catalog.spans.size)
  }) and every batch in plan { batch.fits(catalog) }
}

pub spec fn Batch.copies(self, id: u32) -> Int { @blocks.sum(ids => ids.count_of(id)) }

pub spec fn Batch.fits(self, catalog: Catalog) -> Bool {
  every ids in @blocks { catalog.exact_size_of(ids) <= catalog.limit }
}

// How many bytes the plan's blocks would add to an archive, if the articles have these contents.
pub spec fn cost_of(plan: [Batch], catalog: Catalog, texts: [List<u8>]) -> Int {
  plan.sum(batch => batch.cost(catalog, texts))
}

pub spec fn Batch.cost(self, catalog: Catalog, texts: [List<u8>]) -> Int {
  @blocks.sum(ids => block_cost(catalog.joined(ids, texts)))
}

pub spec fn block_cost(bytes: [u8]) -> Int {
  if bytes.size <= coder.max_size { (known_size(bytes) else 0) + frames.overhead } else { 0 }
}

// It's optional so that a proof needn't show that the coder returns.
pub fn known_size(block: [u8]) -> Size? { coder.packed_size(block) }

// Moves stay within a batch, so it needs room for many blocks.
fn batch_size(catalog: Catalog) -> Size { max(16 * catalog.limit, 1 << 18) }

// Fills each block with pieces in their given order, until the next one doesn't fit.
pub fn alphabetical(catalog: Catalog) -> List<Batch> {
  claim is_plan_for(result, catalog)

  blocks = groupings.in_order(piece_sizes(catalog), catalog.limit)
  batches_of(blocks, groupings.in_order(block_sizes(catalog, blocks), batch_size(catalog)))
}

// Puts partners in the same block, or failing that in the same batch.
pub fn gathered(catalog: Catalog, pairs: [Pair]) -> List<Batch> {
  claim is_plan_for(result, catalog)

  blocks = gathering.gather(piece_sizes(catalog), pairs, catalog.limit, id => id)
  var homes = List.filled(catalog.spans.size, u32(0))
  for home, ids in blocks {
    for id in ids { homes[id] = u32(home) }
  }

  sizes = block_sizes(catalog, blocks)
  batches_of(blocks, gathering.gather(sizes, pairs, batch_size(catalog), id => homes[id]))
}

fn piece_sizes(catalog: Catalog) -> List<Size> {
  claim result.size == catalog.spans.size and every size in result { size <= catalog.limit }
  claim every ids: List<u32> { size_of(ids, result) == catalog.exact_size_of(ids) }

  catalog.spans.map(span => Size(span.size))
}

fn block_sizes(catalog: Catalog, blocks: [List<u32>]) -> List<Size> {
  claim result.size == blocks.size
  claim every at, size in result { size == catalog.exact_size_of(blocks[at]) }

  blocks.map(ids => catalog.size_of(ids))
}

// `groups` has the numbers of each batch's blocks.
fn batches_of(blocks: [List<u32>], groups: [List<u32>]) -> List<Batch> {
  proved require every number: u32 {
    groups.sum(group => group.count_of(number)) == once_if(number < blocks.size)
  }

  proved require blocks.size <= 1 << 32
  claim every id: u32 {
    result.sum(batch => batch.copies(id)) == blocks.sum(ids => ids.count_of(id))
  }

  claim every batch in result {
    every ids in batch.blocks { blocks.has(ids) }
  }

  batches = groups.map(numbers => Batch { blocks: numbers.map(number => copy blocks[number]) })
  prove every id: u32 {
    batches.sum(batch => batch.copies(id)) == blocks.sum(ids => ids.count_of(id))
  } by {
    counts = blocks.map(ids => ids.count_of(id))
    groupings.totals_add_up(groups, counts)
    prove every at, batch in batches { batch.copies(id) == groupings.total(groups[at], counts) }
  }

  batches
}
