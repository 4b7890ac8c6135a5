// The first reading of a collection, which learns all that's needed to plan its blocks.
import cores
import parallel
import ./coder/coder
import ./collections { Collection }
import ./frames
import ./grouping/fingerprints { Sheet }
import ./pieces
import ./plans { Batch }
import ./reports { Stage }

pub data Survey {
  alphabetical: Stage = Stage {},
  sheets: List<Sheet> = [],
  checksums: List<u32> = [],  // Each piece's, by its id, for later readings to match.
}

pub fn Survey.of(collection: Collection) -> Survey {
  // What's measured is what the alphabetical blocks would really take up.
  claim every texts: List<List<u8>> {
    if succeeds and collection.holds(texts) {
      result.alphabetical.file_size
        == plans.cost_of(plans.alphabetical(collection.catalog), collection.catalog, texts)
    }
  }

  plan = plans.alphabetical(collection.catalog)
  parts = cores.map(plan, batch => survey_batch(collection, batch))

  Survey.joined(parts)
}

fn Survey.joined(take parts: List<Survey>) -> Survey {
  claim result.alphabetical.file_size == (old parts).sum(part => part.alphabetical.file_size)

  var whole = Survey {}
  for part in take parts {
    whole.alphabetical.add(part.alphabetical)
    whole.sheets.append(part.sheets)
    whole.checksums.append(part.checksums)
  }

  whole
}

fn survey_batch(collection: Collection, batch: Batch) -> Survey {
  claim every texts: List<List<u8>> {
    if succeeds and collection.holds(texts) {
      result.alphabetical.file_size == batch.cost(collection.catalog, texts)
    }
  }

  ids = batch.blocks.flatten()
  bytes = collection.read(ids)
  blocks = collection.catalog.blocks_in(batch.blocks, bytes)
  sizes = parallel.map(blocks, block => coder.packed_size(block))
  cost = sizes.sum(size => size + frames.overhead)
  prove cost == blocks.sum(block => plans.block_cost(block))
  all = collection.catalog.pieces_in(batch.blocks, bytes).flatten()

  // A piece that fills a block can't have a partner.
  loose = all.filter(piece => piece.bytes.size < collection.catalog.limit)
  Survey {
    alphabetical: Stage { block_count: blocks.size, file_size: cost },
    sheets: fingerprints.sheets_of(loose),
    checksums: all.map(piece => pieces.checksum(piece.bytes)),
  }
}
