// The first reading of a collection, which learns all that's needed to plan its blocks.
import cores
import parallel
import ./coder/coder
import ./collections { Collection }
import ./frames
import ./grouping/fingerprints { Sheet }
import ./pieces
import ./plans { Batch }
import ./reports { Stage }

pub data Survey {
  alphabetical: Stage = Stage {},
  sheets: List<Sheet> = [],
  checksums: List<u32> = [],  // Each piece's, by its id, for later readings to match.
}

pub fn Survey.of(collection: Collection) -> Survey {
  cores.fold(
    plans.alphabetical(collection.catalog),
    :in_order,
    Survey {},
    batch => survey_batch(collection, batch),
    (edit whole, take part) => {
      whole.alphabetical.add(part.alphabetical)
      whole.sheets.append(part.sheets)
      whole.checksums.append(part.checksums)
    },
  )
}

fn survey_batch(collection: Collection, batch: Batch) -> Survey {
  ids = batch.blocks.flatten()
  bytes = collection.read(ids)
  var blocks = List<[u8]>(), start = 0
  for members in batch.blocks {
    end = start + collection.catalog.size_of(members)
    blocks.push(bytes[start..end])
    start = end
  }

  cost = parallel.map(blocks, block => coder.packed_size(block) + frames.overhead).sum()
  all = collection.catalog.pieces_in(batch.blocks, bytes).flatten()

  // A piece that fills a block can't have a partner.
  loose = all.filter(piece => piece.bytes.size < collection.catalog.limit)
  Survey {
    alphabetical: Stage { block_count: blocks.size, file_size: cost },
    sheets: fingerprints.sheets_of(loose),
    checksums: all.map(piece => pieces.checksum(piece.bytes)),
  }
}
