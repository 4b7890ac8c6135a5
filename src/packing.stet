// The steps from a collection to an archive:
//
//   1. Packer.new surveys the articles, and plans blocks of related ones.
//   2. Packer.write packs and writes the plan's batches, and then the lookup table. If the blocks
//      turn out no better than alphabetical ones, Packer.try_plans starts again with those.
//   3. Packer.approve reads the archive back, and checks that the folder hasn't changed.
import cores
import io
import system { Disk }
import ./archive { Finished }
import ./collections { Collection }
import ./drafts
import ./frames { Sink, Source }
import ./grouping/fingerprints { Index, PrintTable, Prints }
import ./grouping/partners
import ./grouping/refining { Trials }
import ./layouts { Layout }
import ./lookup { Table }
import ./pieces { Piece }
import ./plans { Batch }
import ./reports { Report, Stage }
import ./surveys { Survey }
import ./verifying

// The new archive doesn't give its articles back, so it hasn't been saved.
pub data Unfaithful {}

// Saves the archive, a batch at a time. `effort` is how many moves and swaps may be tried for each
// block.
pub fn pack_to_file(collection: Collection, effort: u16, to: Path) -> Report {
  claim never uses files except [files.read, Packer.write_file]
  claim if succeeds { result.is_no_worse() }

  // It's compared with the size that an alphabetical archive would really have.
  spec catalog = collection.catalog
  claim every texts: List<List<u8>> {
    if succeeds and collection.holds(texts) {
      result.alphabetical.file_size == archive.size_of(
        plans.cost_of(plans.alphabetical(catalog), catalog, texts),
        Table.of(catalog),
      )
    }
  }

  var planned = Packer.new(collection, effort)
  planned.try_plans(packer => packer.write_file(to))
}

// The same steps and checks, for /dev/null and the tests. It returns the archive's bytes.
pub fn pack_to_memory(collection: Collection, effort: u16) -> (List<u8>, Report) {
  claim if succeeds {
    result.0.size == result.1.written.file_size and result.1.is_no_worse()
  }

  // It's compared with the size that an alphabetical archive would really have.
  spec catalog = collection.catalog
  claim every texts: List<List<u8>> {
    if succeeds and collection.holds(texts) {
      result.1.alphabetical.file_size == archive.size_of(
        plans.cost_of(plans.alphabetical(catalog), catalog, texts),
        Table.of(catalog),
      )
    }
  }

  var planned = Packer.new(collection, effort), file = List<u8>()
  report = planned.try_plans(packer => packer.write_memory(edit file))

  // So what's left to show is that the survey measured the alphabetical blocks rightly.
  prove report.alphabetical.file_size
    == archive.size_of(planned.alphabetical.file_size, Table.of(catalog))

  (file, report)
}

type Packer {
  collection: read Collection,
  effort: u16,
  checksums: List<u32>,
  prints: PrintTable,
  alphabetical: Stage,  // As the survey measured it.
  grouping: Grouping,
  plan: List<Batch>,
}
  claim plans.is_plan_for(@plan, @collection.catalog)

// How the plan's blocks were filled.
type Grouping = gathered | alphabetical

fn Packer.new(collection: read Collection, effort: u16) -> Packer {
  Survey { alphabetical, sheets, checksums } = take Survey.of(collection)
  index = Index.of(sheets)
  prints = PrintTable.of(index, collection.catalog.spans.size)
  pairs = partners.closest_pairs(index, prints.by_piece())
  plan = plans.gathered(collection.catalog, pairs)
  Packer { collection, effort, checksums, prints, alphabetical, grouping: :gathered, plan }
}

// Gathering didn't beat alphabetical grouping. That's only known once its blocks have been written.
data GatheringLost { gathered: Stage }

// Calls `attempt`, and if gathering loses, calls it again with the alphabetical plan.
inline fn Packer.try_plans<E>(
  edit self,
  attempt: fn(Packer) -> Written fails GatheringLost | E,
) -> Report fails E {
  written = attempt(self) catch GatheringLost(lost) {
    @grouping = :alphabetical
    @plan = plans.alphabetical(@collection.catalog)
    again = attempt(self) catch GatheringLost(_) { panic("gathering isn't tried twice") }
    return @report(lost.gathered, again)
  }

  @report(written.totals.before, written)
}

// What an archive came to. `table_size` is all of it but the blocks.
data Written { totals: Totals, table_size: Size }

spec fn Written.file_size(self) -> Int { @totals.after.file_size + @table_size }

// Whether it has this collection's table, and began with blocks no larger than alphabetical ones.
spec fn Packer.could_write(self, written: Written) -> Bool {
  written.table_size == archive.size_of(0, Table.of(@collection.catalog))
    and written.totals.before.file_size <= @alphabetical.file_size
}

fn Packer.report(self, gathered: Stage, written: Written) -> Report {
  Written { totals, table_size } = written
  Report {
    article_count: @collection.catalog.articles.size,
    unpacked_size: @collection.catalog.articles.sum(article => article.size),
    limit: @collection.catalog.limit,
    alphabetical: @alphabetical.with_table(table_size),
    gathered: gathered.with_table(table_size),
    written: totals.after.with_table(table_size),
    trials: totals.trials,
  }
}

fn Packer.write_file(self, to: Path) -> Written {
  claim if succeeds { @could_write(result) }

  // A draft takes the archive's name only once its articles have been read back from it.
  claim before Disk.publish(_, _, _) {
    last verifying.reads_back(source, catalog, checksums) returned true
      and (catalog, checksums) == (@collection.catalog, @checksums[..])
      and source is :draft(_)
  }

  // Nothing is written to it after that.
  claim before Packer.write(_, _) { verifying.reads_back never called }
  claim never uses files except [files.read, drafts.save, Packer.write]

  // Nor does it take that name until the folder is found unchanged, after the last reading.
  claim before Disk.publish(_, _, _) { last Collection.confirm_unchanged returned _ }
  claim before Packer.write(_, _) { Collection.confirm_unchanged never called }

  var saved: Written? = none

  // allow(unused-provider): the provider only has to see std make the draft.
  drafts.save(
    to,
    (edit file) => {
      (sink, written) = @write(:file(file.take()))
      file = sink.into_file()
      saved = written
    },
    draft => @approve(:draft(draft)),
  )

  saved else panic("a save calls its function")
}

fn Packer.write_memory(self, edit file: List<u8>) -> Written {
  claim if succeeds { @could_write(result) and file.size == result.file_size() }

  (sink, written) = @write(:memory([]))
  file = sink.into_bytes()
  @approve(:memory(file))
  written
}

// Fails unless the finished archive reads back, and the folder is still as it was.
fn Packer.approve(self, take source: Source) {
  // It reads no article.
  claim io.Folder.read never called and io.Folder.open never called

  if not verifying.reads_back(source, @collection.catalog, @checksums) { fail Unfaithful {} }
  @collection.confirm_unchanged()
}

fn Packer.write(self, take sink: Sink) -> (Sink, Written) {
  claim if succeeds {
    @could_write(result.1) and result.0.size() == result.1.file_size()
  }

  prints = @prints.by_piece()
  Progress { writer, totals, batches } = take cores.fold(
    @plan,
    :in_order,
    Progress { writer: archive.Writer.new(sink, @collection.catalog.spans.size) },
    batch => @pack_batch(batch, prints),
    (edit so_far, take packed) => so_far.add(packed),
  )

  // So each piece has been written once, since the plan has it once.
  prove batches == @plan

  @compare_with_alphabetical(totals.before)
  filled = writer.finish(Table.of(@collection.catalog))
  table_size = filled.size() - totals.after.file_size
  (filled, Written { totals, table_size })
}

// Fails unless the plan's blocks, before any moves, are good enough to keep.
fn Packer.compare_with_alphabetical(self, planned: Stage) {
  claim if succeeds { planned.file_size <= @alphabetical.file_size }

  match @grouping {
    :gathered => if planned.file_size >= @alphabetical.file_size {
      fail GatheringLost { gathered: planned }
    }
    // The survey measured these very blocks, unless an article changed and kept its checksum.
    :alphabetical => if planned != @alphabetical { fail @collection.folder_changed() }
  }
}

// The batches that have been written so far.
type Progress {
  writer: archive.Writer,
  totals: Totals = Totals {},
  batches: ProofOnly<List<Batch>> = proof_only([]),
}
  claim if @writer.is_intact {
    (every id: u32 {
      @writer.copies(id) == @batches.sum(batch => batch.copies(id))
    }) and @writer.blocks.sum(block => block.cost()) == @totals.after.file_size
  }

fn Progress.add(edit self, packed: Packed) {
  claim @writer.places.size == old @writer.places.size
  claim if succeeds {
    @writer.is_intact == old @writer.is_intact and @batches == old @batches + [packed.batch]
  }

  for at, block in packed.blocks {
    invariant @writer.places.size == old @writer.places.size
      and @writer.is_intact == old @writer.is_intact
    invariant identical(@writer.blocks, old @writer.blocks + packed.blocks[..at])

    @writer.add(block)
  }

  @totals.add(packed.totals)
  @batches = proof_only(@batches + [packed.batch])
}

// Some blocks before and after their moves.
type Totals { before: Stage = Stage {}, after: Stage = Stage {}, trials: Trials = Trials {} }
  claim @after.file_size <= @before.file_size - @trials.kept

fn Totals.add(edit self, other: Totals) {
  @before.add(other.before)
  @after.add(other.after)
  @trials.tried += other.trials.tried
  @trials.kept += other.trials.kept
}

// A batch that's ready to be written.
type Packed { batch: ProofOnly<Batch>, blocks: List<Finished>, totals: Totals }
  claim every id: u32 { @blocks.sum(block => block.copies(id)) == @batch.copies(id) }
  claim @blocks.sum(block => block.cost()) == @totals.after.file_size

fn Packer.pack_batch(self, batch: Batch, prints: [Prints]) -> Packed {
  proved require batch.fits(@collection.catalog)
  claim if succeeds { result.batch == batch }

  // Each piece's offset leads to the bytes that it has in its article.
  claim every texts: List<List<u8>> {
    if succeeds and @collection.holds(texts) {
      every block in result.blocks {
        every (id, offset) in block.offsets {
          appears_at(block.unpacked, @collection.catalog.bytes_of(id, texts), offset)
        }
      }
    }
  }

  bytes = @collection.read(batch.blocks.flatten())
  groups = @collection.catalog.pieces_in(batch.blocks, bytes)
  for members in groups { @compare_with_survey(members) }

  var layout = Layout.of(groups, @collection.catalog.limit)
  prove every id: u32 {
    layout.pieces.count(piece => piece.id == id) == batch.copies(id)
  } by {
    layouts.count_by_groups(groups, piece => piece.id == id)
    prove every at, members in groups {
      members.count(piece => piece.id == id) == batch.blocks[at].count_of(id)
    }
  }

  prove every texts: List<List<u8>> {
    if @collection.holds(texts) { @collection.catalog.are_exact(layout.pieces, texts) }
  }

  before = measure(layout)
  trials = refining.refine(edit layout, prints, Int(@effort) * before.block_count, @least_gain())
  totals = Totals { before, after: measure(layout), trials }
  Packed { batch: proof_only(batch), blocks: archive.finished_blocks(layout), totals }
}

// This notices edits that leave a file's stamp as it was, as those through a mapping can.
fn Packer.compare_with_survey(self, members: [Piece]) {
  catalog = @collection.catalog
  for piece in members {
    if pieces.checksum(piece.bytes) != @checksums[piece.id] {
      fail @collection.article_changed(catalog.articles[catalog.spans[piece.id].article].name)
    }
  }
}

// Trying a change costs as much as packing two blocks, so it has to promise a fair share of one.
fn Packer.least_gain(self) -> Size { @collection.catalog.limit.ceil_div(12 * Int(@effort) + 1) }

fn measure(layout: Layout) -> Stage {
  Stage { block_count: layout.block_count(), file_size: layout.cost() }
}
