// What pack prints.
import ./grouping/refining { Trials }

// Some blocks, and how much of the archive they take. In a report that includes the lookup table.
pub data Stage { block_count: Size = 0, file_size: Size = 0 }

pub fn Stage.add(edit self, other: Stage) {
  @block_count += other.block_count
  @file_size += other.file_size
}

pub fn Stage.with_table(self, table_size: Size) -> Stage {
  Stage { ..self, file_size: @file_size + table_size }
}

pub data Report {
  article_count: Size,
  unpacked_size: Int,
  limit: Size,
  alphabetical: Stage,
  gathered: Stage,
  written: Stage,
  trials: Trials,
}

// Nobody is worse off than if they'd grouped the articles alphabetically, and each move or swap
// that was kept saved at least a byte more.
pub spec fn Report.is_no_worse(self) -> Bool {
  @written.file_size <= @alphabetical.file_size - @trials.kept
}

pub fn Report.text(self) -> Text {
  saved = @alphabetical.file_size - @written.file_size
  percent = 100.0 * F64(saved) / F64(@alphabetical.file_size)
  lines = [
    "{counted(@article_count, "article")}, {counted(@unpacked_size, "byte")}, "
      + "in blocks of at most {counted(@limit, "byte")}",
    row("grouping", "blocks", "archive bytes"),
    @alphabetical.row("alphabetical"),
    @gathered.row("by fingerprints"),
    @written.row("after moves"),
    "moves and swaps: {@trials.tried.with_commas()} tried, {@trials.kept.with_commas()} kept",
    "{counted(saved, "byte")} ({percent.to_fixed(1)}%) smaller than alphabetical",
  ]

  lines.join("\n")
}

fn Stage.row(self, title: Str) -> Text {
  row(title, @block_count.with_commas(), @file_size.with_commas())
}

fn row(title: Str, blocks: Str, bytes: Str) -> Text {
  "  {title.pad_end(16)}{blocks.pad_start(10)}{bytes.pad_start(16)}"
}

fn counted(count: Int, noun: Str) -> Text {
  if count == 1 { "1 {noun}" } else { "{count.with_commas()} {noun}s" }
}
