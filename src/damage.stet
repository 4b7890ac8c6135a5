// The ways in which bytes can fail to be an archive. Every layer of the reader fails with these.

pub table Damage | message: Str {
  not_an_archive | "it isn't an archive of articles"
  cut_short      | "it's damaged: some of it is missing"
  extra_bytes    | "it's damaged: it has bytes after its end"
  bad_checksum   | "it's damaged: a checksum is wrong"
  bad_coding     | "it's damaged: some packed data can't be unpacked"
  over_limit     | "it's damaged: a block is larger than the size limit"
  bad_table      | "it's damaged: the lookup table is wrong"
}
