// The outer layer of an archive: numbered frames of bytes, any of which can be read and checked
// without the others. Numbers are little-endian.
//
//   8 bytes        "TOGETHR2"
//   8 bytes        where the frames end
//   8 bytes        how many frames there are
//   the frames     each its contents, and then a CRC-32 of its number and its contents
//   8 bytes each   the offset at which each frame starts, and then where the last one ends
//
// The first version, which is only read, has "TOGETHR1", the offsets, and then the frames. There
// the first offset says where the offsets end, and so how many frames there are.
import crc
import file_changes
import io
import ./damage { Damage }
import ./drafts { Draft }

pub table Version | magic: Str {
  first           | "TOGETHR1"
  second          | "TOGETHR2"
}

const magic_size = 8
const offset_size = 8
const head_size = magic_size + 2 * offset_size
const checksum_size = 4

// The size of a file with no frames, and what each frame adds besides its contents.
pub const empty_size = head_size + offset_size
pub const overhead = offset_size + checksum_size

// Where a new archive goes.
pub type Sink = file(file_changes.Writer) | memory(List<u8>)

// Returns how many bytes have been added.
pub fn Sink.size(self) -> Size {
  match self {
    :file(file) => file.position()
    :memory(held) => held.size
  }
}

fn Sink.add(edit self, bytes: [u8]) {
  claim if succeeds { @size() == old @size() + bytes.size }

  match edit self {
    :file(file) => file.add(bytes)
    :memory(held) => held.extend(bytes)
  }
}

fn Sink.rewrite_start(edit self, bytes: [u8]) {
  claim if succeeds { @size() == old @size() }

  match edit self {
    :file(file) => file.rewrite(0, bytes)
    :memory(held) => held[..bytes.size].copy_from(bytes)
  }
}

pub fn Sink.into_file(take self) -> file_changes.Writer {
  :file(file) = take self else panic("only a sink that was made from a file is asked for it")
  file
}

pub fn Sink.into_bytes(take self) -> List<u8> {
  :memory(held) = take self else panic("only a sink in memory is asked for its bytes")
  held
}

pub type Writer { sink: Sink, offsets: List<u8> = [], pub readonly count: Size = 0 }

// The size that the file would have if it were finished now.
pub spec fn Writer.file_size(self) -> Int { @sink.size() + @offsets.size + offset_size }

pub fn Writer.new(take sink: Sink) -> Writer {
  require sink.size() == 0
  claim if succeeds { result.count == 0 and result.file_size() == empty_size }

  sink.add([u8(0); head_size])
  Writer { sink }
}

pub fn Writer.add(edit self, contents: [u8]) {
  claim if succeeds {
    @count == old @count + 1 and @file_size() == old @file_size() + contents.size + overhead
  }

  @offsets.put_le64(u64(@sink.size()))
  @sink.add(contents)
  @sink.add(checksum(@count, contents).le_bytes())
  @count += 1
}

pub fn Writer.finish(take self) -> Sink {
  claim if succeeds { result.size() == old @file_size() }

  end = u64(@sink.size())
  @sink.add(@offsets)
  @sink.add(end.le_bytes())
  @sink.rewrite_start(concat([Version.second.magic, end.le_bytes(), u64(@count).le_bytes()]))
  @sink
}

// The number is included so that one whole frame can't pass for another.
fn checksum(number: Size, contents: [u8]) -> u32 {
  crc.crc32(crc.crc32(0, u64(number).le_bytes()), contents)
}

// An archive on a disk, or one that hasn't been saved yet.
pub type Source = file(io.File) | draft(Draft) | memory([u8])

fn Source.size(self) -> Size {
  match self {
    :file(file) => file.size()
    :draft(draft) => draft.size()
    :memory(bytes) => bytes.size
  }
}

fn Source.read(self, start: Int, end: Int) -> List<u8> {
  match self {
    :file(file) => file.read_exact(start, end - start) else fail Damage.cut_short
    :draft(draft) => draft.read_exact(start, end - start) else fail Damage.cut_short
    :memory(bytes) => bytes.slice(start, end) else fail Damage.cut_short
  }
}

pub type Reader {
  source: Source,
  file_size: Size,
  offsets_start: Size,
  pub readonly version: Version,
  pub readonly count: Size,
}

pub fn Reader.open(take source: Source) -> Reader {
  file_size = source.size()
  head = source.read(0, min(head_size, file_size))
  version =
    Version.all.first_where(known => head.starts_with(known.magic)) else fail Damage.not_an_archive
  first = offset_at(head, magic_size, file_size)
  (offsets_start, offsets_end, frames_end) = match version {
    :first => (magic_size, first, file_size)
    :second => {
      end = first + (offset_at(head, magic_size + offset_size, file_size) + 1) * offset_size
      if end < file_size { fail Damage.extra_bytes }
      (first, end, first)
    }
  }

  count = Size.of((offsets_end - offsets_start) / offset_size - 1) else fail Damage.bad_table
  last = offsets_start + count * offset_size
  if offset_at(source.read(last, last + offset_size), 0, file_size) != frames_end {
    fail Damage.extra_bytes
  }

  Reader { source, file_size, offsets_start, version, count }
}

fn offset_at(bytes: [u8], at: Int, file_size: Size) -> Size {
  offset = bytes.le64(at) else fail Damage.cut_short
  if offset > file_size { fail Damage.cut_short }
  Int(offset)
}

pub fn Reader.frame(self, number: Int) -> List<u8> {
  if not 0 <= number < @count { fail Damage.bad_table }
  at = @offsets_start + number * offset_size
  offsets = @source.read(at, at + 2 * offset_size)
  start = offset_at(offsets, 0, @file_size)
  end = offset_at(offsets, offset_size, @file_size)
  size = Size.of(end - start - checksum_size) else fail Damage.bad_table

  var frame = @source.read(start, end)
  if frame.load_le32(size) != checksum(number, frame[..size]) { fail Damage.bad_checksum }
  frame.truncate(size)
  frame
}
