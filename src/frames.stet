// The outer layer of an archive: numbered frames of bytes, any of which can be read and checked
// without the others. Numbers are little-endian.
//
//   8 bytes        "TOGETHR3"
//   8 bytes        where the frames end
//   8 bytes        how many frames there are
//   8 bytes        the edition, which is a hash of all the frames
//   the frames
//   12 bytes each  the offset at which each frame starts, and then its checksum
//   8 bytes        where the last frame ends
//
// A checksum covers the frame's contents, its number and the edition, so that no frame can pass for
// another, from this archive or any other. The checksums come last because the edition isn't known
// until then.
//
// Two earlier versions are only read. They have no edition, and each frame ends with a CRC-32 of
// its number and its contents, in place of the checksum after its offset. Otherwise the second is
// the same. The first has its magic, the offsets, and then the frames. There the first offset says
// where the offsets end, and so how many frames there are.
import crc
import file_changes
import io
import xxh
import ./damage { Damage }
import ./drafts { Draft }

pub table Version | magic: Str {
  first           | "TOGETHR1"
  second          | "TOGETHR2"
  third           | "TOGETHR3"
}

const magic_size = 8
const offset_size = 8
const edition_start = magic_size + 2 * offset_size
const head_size = edition_start + 8
const checksum_size = 4

// How far it is from one frame's offset to the next one's.
table Version.stride(self) -> Size {
  :first or :second => offset_size
  :third            => offset_size + checksum_size
}

// The size of a file with no frames, and what each frame adds besides its contents.
pub const empty_size = head_size + offset_size
pub const overhead = offset_size + checksum_size

// Where a new archive goes.
pub type Sink = file(file_changes.Writer) | memory(List<u8>)

// Returns how many bytes have been added.
pub fn Sink.size(self) -> Size {
  match self {
    :file(file) => file.position()
    :memory(held) => held.size
  }
}

fn Sink.add(edit self, bytes: [u8]) {
  claim if succeeds { @size() == old @size() + bytes.size }

  match edit self {
    :file(file) => file.add(bytes)
    :memory(held) => held.extend(bytes)
  }
}

fn Sink.rewrite_start(edit self, bytes: [u8]) {
  claim if succeeds { @size() == old @size() }

  match edit self {
    :file(file) => file.rewrite(0, bytes)
    :memory(held) => held[..bytes.size].copy_from(bytes)
  }
}

pub fn Sink.into_file(take self) -> file_changes.Writer {
  :file(file) = take self else panic("only a sink that was made from a file is asked for it")
  file
}

pub fn Sink.into_bytes(take self) -> List<u8> {
  :memory(held) = take self else panic("only a sink in memory is asked for its bytes")
  held
}

pub type Writer { sink: Sink, added: List<Added> = [], pub readonly count: Size = 0 }

// What's kept of a frame until its checksum can be worked out.
data Added { start: u64, hash: u64 }

// The size that the file would have if it were finished now.
pub spec fn Writer.file_size(self) -> Int { @sink.size() + @added.size * overhead + offset_size }

pub fn Writer.new(take sink: Sink) -> Writer {
  require sink.size() == 0
  claim if succeeds { result.count == 0 and result.file_size() == empty_size }

  sink.add([u8(0); head_size])
  Writer { sink }
}

pub fn Writer.add(edit self, contents: [u8]) {
  claim if succeeds {
    @count == old @count + 1 and @file_size() == old @file_size() + contents.size + overhead
  }

  @added.push(Added { start: u64(@sink.size()), hash: hash_of(@count, contents) })
  @sink.add(contents)
  @count += 1
}

pub fn Writer.finish(take self) -> Sink {
  claim if succeeds { result.size() == old @file_size() }

  end = u64(@sink.size())
  var edition = u64(0)
  for frame in @added { edition = combine(edition, frame.hash) }
  for frame in @added {
    @sink.add(frame.start.le_bytes())
    @sink.add(checksum(edition, frame.hash).le_bytes())
  }

  @sink.add(end.le_bytes())
  @sink.rewrite_start(concat([
    Version.third.magic,
    end.le_bytes(),
    u64(@count).le_bytes(),
    edition.le_bytes(),
  ]))
  @sink
}

// A CRC wouldn't do. It can't tell apart articles of one size that end with their own CRC.
fn hash_of(number: Size, contents: [u8]) -> u64 { xxh.xxh64(contents, seed: u64(number)) }

fn combine(seed: u64, hash: u64) -> u64 { xxh.xxh64(hash.le_bytes(), seed) }

fn checksum(edition: u64, hash: u64) -> u32 { u32.wrap(combine(edition, hash)) }

fn earlier_checksum(number: Size, contents: [u8]) -> u32 {
  crc.crc32(crc.crc32(0, u64(number).le_bytes()), contents)
}

// An archive on a disk, or one that hasn't been saved yet.
pub type Source = file(io.File) | draft(Draft) | memory([u8])

fn Source.size(self) -> Size {
  match self {
    :file(file) => file.size()
    :draft(draft) => draft.size()
    :memory(bytes) => bytes.size
  }
}

fn Source.read(self, start: Int, end: Int) -> List<u8> {
  match self {
    :file(file) => file.read_exact(start, end - start) else fail Damage.cut_short
    :draft(draft) => draft.read_exact(start, end - start) else fail Damage.cut_short
    :memory(bytes) => bytes.slice(start, end) else fail Damage.cut_short
  }
}

pub type Reader {
  source: Source,
  file_size: Size,
  offsets_start: Size,
  edition: u64?,  // The earlier versions have none.
  pub readonly version: Version,
  pub readonly count: Size,
}

pub fn Reader.open(take source: Source) -> Reader {
  file_size = source.size()
  head = source.read(0, min(head_size, file_size))
  version =
    Version.all.first_where(known => head.starts_with(known.magic)) else fail Damage.not_an_archive
  stride = version.stride()
  first = offset_at(head, magic_size, file_size)
  (offsets_start, offsets_end, frames_end) = match version {
    :first => (magic_size, first, file_size)
    :second | :third => {
      end = first + offset_at(head, magic_size + offset_size, file_size) * stride + offset_size
      if end < file_size { fail Damage.extra_bytes }
      (first, end, first)
    }
  }

  count = Size.of((offsets_end - offsets_start - offset_size).floor_div(stride))
    else fail Damage.bad_table
  last = offsets_start + count * stride
  if offset_at(source.read(last, last + offset_size), 0, file_size) != frames_end {
    fail Damage.extra_bytes
  }

  edition: u64? = match version {
    :first | :second => none
    :third => head.le64(edition_start) else fail Damage.cut_short
  }

  Reader { source, file_size, offsets_start, edition, version, count }
}

fn offset_at(bytes: [u8], at: Int, file_size: Size) -> Size {
  offset = bytes.le64(at) else fail Damage.cut_short
  if offset > file_size { fail Damage.cut_short }
  Int(offset)
}

pub fn Reader.frame(self, number: Int) -> List<u8> {
  if not 0 <= number < @count { fail Damage.bad_table }
  stride = @version.stride()
  at = @offsets_start + number * stride
  offsets = @source.read(at, at + stride + offset_size)
  start = offset_at(offsets, 0, @file_size)
  end = offset_at(offsets, stride, @file_size)
  edition = @edition else return @earlier_frame(number, start, end)
  if end < start { fail Damage.bad_table }

  frame = @source.read(start, end)
  if offsets.le32(offset_size) != checksum(edition, hash_of(number, frame)) {
    fail Damage.bad_checksum
  }

  frame
}

fn Reader.earlier_frame(self, number: Size, start: Size, end: Size) -> List<u8> {
  size = Size.of(end - start - checksum_size) else fail Damage.bad_table

  var frame = @source.read(start, end)
  if frame.load_le32(size) != earlier_checksum(number, frame[..size]) { fail Damage.bad_checksum }
  frame.truncate(size)
  frame
}
