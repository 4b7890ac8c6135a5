// The outer layer of an archive: numbered frames of bytes, any of which can be read and checked
// without the others. Numbers are little-endian.
//
//   8 bytes        "TOGETHR1"
//   8 bytes each   the offset at which each frame starts, and then the size of the file
//   the frames     each its contents, and then a CRC-32 of its number and its contents
//
// The first offset says where the offsets end, and so how many frames there are.
import crc
import io
import ./damage { Damage }

const magic = "TOGETHR1"
const offset_size = 8
const checksum_size = 4

// The size of a file with no frames, and what each frame adds besides its contents.
pub const empty_size = magic.size + offset_size
pub const overhead = offset_size + checksum_size

pub fn write(frames: [List<u8>]) -> List<u8> {
  claim result.size == empty_size + frames.sum(frame => frame.size + overhead)

  var file = copy magic.bytes, offset = empty_size + frames.size * offset_size
  for frame in frames {
    file.put_le64(u64(offset))
    offset += frame.size + checksum_size
  }

  file.put_le64(u64(offset))
  for number, frame in frames {
    invariant file.size
      == empty_size
        + (frames.size - number) * offset_size
        + frames[..number].sum(done => done.size + overhead)

    file.extend(frame)
    file.put_le32(checksum(number, frame))
  }

  file
}

// The number is included so that one whole frame can't pass for another.
fn checksum(number: Size, contents: [u8]) -> u32 {
  crc.crc32(crc.crc32(0, u64(number).le_bytes()), contents)
}

// An archive on a disk, or one that hasn't been saved yet.
pub type Source = file(io.File) | memory([u8])

fn Source.size(self) -> Int {
  match self {
    :file(file) => file.size()
    :memory(bytes) => bytes.size
  }
}

fn Source.read(self, start: Int, end: Int) -> List<u8> {
  match self {
    :file(file) => file.read_exact(start, end - start) else fail Damage.cut_short
    :memory(bytes) => bytes.slice(start, end) else fail Damage.cut_short
  }
}

pub type Reader { source: Source, file_size: Int, pub readonly count: Size = 0 }

pub fn Reader.open(take source: Source) -> Reader {
  file_size = source.size()
  if file_size < magic.size or source.read(0, magic.size) != magic.bytes {
    fail Damage.not_an_archive
  }

  var reader = Reader { source, file_size }
  reader.count = Size.of((reader.offset(0) - empty_size) / offset_size) else fail Damage.bad_table
  if reader.offset(reader.count) != file_size { fail Damage.extra_bytes }
  reader
}

fn Reader.offset(self, number: Size) -> Size {
  start = magic.size + number * offset_size
  offset = @source.read(start, start + offset_size).load_le64(0)
  if offset > @file_size { fail Damage.cut_short }
  Int(offset)
}

pub fn Reader.frame(self, number: Int) -> List<u8> {
  if not 0 <= number < @count { fail Damage.bad_table }
  start = @offset(number)
  end = @offset(number + 1)
  size = Size.of(end - start - checksum_size) else fail Damage.bad_table

  var frame = @source.read(start, end)
  if frame.load_le32(size) != checksum(number, frame[..size]) { fail Damage.bad_checksum }
  frame.truncate(size)
  frame
}
