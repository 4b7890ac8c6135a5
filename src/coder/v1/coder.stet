// Unpacks the blocks of the first format, which is still read but no longer written.
//
// A block that wouldn't shrink is a 0 byte and then the block. Any other is, lowest bit first:
//
//   varint     its unpacked size, which isn't 0
//   two codes  for tokens and for distances, as huffman.read_lengths reads them
//   tokens     each a literal byte, or 256 plus the bucket of a repeat's length less 4
//
// A repeat's token is followed by the bucket's extra bits, and then by its distance's bucket and
// extra bits. A distance of 0 means the same as the last repeat's, or 1 for the first.
import cursor
import cursor/low_bits
import /src/damage { Damage }
import ./huffman

pub const min_length = 4
pub const bucket_count = 64
pub const token_count = 256 + bucket_count

// Unpacks a block. One that says it's larger than the limit is refused before anything is done.
pub fn unpack(packed: [u8], limit: Size) -> List<u8> fails Damage {
  claim never panics
  claim if succeeds { result.size <= limit }

  var input = cursor.new(packed)
  size = input.varint_size() catch _ { fail Damage.bad_coding }
  if size == 0 {
    if input.rest.size > limit { fail Damage.over_limit }
    return input.rest
  }

  if size > limit { fail Damage.over_limit }
  decode(input.rest, size) catch cursor.Error(_) { fail Damage.cut_short }
}

fn decode(coded: [u8], size: Size) -> List<u8> {
  claim if succeeds { result.size == size }

  var input = low_bits.reader(coded)
  tokens = huffman.Decoder.read(edit input, token_count)
  distances = huffman.Decoder.read(edit input, bucket_count)
  var block = List.filled(size, u8(0)), at = 0, distance = 1
  while at < size {
    token = tokens.read_symbol(edit input)
    if token < 256 {
      block[at] = u8(token)
      at += 1
      continue
    }

    length = min_length + read_number(token - 256, edit input)
    bucket = distances.read_symbol(edit input)
    new_distance = read_number(bucket, edit input)
    if new_distance != 0 { distance = new_distance }
    if distance > at or length > size - at { fail Damage.bad_coding }

    if distance >= length {
      block.copy_items(at - distance, at, length)
    } else {
      for to in at..at + length { block[to] = block[to - distance] }
    }

    at += length
  }

  if input.remaining() >= 8 { fail Damage.bad_coding }
  block
}

// A number is split into a bucket, which is Huffman coded, and extra bits, which aren't. 0 to 3
// have a bucket each, and after that there are two for each power of two.
pub type Bucket = Int where 0 <= it < bucket_count

pub fn extra_bits(bucket: Bucket) -> Size { max(bucket / 2 - 1, 0) }

fn first_in(bucket: Bucket) -> Size { (bucket - 2 * extra_bits(bucket)) << extra_bits(bucket) }

inline fn read_number(symbol: Size, edit input: low_bits.Reader) -> Size {
  bucket = Bucket.of(symbol) else fail Damage.bad_coding
  first_in(bucket) + input.unsigned(extra_bits(bucket))
}
