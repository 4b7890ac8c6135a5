// A block is packed by itself, as literal bytes and repeats. One that wouldn't shrink is a 0 byte
// and then the block. Any other is:
//
//   varint        its unpacked size, which isn't 0
//   varint        how many literals it has
//   6 varints     the size of each stream
//   4 codes       for literals, tokens, long counts and distances, as huffman.stet describes them
//   4 streams     the literals, which are dealt to the streams in turn
//   a stream      a token for each repeat
//   a stream      each repeat's distance, as a number
//
// The codes together, and each stream, are padded to whole bytes. Separate streams can be decoded
// at the same time, with no branch between a literal and a repeat.
//
// A token's low four bits count the literals before the repeat, and its high four are the repeat's
// length less 5. A count of 15 is a long one, and the rest of it follows the token, as a number.
// A number is its bucket's symbol and then the bucket's extra bits. A distance of 0 means the same
// as the last repeat's, or 1 for the first. The literals that are left come after the last repeat.
import cursor
import leb128
import cursor/low_bits
import /src/damage { Damage }
import ./huffman { Code }

pub const literal_streams = 4
pub const token_stream = 4
pub const distance_stream = 5
pub const stream_count = 6

// The longest bit string in each code.
pub const literal_bits = 11
pub const token_bits = 10
pub const bucket_bits = 8

pub const long_count = 15

// A number is split into a bucket, which is Huffman coded, and extra bits, which aren't. 0 to 3
// have a bucket each, and after that there are two for each power of two.
pub const bucket_count = 64
pub type Bucket = Int where 0 <= it < bucket_count
pub data Bucketed { bucket: Bucket, extra: u32, extra_bits: Int where 0 <= it <= 30 }

pub fn extra_bits(bucket: Bucket) -> Size { max(bucket / 2 - 1, 0) }

pub fn first_in(bucket: Bucket) -> Size { (bucket - 2 * extra_bits(bucket)) << extra_bits(bucket) }

pub inline fn bucketed(number: u32) -> Bucketed {
  bits = (number | 2).bit_width() - 2
  extra = number & ((u32(1) << bits) - 1)
  Bucketed { bucket: 2 * bits + Int(number >> bits), extra, extra_bits: bits }
}

// All that comes between a block's size and its streams.
pub data Header {
  literal_count: Size,
  stream_sizes: [Size; stream_count],
  literals: Code,
  tokens: Code,
  long_counts: Code,
  distances: Code,
}

pub spec fn Header.is_sound(self) -> Bool {
  @literals.is_complete(literal_bits)
    and @tokens.is_complete(token_bits)
    and is_for_buckets(@long_counts)
    and is_for_buckets(@distances)
}

pub spec fn is_for_buckets(code: Code) -> Bool {
  code.is_complete(bucket_bits)
    and every symbol in bucket_count..huffman.symbol_count { code.lengths[symbol] == 0 }
}

pub fn Header.write(self, size: Size) -> List<u8> {
  var numbers = List<u8>()
  numbers.reserve(256)
  leb128.put(edit numbers, u64(size))
  leb128.put(edit numbers, u64(@literal_count))
  for stream_size in @stream_sizes { leb128.put(edit numbers, u64(stream_size)) }
  var output = low_bits.Writer.append_to(numbers)
  @literals.write(edit output)
  @tokens.write(edit output)
  @long_counts.write(edit output)
  @distances.write(edit output)
  output.finish()
}

// Returns the header that `bytes` starts with, and the bytes after it.
pub fn Header.read(bytes: [u8]) -> (Header, [u8]) fails Damage {
  claim never panics
  claim if succeeds { result.0.is_sound() }

  var input = cursor.new(bytes), stream_sizes: [Size; stream_count] = [0; stream_count]
  {
    literal_count = input.varint_size()
    for edit size in stream_sizes { size = input.varint_size() }
    var bits = low_bits.reader(input.rest)
    literals = Code.read(edit bits, huffman.symbol_count, literal_bits)
    tokens = Code.read(edit bits, huffman.symbol_count, token_bits)
    long_counts = Code.read(edit bits, bucket_count, bucket_bits)
    distances = Code.read(edit bits, bucket_count, bucket_bits)
    header = Header { literal_count, stream_sizes, literals, tokens, long_counts, distances }
    (header, bytes.last_items(bits.remaining() / 8))
  } catch cursor.Error(_) {
    fail Damage.cut_short
  }
}
