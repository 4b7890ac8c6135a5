// Reads a block in the format that format.stet describes.
import cursor/low_bits { peek_at }
import /src/damage { Damage }
import ./format { Header, literal_streams, long_count, stream_count }
import ./huffman { Code, Length }
import ./repeats { min_length }

// Short copies move this many bytes at once, and so may write past their end.
const slack = 32

// How many bits into the streams a reader is.
type Position = Int where it >= 0

// Unpacks what follows a block's size. It stops once it has `wanted` bytes, or all of them.
pub fn decode(coded: [u8], size: Size, wanted: Size) -> List<u8> fails Damage {
  require size <= repeats.max_size

  (header, streams) = Header.read(coded)
  if header.literal_count > size { fail Damage.bad_coding }
  var positions: [Position; stream_count] = [0; stream_count], ends = [0; stream_count], end = 0
  for stream, stream_size in header.stream_sizes {
    if stream_size > streams.size - end { fail Damage.cut_short }
    positions[stream] = 8 * end
    end += stream_size
    ends[stream] = end
  }

  if end < streams.size { fail Damage.bad_coding }

  // The literals wait after the room for the block, so that one list holds both ends of a copy.
  room = min(wanted, size)
  var buffer = List.filled(room + slack + header.literal_count + slack, u8(0))
  edit literals = buffer[room + slack..room + slack + header.literal_count]
  read_literals(streams, header.literals, edit positions, edit literals)
  read_repeats(streams, header, size, room, edit positions, edit buffer)
  if room == size {
    for stream, position in positions {
      if position.ceil_div(8) != ends[stream] { fail Damage.bad_coding }
    }
  }

  buffer.truncate(room)
  buffer
}

data LiteralEntry { bits: Length = 0, byte: u8 = 0 }

simd fn read_literals(
  streams: [u8],
  code: Code,
  edit positions: [Position; stream_count],
  edit literals: [u8],
) {
  proved require code.is_complete(format.literal_bits) and literals.size <= repeats.max_size
  proved require every position in positions { position <= 1 << 59 }
  claim never panics
  claim every position in positions { position <= 1 << 60 }

  var entries = [LiteralEntry {}; 1 << format.literal_bits]
  code.fill_table(format.literal_bits, edit entries, (byte, bits) => LiteralEntry { bits, byte })

  // One look at a stream has the bits of five literals.
  var at = 0
  while at + 5 * literal_streams <= literals.size {
    invariant 0 <= at <= literals.size
      and every position in positions { position <= (1 << 59) + 11 * at }

    for stream in 0..literal_streams {
      invariant every other, position in positions {
        position <= (1 << 59) + 11 * (if other < stream { at + 5 } else { at })
      }

      var word = peek_at(streams, positions[stream]), used = 0
      for turn in 0..5 {
        entry = entries[word % (1 << format.literal_bits)]
        literals[at + turn * literal_streams + stream] = entry.byte
        word >>= Int(entry.bits)
        used += entry.bits
      }

      positions[stream] += used
    }

    at += 5 * literal_streams
  }

  for left in at..literals.size {
    invariant every position in positions { position <= (1 << 59) + 11 * left }

    edit position = positions[left % literal_streams]
    entry = entries[peek_at(streams, position) % (1 << format.literal_bits)]
    literals[left] = entry.byte
    position += entry.bits
  }
}

data TokenEntry {
  bits: Length = 0,
  run: u8 where it <= long_count = 0,
  length: u8 where min_length <= it <= min_length + long_count = min_length,
  is_long: Bool = false,
}

// `bits` is the length of a bucket's symbol, and `all_bits` includes its extra bits.
data BucketEntry { first: u32 = 0, bits: Length = 0, all_bits: u8 where it < 56 = 0 }
type BucketTable = [BucketEntry; 1 << format.bucket_bits]

simd fn fill_buckets(code: Code, edit entries: BucketTable) {
  proved require format.is_for_buckets(code)
  claim never panics

  code.fill_table(format.bucket_bits, edit entries, (bucket, bits) => BucketEntry {
    first: u32(format.first_in(bucket)),
    bits,
    all_bits: u8(bits + format.extra_bits(bucket)),
  })
}

inline fn read_number(streams: [u8], edit position: Position, entries: BucketTable) -> Size {
  word = peek_at(streams, position)
  entry = entries[word % (1 << format.bucket_bits)]
  position += entry.all_bits
  entry.first + Int((word & ((u64(1) << Int(entry.all_bits)) - 1)) >> Int(entry.bits))
}

// Builds the block's first `room` bytes at the start of `buffer`.
simd fn read_repeats(
  streams: [u8],
  header: Header,
  size: Size,
  room: Size,
  edit positions: [Position; stream_count],
  edit buffer: [u8],
) {
  require buffer.size == room + slack + header.literal_count + slack
  require header.literal_count <= size, room <= size
  proved require header.is_sound() and size <= repeats.max_size
  proved require every position in positions { position <= 1 << 60 }
  claim never panics

  var tokens = [TokenEntry {}; 1 << format.token_bits]
  header.tokens.fill_table(format.token_bits, edit tokens, (token, bits) => {
    is_long = token % 16 == long_count or token / 16 == long_count
    TokenEntry { bits, run: token % 16, length: token / 16 + min_length, is_long }
  })

  var long_counts = [BucketEntry {}; 1 << format.bucket_bits]
  var distances = [BucketEntry {}; 1 << format.bucket_bits]
  fill_buckets(header.long_counts, edit long_counts)
  fill_buckets(header.distances, edit distances)

  var token_at: Position = positions[format.token_stream]
  var distance_at: Position = positions[format.distance_stream]
  var at = 0, literal_at = room + slack, to_repeat = size - header.literal_count, distance = 1
  while to_repeat > 0 {
    invariant token_at <= (1 << 60) + 128 * at and distance_at <= (1 << 60) + 128 * at
    invariant room + slack <= literal_at <= buffer.size - slack and 0 <= at <= room
    invariant 0 <= to_repeat and 1 <= distance <= 1 << 57
    invariant at + to_repeat + (buffer.size - slack - literal_at) == size

    token = tokens[peek_at(streams, token_at) % (1 << format.token_bits)]
    token_at += token.bits
    new_distance = read_number(streams, edit distance_at, distances)
    distance = if new_distance == 0 { distance } else { new_distance }
    var run = Int(token.run), length = Int(token.length)
    if token.is_long {
      if run == long_count { run += read_number(streams, edit token_at, long_counts) }
      if length == min_length + long_count {
        length += read_number(streams, edit token_at, long_counts)
      }
    }

    if literal_at + run + slack > buffer.size or length > to_repeat or distance > at + run {
      fail Damage.bad_coding
    }

    if at + run + length > room {
      if at + run >= room { break }
      copy_forward(edit buffer, literal_at, at, run)
      repeat(edit buffer, at + run, distance, room - at - run)
      return
    }

    if token.is_long or distance < length {
      copy_forward(edit buffer, literal_at, at, run)
      repeat(edit buffer, at + run, distance, length)
    } else {
      buffer.copy16(literal_at, at)
      buffer.copy32(at + run - distance, at + run)
    }

    literal_at += run
    to_repeat -= length
    at += run + length
  }

  buffer.copy_items(literal_at, at, room - at)
  positions[format.token_stream] = token_at
  positions[format.distance_stream] = distance_at
}

inline fn copy_forward(edit buffer: [u8], from: Size, to: Size, count: Size) {
  var done = 0
  loop {
    buffer.copy32(from + done, to + done)
    done += slack
    if done >= count { break }
  }
}

inline fn repeat(edit buffer: [u8], at: Size, distance: Size, length: Size) {
  if distance >= min(length, slack) {
    copy_forward(edit buffer, at - distance, at, length)
  } else {
    for to in at..at + length { buffer[to] = buffer[to - distance] }
  }
}
