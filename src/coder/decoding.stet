// Reads a block in the format that format.stet describes.
part proofs/decoding

import cursor/low_bits { peek_at }
import /src/damage { Damage }
import ./format { Header, literal_streams, long_count, stream_count }
import ./huffman { Code, Length }
import ./repeats { min_length }

// Short copies move this many bytes at once, and so may write past their end.
const slack = 32

// How many bits into the streams a reader is.
type Position = Int where it >= 0
type Positions = [Position; stream_count]

// A block whose header has been read.
pub type Coded {
  pub readonly size: Size,
  header: Header,
  streams: [u8],
  starts: Positions,
  ends: [Int; stream_count],
}
  claim @header.is_sound() and @header.literal_count <= @size <= repeats.max_size
  claim every start in @starts { start <= 1 << 59 }

// Reads the header that follows a block's size.
pub fn Coded.read(bytes: [u8], size: Size) -> Coded fails Damage {
  require size <= repeats.max_size
  claim if succeeds { result.size == size }

  (header, streams) = Header.read(bytes)
  if header.literal_count > size { fail Damage.bad_coding }
  var starts: Positions = [0; stream_count], ends = [0; stream_count], end = 0
  for stream, stream_size in header.stream_sizes {
    if stream_size > streams.size - end { fail Damage.cut_short }
    starts[stream] = 8 * end
    end += stream_size
    ends[stream] = end
  }

  if end < streams.size { fail Damage.bad_coding }
  Coded { size, header, streams, starts, ends }
}

// Unpacks the block's first `room` bytes.
pub fn Coded.decode(self, room: Size) -> List<u8> fails Damage {
  require room <= @size
  claim never panics
  claim if succeeds { result.size == room }

  // However far it goes, it gives the start of the same bytes.
  claim if succeeds and room == @size { @contents() is not none }
  claim if room < @size and @contents() is not none { succeeds }
  claim if succeeds and @contents() is some(whole) {
    whole.size == @size and result == whole[..room]
  }

  // The literals wait after the room for the block, so that one list holds both ends of a copy.
  var positions = @starts
  var buffer = List.filled(room + slack + @header.literal_count + slack, u8(0))
  edit literals = buffer[room + slack..room + slack + @header.literal_count]
  prove literals == List.filled(@header.literal_count, u8(0))
  read_literals(@streams, @header.literals, edit positions, edit literals)
  prove @literals() is some(all)
    and buffer[room + slack..room + slack + @header.literal_count] == all
  read_repeats(@streams, Tables.of(@header), @size, room, edit positions, edit buffer)
  if room == @size {
    for stream, position in positions {
      if position.ceil_div(8) != @ends[stream] { fail Damage.bad_coding }
    }
  }

  buffer.truncate(room)
  buffer
}

// What the whole block stands for, by the format's rules, or none if it breaks them.
pub spec fn Coded.contents(self) -> [u8]? {
  literals = try @literals()
  tables = try @tables()
  start = Cursor {
    token_at: @starts[format.token_stream],
    distance_at: @starts[format.distance_stream],
  }

  rebuilt(@streams, tables, start, [], literals, @size - literals.size)
}

data LiteralEntry { bits: Length = 0, byte: u8 = 0 }

simd fn read_literals(streams: [u8], code: Code, edit positions: Positions, edit literals: [u8]) {
  proved require code.is_complete(format.literal_bits) and literals.size <= repeats.max_size
  proved require every position in positions { position <= 1 << 59 }
  claim never panics
  claim every position in positions { position <= 1 << 60 }
  claim positions[literal_streams..] == (old positions)[literal_streams..]

  var entries = [LiteralEntry {}; 1 << format.literal_bits]
  code.fill_table(format.literal_bits, edit entries, (byte, bits) => LiteralEntry { bits, byte })

  // One look at a stream has the bits of five literals.
  var at = 0
  while at + 5 * literal_streams <= literals.size {
    for stream in 0..literal_streams {
      invariant every other, position in positions {
        position <= (1 << 59) + 11 * (if other < stream { at + 5 } else { at })
      }

      var word = peek_at(streams, positions[stream]), used = 0
      for turn in 0..5 {
        entry = entries[word % (1 << format.literal_bits)]
        literals[at + turn * literal_streams + stream] = entry.byte
        word >>= Int(entry.bits)
        used += entry.bits
      }

      positions[stream] += used
    }

    at += 5 * literal_streams
  }

  for left in at..literals.size {
    invariant every position in positions { position <= (1 << 59) + 11 * left }

    edit position = positions[left % literal_streams]
    entry = entries[peek_at(streams, position) % (1 << format.literal_bits)]
    literals[left] = entry.byte
    position += entry.bits
  }
}

data TokenEntry {
  bits: Length = 0,
  run: u8 where it <= long_count = 0,
  length: u8 where min_length <= it <= min_length + long_count = min_length,
  is_long: Bool = false,
}

// `bits` is the length of a bucket's symbol, and `all_bits` includes its extra bits.
data BucketEntry { first: u32 = 0, bits: Length = 0, all_bits: u8 where it < 56 = 0 }
type BucketTable = [BucketEntry; 1 << format.bucket_bits]

simd fn fill_buckets(code: Code, edit entries: BucketTable) {
  proved require format.is_for_buckets(code)
  claim never panics

  code.fill_table(format.bucket_bits, edit entries, (bucket, bits) => BucketEntry {
    first: u32(format.first_in(bucket)),
    bits,
    all_bits: u8(bits + format.extra_bits(bucket)),
  })
}

data Tables {
  tokens: [TokenEntry; 1 << format.token_bits] = [TokenEntry {}; 1 << format.token_bits],
  long_counts: BucketTable = [BucketEntry {}; 1 << format.bucket_bits],
  distances: BucketTable = [BucketEntry {}; 1 << format.bucket_bits],
}

simd fn Tables.of(header: Header) -> Tables {
  proved require header.is_sound()
  claim never panics

  var tables = Tables {}
  header.tokens.fill_table(format.token_bits, edit tables.tokens, (token, bits) => {
    is_long = token % 16 == long_count or token / 16 == long_count
    TokenEntry { bits, run: token % 16, length: token / 16 + min_length, is_long }
  })

  fill_buckets(header.long_counts, edit tables.long_counts)
  fill_buckets(header.distances, edit tables.distances)
  tables
}

inline fn read_number(streams: [u8], edit position: Position, entries: BucketTable) -> Size {
  word = peek_at(streams, position)
  entry = entries[word % (1 << format.bucket_bits)]
  position += entry.all_bits
  entry.first + Int((word & ((u64(1) << Int(entry.all_bits)) - 1)) >> Int(entry.bits))
}

// Where the next repeat is in the streams, and the last one's distance.
data Cursor { token_at: Position, distance_at: Position, distance: Int = 1 }

// Some literals and then a repeat, whose distance is in `after`.
data Step { run: Int, length: Int, is_long: Bool, after: Cursor }

inline fn Tables.step(self, streams: [u8], cursor: Cursor) -> Step {
  proved require cursor.token_at <= 1 << 61 and cursor.distance_at <= 1 << 61
  claim never panics
  claim 0 <= result.run <= 1 << 57 and min_length <= result.length <= 1 << 57
  claim result.is_long or (result.run <= 16 and result.length <= 32)
  claim result.after.token_at <= cursor.token_at + 128
    and result.after.distance_at <= cursor.distance_at + 128
  claim result.after.distance == cursor.distance or 1 <= result.after.distance <= 1 << 57

  var token_at: Position = cursor.token_at, distance_at: Position = cursor.distance_at
  token = @tokens[peek_at(streams, token_at) % (1 << format.token_bits)]
  token_at += token.bits
  new_distance = read_number(streams, edit distance_at, @distances)
  distance = if new_distance == 0 { cursor.distance } else { new_distance }
  var run = Int(token.run), length = Int(token.length)
  if token.is_long {
    if run == long_count { run += read_number(streams, edit token_at, @long_counts) }
    if length == min_length + long_count {
      length += read_number(streams, edit token_at, @long_counts)
    }
  }

  Step { run, length, is_long: token.is_long, after: Cursor { token_at, distance_at, distance } }
}

// Builds the block's first `room` bytes at the start of `buffer`.
simd fn read_repeats(
  streams: [u8],
  tables: Tables,
  size: Size,
  room: Size,
  edit positions: Positions,
  edit buffer: [u8],
) {
  require room <= size <= repeats.max_size, 0 <= buffer.size - room - 2 * slack <= size
  proved require every position in positions { position <= 1 << 60 }

  spec literals = (old buffer)[room + slack..old buffer.size - slack]
  spec start = Cursor {
    token_at: (old positions)[format.token_stream],
    distance_at: (old positions)[format.distance_stream],
  }

  spec contents = rebuilt(streams, tables, start, [], literals, size - literals.size)
  claim never panics
  claim if succeeds and room == size { contents is not none }
  claim if contents is some(whole) { succeeds and buffer[..room] == whole[..room] }

  var cursor = Cursor {
    token_at: positions[format.token_stream],
    distance_at: positions[format.distance_stream],
  }

  var at = 0, literal_at = room + slack, to_repeat = size - (buffer.size - slack - literal_at)
  while to_repeat > 0 {
    invariant cursor.token_at <= (1 << 60) + 128 * at and cursor.distance_at <= (1 << 60) + 128 * at
    invariant room + slack <= literal_at <= buffer.size - slack and 0 <= at <= room
    invariant 0 <= to_repeat and 1 <= cursor.distance <= 1 << 57
    invariant at + to_repeat + (buffer.size - slack - literal_at) == size
    invariant contents == rebuilt(
      streams,
      tables,
      cursor,
      buffer[..at],
      buffer[literal_at..buffer.size - slack],
      to_repeat,
    )

    Step { run, length, is_long, after } = tables.step(streams, cursor)
    distance = after.distance
    spec done = buffer[..at]
    spec left = buffer[literal_at..buffer.size - slack]
    proof take_step(streams, tables, cursor, done, left, to_repeat)
    if literal_at + run + slack > buffer.size or length > to_repeat or distance > at + run {
      fail Damage.bad_coding
    }

    spec next = repeated(done + left[..run], distance, length)
    prove contents == rebuilt(streams, tables, after, next, left[run..], to_repeat - length)
    if at + run + length > room {
      if at + run >= room {
        buffer.copy_items(literal_at, at, room - at)
      } else {
        copy_step(edit buffer, literal_at, at, run, distance, room - at - run)
        proof repeats_alike(done + left[..run], distance, length, buffer[..room])
      }

      return
    }

    if is_long or distance < length {
      copy_step(edit buffer, literal_at, at, run, distance, length)
    } else {
      copy_short_step(edit buffer, literal_at, at, run, distance, proof_only(length))
    }

    proof repeats_alike(done + left[..run], distance, length, buffer[..at + run + length])
    prove buffer[..at + run + length] == next
    prove buffer[literal_at + run..buffer.size - slack] == left[run..]
    cursor = after
    literal_at += run
    to_repeat -= length
    at += run + length
  }

  buffer.copy_items(literal_at, at, room - at)
  positions[format.token_stream] = cursor.token_at
  positions[format.distance_stream] = cursor.distance_at
}

// Adds `run` literals at `at`, and then a repeat.
inline fn copy_step(
  edit buffer: [u8],
  literal_at: Size,
  at: Size,
  run: Size,
  distance: Size,
  length: Size,
) {
  proved require has_room(buffer, literal_at, at, run, distance, length)
  claim never panics
  claim is_stepped(old buffer, buffer, literal_at, at, run, distance, length)

  copy_forward(edit buffer, literal_at, at, run)
  if distance >= min(length, slack) {
    copy_forward(edit buffer, at + run - distance, at + run, length)
  } else {
    copy_bytewise(edit buffer, at + run, distance, length)
  }
}

// The same, for a few literals and a short repeat that doesn't overlap itself.
inline fn copy_short_step(
  edit buffer: [u8],
  literal_at: Size,
  at: Size,
  run: Size,
  distance: Size,
  length: ProofOnly<Int>,
) {
  proved require has_room(buffer, literal_at, at, run, distance, length)
  proved require run <= 16 and length <= min(distance, 32)
  claim never panics
  claim is_stepped(old buffer, buffer, literal_at, at, run, distance, length)

  buffer.copy16(literal_at, at)
  buffer.copy32(at + run - distance, at + run)
}

inline fn copy_forward(edit buffer: [u8], from: Size, to: Size, count: Size) {
  proved require max(from, to) + count + slack <= buffer.size
  proved require to + count + slack <= from or from + min(count, slack) <= to
  claim never panics
  claim every at in 0..buffer.size {
    to <= at < to + count + slack or buffer[at] == (old buffer)[at]
  }

  claim every at in to..to + count { buffer[at] == buffer[at - to + from] }

  var done = 0
  loop {
    buffer.copy32(from + done, to + done)
    done += slack
    if done >= count { break }
  }
}

inline fn copy_bytewise(edit buffer: [u8], start: Size, distance: Size, length: Size) {
  proved require 1 <= distance <= start and start + length <= buffer.size
  claim never panics
  claim every at in 0..buffer.size {
    start <= at < start + length or buffer[at] == (old buffer)[at]
  }

  claim every at in start..start + length { buffer[at] == buffer[at - distance] }

  for to in start..start + length { buffer[to] = buffer[to - distance] }
}
