// Writes a block in the format that format.stet describes.
import cursor/low_bits
import ./format { Header, bucketed, literal_streams, long_count }
import ./huffman { Code, Counts, symbol_count }
import ./repeats { Reach, Repeat, min_length }

// Everything that has to be decided about a block. Its packed size follows, without writing it.
pub type Encoding { found: List<Repeat>, literals: List<u8>, header: Header, head: List<u8> }

pub simd fn Encoding.of(block: [u8], reach: Reach) -> Encoding {
  require block.size <= repeats.max_size

  found = repeats.find(block, reach)
  var literals = List.filled(block.size + 16, u8(0)), literal_count = 0
  var tokens = [u32(0); symbol_count], long_counts = [u32(0); symbol_count]
  var distances = [u32(0); symbol_count], at = 0, last_distance = u32(1)
  for repeat in found {
    run = repeat.start - u32(at)
    if run <= 16 and at + 16 <= block.size {
      literals[literal_count..literal_count + 16].copy_from(block[at..at + 16])
    } else {
      literals[literal_count..literal_count + run].copy_from(block[at..at + run])
    }

    literal_count += run
    tokens[token_for(run, repeat)] += 1
    each_long_count(run, repeat, rest => { long_counts[bucketed(rest).bucket] += 1 })
    distances[bucketed(coded_distance(repeat, last_distance)).bucket] += 1
    (at, last_distance) = (repeat.end(), repeat.distance)
  }

  literals.truncate(literal_count)
  literals.extend(block[at..])
  header = header_for(literals, tokens, long_counts, distances)
  Encoding { found, literals, header, head: header.write(block.size) }
}

inline fn token_for(run: u32, repeat: Repeat) -> u8 {
  u8(min(run, long_count) + 16 * min(repeat.length - min_length, long_count))
}

inline fn each_long_count(run: u32, repeat: Repeat, visit: fn(u32)) {
  if run >= long_count { visit(run - long_count) }
  if repeat.length >= min_length + long_count { visit(repeat.length - min_length - long_count) }
}

inline fn coded_distance(repeat: Repeat, last_distance: u32) -> u32 {
  repeat.distance * u32(repeat.distance != last_distance)
}

simd fn header_for(
  literals: [u8],
  tokens: Counts,
  long_counts: Counts,
  distances: Counts,
) -> Header {
  var by_stream = [[u32(0); symbol_count]; literal_streams], all = [u32(0); symbol_count]
  whole = literals.size - literals.size % literal_streams
  for first in 0..whole by literal_streams {
    for stream in 0..literal_streams { by_stream[stream][literals[first + stream]] += 1 }
  }

  for stream, byte in literals[whole..] { by_stream[stream][byte] += 1 }
  for counts in by_stream {
    for symbol in 0..symbol_count { all[symbol] += counts[symbol] }
  }

  var header = Header {
    literal_count: literals.size,
    stream_sizes: [0; format.stream_count],
    literals: Code.of(all, format.literal_bits),
    tokens: Code.of(tokens, format.token_bits),
    long_counts: Code.of(long_counts, format.bucket_bits),
    distances: Code.of(distances, format.bucket_bits),
  }

  for stream, counts in by_stream {
    header.stream_sizes[stream] = header.literals.bits_for(counts).ceil_div(8)
  }

  token_bits = header.tokens.bits_for(tokens) + number_bits(header.long_counts, long_counts)
  header.stream_sizes[format.token_stream] = token_bits.ceil_div(8)
  header.stream_sizes[format.distance_stream] = number_bits(header.distances, distances).ceil_div(8)
  header
}

fn number_bits(code: Code, buckets: Counts) -> Size {
  var bits = code.bits_for(buckets)
  for bucket in 0..format.bucket_count { bits += Int(buckets[bucket]) * format.extra_bits(bucket) }
  bits
}

pub fn Encoding.size(self) -> Size { @head.size + @header.stream_sizes.sum() }

pub fn Encoding.write(self) -> List<u8> {
  // A stream is written eight bytes at a time, which may spill into where the next one goes.
  var output = List.filled(@size() + 8, u8(0)), start = @head.size
  output[..start].copy_from(@head)
  for stream, size in @header.stream_sizes {
    edit room = output[start..start + size + 8]
    if stream == format.token_stream {
      write_tokens(@found, @header.tokens, @header.long_counts, edit room)
    } else if stream == format.distance_stream {
      write_distances(@found, @header.distances, edit room)
    } else {
      write_literals(@literals, stream, @header.literals, edit room)
    }

    start += size
  }

  output.truncate(@size())
  output
}

// Bits that are waiting to be stored at `at`.
type Bits { at: Int = 0, word: u64 = 0, count: Int = 0 }

inline fn Bits.add(edit self, value: u64, count: Int) {
  @word |= value <<% @count
  @count += count
}

// Stores all the bits, and keeps only those of an unfinished byte.
inline fn Bits.store(edit self, edit output: [u8]) {
  low_bits.flush_bytes(edit output, edit @at, edit @word, edit @count)
}

inline fn Bits.add_number(edit self, number: u32, code: Code, strings: [u16; symbol_count]) {
  split = bucketed(number)
  @add(strings[split.bucket], code.lengths[split.bucket])
  @add(split.extra, split.extra_bits)
}

simd fn write_literals(literals: [u8], stream: Size, code: Code, edit output: [u8]) {
  strings = code.strings()
  var bits = Bits {}, at = stream
  while at + 4 * literal_streams < literals.size {
    for turn in 0..5 {
      byte = literals[at + turn * literal_streams]
      bits.add(strings[byte], code.lengths[byte])
    }

    bits.store(edit output)
    at += 5 * literal_streams
  }

  for left in at..literals.size by literal_streams {
    bits.add(strings[literals[left]], code.lengths[literals[left]])
    bits.store(edit output)
  }
}

simd fn write_tokens(found: [Repeat], tokens: Code, long_counts: Code, edit output: [u8]) {
  (token_strings, count_strings) = (tokens.strings(), long_counts.strings())
  var bits = Bits {}, at = u32(0)
  for repeat in found {
    run = repeat.start - at
    token = token_for(run, repeat)
    bits.add(token_strings[token], tokens.lengths[token])
    bits.store(edit output)
    each_long_count(run, repeat, rest => {
      bits.add_number(rest, long_counts, count_strings)
      bits.store(edit output)
    })

    at = repeat.start + repeat.length
  }
}

simd fn write_distances(found: [Repeat], code: Code, edit output: [u8]) {
  strings = code.strings()
  var bits = Bits {}, last_distance = u32(1)
  for repeat in found {
    bits.add_number(coded_distance(repeat, last_distance), code, strings)
    bits.store(edit output)
    last_distance = repeat.distance
  }
}
