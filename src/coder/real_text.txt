// The first version's packer, so that tests can make the blocks that old archives have.
import leb128
import cursor/low_bits
import ./coder { Bucket, bucket_count, extra_bits, min_length, token_count }
import ./huffman { Length, bit_strings, max_length, max_symbols, table_size }
import ./repeats { Repeat }

pub fn pack(block: [u8]) -> List<u8> {
  coded = code(block)
  if 1 <= coded.size <= block.size { coded } else { concat([[0], block]) }
}

fn code(block: [u8]) -> List<u8> {
  found = repeats.find(block)
  var token_counts = [u32(0); token_count], distance_counts = [u32(0); bucket_count]
  each_step(block, found, (literals, repeat) => {
    for byte in literals { token_counts[byte] += 1 }
    if repeat is some((length, distance)) {
      token_counts[256 + length.bucket] += 1
      distance_counts[distance.bucket] += 1
    }
  })

  var header = List<u8>()
  leb128.put(edit header, u64(block.size))
  var output = low_bits.Writer.append_to(header)
  tokens = Encoder.write(token_counts, edit output)
  distances = Encoder.write(distance_counts, edit output)
  each_step(block, found, (literals, repeat) => {
    for byte in literals { tokens.write_symbol(byte, edit output) }
    if repeat is some((length, distance)) {
      tokens.write_symbol(256 + length.bucket, edit output)
      output.put(length.extra, extra_bits(length.bucket))
      distances.write_symbol(distance.bucket, edit output)
      output.put(distance.extra, extra_bits(distance.bucket))
    }
  })

  output.finish()
}

// Calls visit with each run of literals, and the length and distance of the repeat that follows it.
inline fn each_step(block: [u8], found: [Repeat], visit: fn([u8], (Bucketed, Bucketed)?)) {
  var at = 0, last_distance = u32(1)
  for repeat in found {
    distance = if repeat.distance == last_distance { 0 } else { repeat.distance }
    visit(block[at..repeat.start], (bucketed(repeat.length - min_length), bucketed(distance)))
    at = repeat.end()
    last_distance = repeat.distance
  }

  visit(block[at..], none)
}

pub data Bucketed { bucket: Bucket, extra: u32 }

pub fn bucketed(number: u32) -> Bucketed {
  bits = (number | 2).bit_width() - 2
  Bucketed { bucket: 2 * bits + Int(number >> bits), extra: number & ((u32(1) << bits) - 1) }
}

// Returns the lengths of a short code for symbols that occur this many times each.
pub fn lengths_for(counts: [u32]) -> List<Length> {
  require counts.size <= max_symbols

  var used = List<Size>()
  for symbol, count in counts {
    if count > 0 { used.push(symbol) }
  }

  used.sort_by(symbol => counts[symbol])

  // Treating rare symbols as commoner than they are flattens a tree that's too deep.
  var least_weight = 1 + counts.sum(count => Int(count)) / (2 * table_size)
  loop {
    depths = leaf_depths(used.map(symbol => max(Int(counts[symbol]), least_weight)))
    if depths.all(depth => depth <= max_length) {
      var lengths = List<Length>.filled(counts.size, 0)
      for rank, symbol in used { lengths[symbol] = u8(depths[rank]) }
      return lengths
    }

    least_weight *= 2
  }
}

// Returns each leaf's depth in a Huffman tree, given their weights in rising order. Branches are
// made in rising order too, so the lightest node is always the next leaf or the next branch.
fn leaf_depths(take weights: List<Int>) -> List<Int> {
  leaves = weights.size
  if leaves <= 1 { return List.filled(leaves, 1) }

  nodes = 2 * leaves - 1
  var parents = List.filled(nodes, 0), leaf = 0, branch = leaves
  for parent in leaves..nodes {
    var weight = 0
    for _ in 0..2 {
      is_leaf = leaf < leaves and (branch == parent or weights[leaf] <= weights[branch])
      child = if is_leaf { leaf } else { branch }
      if is_leaf { leaf += 1 } else { branch += 1 }
      parents[child] = parent
      weight += weights[child]
    }

    weights.push(weight)
  }

  var depths = List.filled(nodes, 0)
  for node in reverse 0..nodes - 1 { depths[node] = depths[parents[node]] + 1 }
  depths.truncate(leaves)
  depths
}

// Writes each length in four bits. A 0 is followed by four bits that count the 0s after it.
pub fn write_lengths(lengths: [Length], edit output: low_bits.Writer) {
  for run in lengths.chunks_by(length => length) {
    if run[0] == 0 {
      for zeros in run.chunks(16) { output.put((zeros.size - 1) << 4, 8) }
    } else {
      for length in run { output.put(length, 4) }
    }
  }
}

pub type Encoder { lengths: List<Length>, strings: List<u16> }

// Chooses a code for symbols that occur this many times each, and writes it for Decoder.read.
pub fn Encoder.write(counts: [u32], edit output: low_bits.Writer) -> Encoder {
  lengths = lengths_for(counts)
  write_lengths(lengths, edit output)
  strings = bit_strings(lengths) else panic("a tree has a path to each of its leaves")
  Encoder { lengths, strings }
}

pub inline fn Encoder.write_symbol(self, symbol: Size, edit output: low_bits.Writer) {
  output.put(@strings[symbol], @lengths[symbol])
}
