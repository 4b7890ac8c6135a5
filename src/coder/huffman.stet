// Canonical Huffman codes, written lowest bit first. A code is described by the length of each
// symbol's bit string, which is 0 for a symbol that's never used.
import cursor/low_bits
import /src/damage { Damage }

const max_length = 12
pub const max_symbols = 512
const table_size = 1 << max_length

type Length = u8 where it <= max_length

// Returns the lengths of a short code for symbols that occur this many times each.
fn lengths_for(counts: [u32]) -> List<Length> {
  require counts.size <= max_symbols

  var used = List<Size>()
  for symbol, count in counts {
    if count > 0 { used.push(symbol) }
  }

  used.sort_by(symbol => counts[symbol])

  // Treating rare symbols as commoner than they are flattens a tree that's too deep.
  var least_weight = 1 + counts.sum(count => Int(count)) / (2 * table_size)
  loop {
    depths = leaf_depths(used.map(symbol => max(Int(counts[symbol]), least_weight)))
    if depths.all(depth => depth <= max_length) {
      var lengths = List<Length>.filled(counts.size, 0)
      for rank, symbol in used { lengths[symbol] = u8(depths[rank]) }
      return lengths
    }

    least_weight *= 2
  }
}

// Returns each leaf's depth in a Huffman tree, given their weights in rising order. Branches are
// made in rising order too, so the lightest node is always the next leaf or the next branch.
fn leaf_depths(take weights: List<Int>) -> List<Int> {
  leaves = weights.size
  if leaves <= 1 { return List.filled(leaves, 1) }

  nodes = 2 * leaves - 1
  var parents = List.filled(nodes, 0), leaf = 0, branch = leaves
  for parent in leaves..nodes {
    var weight = 0
    for _ in 0..2 {
      is_leaf = leaf < leaves and (branch == parent or weights[leaf] <= weights[branch])
      child = if is_leaf { leaf } else { branch }
      if is_leaf { leaf += 1 } else { branch += 1 }
      parents[child] = parent
      weight += weights[child]
    }

    weights.push(weight)
  }

  var depths = List.filled(nodes, 0)
  for node in reverse 0..nodes - 1 { depths[node] = depths[parents[node]] + 1 }
  depths.truncate(leaves)
  depths
}

// Returns each symbol's bits, or none if there aren't enough bit strings of these lengths.
fn bit_strings(lengths: [Length]) -> List<u16>? {
  claim if result is some(strings) { strings.size == lengths.size }

  var strings = List.filled(lengths.size, u16(0))
  var next = u16(0)  // The next free string, padded with zeros to max_length bits.
  for length in 1..=max_length {
    step = u16(table_size >> length)
    for symbol, wanted in lengths {
      if wanted != length { continue }
      if next >= table_size { return none }
      strings[symbol] = next.reverse_bits() >> (16 - max_length)
      next += step
    }
  }

  strings
}

// Writes each length in four bits. A 0 is followed by four bits that count the 0s after it.
fn write_lengths(lengths: [Length], edit output: low_bits.Writer) {
  for run in lengths.chunks_by(length => length) {
    if run[0] == 0 {
      for zeros in run.chunks(16) { output.put((zeros.size - 1) << 4, 8) }
    } else {
      for length in run { output.put(length, 4) }
    }
  }
}

fn read_lengths(edit input: low_bits.Reader, symbols: Size) -> List<Length> {
  require symbols <= max_symbols
  claim if succeeds { result.size == symbols }

  var lengths = List<Length>()
  while lengths.size < symbols {
    length = Length.of(input.unsigned(4)) else fail Damage.bad_coding
    lengths.grow_by(if length == 0 { 1 + input.unsigned(4) } else { 1 }, length)
  }

  if lengths.size > symbols { fail Damage.bad_coding }
  lengths
}

pub type Encoder { lengths: List<Length>, strings: List<u16> }

// Chooses a code for symbols that occur this many times each, and writes it for Decoder.read.
pub fn Encoder.write(counts: [u32], edit output: low_bits.Writer) -> Encoder {
  lengths = lengths_for(counts)
  write_lengths(lengths, edit output)
  strings = bit_strings(lengths) else panic("a tree has a path to each of its leaves")
  Encoder { lengths, strings }
}

pub inline fn Encoder.write_symbol(self, symbol: Size, edit output: low_bits.Writer) {
  output.put(@strings[symbol], @lengths[symbol])
}

// For each value of the next max_length bits, this has the symbol that they start with, times 16,
// plus its length. It has 0 where they start with no symbol.
pub type Decoder { entries: [u16; table_size] }

pub fn Decoder.read(edit input: low_bits.Reader, symbols: Size) -> Decoder {
  require symbols <= max_symbols

  lengths = read_lengths(edit input, symbols)
  strings = bit_strings(lengths) else fail Damage.bad_coding
  var entries = [u16(0); table_size]
  for symbol, length in lengths {
    if length == 0 { continue }
    entry = u16(symbol * 16 + length)
    for bits in Int(strings[symbol])..table_size by 1 << Int(length) { entries[bits] = entry }
  }

  Decoder { entries }
}

pub inline fn Decoder.read_symbol(self, edit input: low_bits.Reader) -> Size {
  entry = Int(@entries[Int(input.peek() % table_size)])
  if entry == 0 { fail Damage.bad_coding }
  input.skip(entry % 16)
  entry / 16
}
