// Canonical Huffman codes, written lowest bit first. A code is described by the length of each
// symbol's bit string, which is 0 for a symbol that's never used.
import cursor/low_bits
import /src/damage { Damage }

pub const max_length = 12
pub const max_symbols = 512
pub const table_size = 1 << max_length

pub type Length = u8 where it <= max_length

// Returns each symbol's bits, or none if there aren't enough bit strings of these lengths.
pub fn bit_strings(lengths: [Length]) -> List<u16>? {
  claim if result is some(strings) { strings.size == lengths.size }

  var strings = List.filled(lengths.size, u16(0))
  var next = u16(0)  // The next free string, padded with zeros to max_length bits.
  for length in 1..=max_length {
    step = u16(table_size >> length)
    for symbol, wanted in lengths {
      if wanted != length { continue }
      if next >= table_size { return none }
      strings[symbol] = next.reverse_bits() >> (16 - max_length)
      next += step
    }
  }

  strings
}

// Each length has four bits. A 0 is followed by four bits that count the 0s after it.
fn read_lengths(edit input: low_bits.Reader, symbols: Size) -> List<Length> {
  require symbols <= max_symbols
  claim if succeeds { result.size == symbols }

  var lengths = List<Length>()
  while lengths.size < symbols {
    length = Length.of(input.unsigned(4)) else fail Damage.bad_coding
    lengths.grow_by(if length == 0 { 1 + input.unsigned(4) } else { 1 }, length)
  }

  if lengths.size > symbols { fail Damage.bad_coding }
  lengths
}

// For each value of the next max_length bits, this has the symbol that they start with, times 16,
// plus its length. It has 0 where they start with no symbol.
pub type Decoder { entries: [u16; table_size] }

pub fn Decoder.read(edit input: low_bits.Reader, symbols: Size) -> Decoder {
  require symbols <= max_symbols

  lengths = read_lengths(edit input, symbols)
  strings = bit_strings(lengths) else fail Damage.bad_coding
  var entries = [u16(0); table_size]
  for symbol, length in lengths {
    if length == 0 { continue }
    entry = u16(symbol * 16 + length)
    for bits in Int(strings[symbol])..table_size by 1 << Int(length) { entries[bits] = entry }
  }

  Decoder { entries }
}

pub inline fn Decoder.read_symbol(self, edit input: low_bits.Reader) -> Size {
  entry = Int(@entries[Int(input.peek() % table_size)])
  if entry == 0 { fail Damage.bad_coding }
  input.skip(entry % 16)
  entry / 16
}
