import ./packer { lengths_for, write_lengths }

fn decoder_for(lengths: [Length]) -> Decoder {
  var output = low_bits.Writer.new()
  write_lengths(lengths, edit output)
  written = output.finish()
  var input = low_bits.reader(written)
  Decoder.read(edit input, lengths.size)
}

fn expect_round_trip(counts: [u32]) {
  lengths = lengths_for(counts)
  strings = bit_strings(lengths) else panic("the lengths are too short")
  decoder = decoder_for(lengths)
  for symbol, count in counts {
    expect (lengths[symbol] == 0) == (count == 0)
    if count == 0 { continue }
    written = strings[symbol].le_bytes()
    var input = low_bits.reader(written)
    found = decoder.read_symbol(edit input)
    expect found == symbol and input.position == lengths[symbol]
  }
}

test "a code worked by hand" {
  expect lengths_for([1, 0, 9, 1, 3]) == [3, 0, 1, 3, 2]
  expect bit_strings([3, 0, 1, 3, 2]) == [0b011, 0, 0b0, 0b111, 0b01]
  expect lengths_for([0, 7]) == [0, 1]
  expect lengths_for([0, 0]) == [0, 0]
}

test "every symbol that's used reads back" (counts: List<u32>) {
  expect_round_trip(counts.first_items(max_symbols))
}

test "the deepest and the widest trees fit the longest length" {
  expect_round_trip(List.filled_by(31, i => u32(1) << i))
  expect_round_trip(List.filled_by(max_symbols, i => u32(1) << (i % 31)))
}

test "impossible codes and unused bit strings are refused" {
  expect decoder_for([1, 1, 1]) fails Damage(:bad_coding)

  var input = low_bits.reader([0xff])
  expect decoder_for([1, 0]).read_symbol(edit input) fails Damage(:bad_coding)
  expect Decoder.read(edit input, 2) fails Damage(:bad_coding)
}
