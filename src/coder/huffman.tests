fn padded(some_counts: [u32]) -> Counts {
  var counts = [u32(0); symbol_count]
  for symbol, count in some_counts.first_items(symbol_count) { counts[symbol] = count }
  counts
}

fn read_code(bytes: [u8], symbols: Size, max_length: MaxLength) -> Code {
  var input = low_bits.reader(bytes)
  Code.read(edit input, symbols, max_length)
}

fn expect_round_trip(counts: [u32], max_length: MaxLength) {
  code = Code.of(padded(counts), max_length)
  var output = low_bits.Writer.new()
  code.write(edit output)
  expect read_code(output.finish(), symbol_count, max_length) == code

  var entries = List.filled(1 << max_length, (u8(0), u8(0)))
  code.fill_table(max_length, edit entries, (symbol, length) => (symbol, u8(length)))
  strings = code.strings()
  for bits, (symbol, length) in entries {
    expect 0 < length == code.lengths[symbol] and bits % (1 << Int(length)) == strings[symbol]
  }

  for symbol, count in padded(counts) { expect count == 0 or entries[strings[symbol]].0 == symbol }
}

test "a code worked by hand" {
  code = Code.of(padded([1, 0, 9, 1, 3]), 8)
  expect code.lengths[..6] == [3, 0, 1, 3, 2, 0]
  expect code.strings()[..5] == [0b011, 0, 0b0, 0b111, 0b01]
  expect Code.of(padded([0, 0, 7]), 8).lengths[..3] == [1, 0, 1]
  expect Code.of(padded([]), 8).lengths[..3] == [1, 1, 0]
}

test "every symbol that's used reads back" (counts: List<u32>, max_length: MaxLength) {
  expect_round_trip(counts, max_length)
}

test "the deepest and the widest trees fit the longest length" {
  max_length = each(8..=longest)
  expect_round_trip(List.filled_by(31, i => u32(1) << i), max_length)
  expect_round_trip(List.filled_by(symbol_count, i => u32(1) << (i % 31)), max_length)
}

fn described(lengths: [Length]) -> List<u8> {
  var code = Code { lengths: [0; symbol_count] }, output = low_bits.Writer.new()
  for symbol, length in lengths { code.lengths[symbol] = length }
  code.write(edit output)
  output.finish()
}

test "a code with too many strings, too many symbols or too long a string is refused" {
  expect read_code(described([1, 2, 1]), 256, 8) fails Damage(:bad_coding)
  expect read_code(described([1, 2, 2]), 2, 8) fails Damage(:bad_coding)
  expect read_code(described([1, 9]), 256, 8) fails Damage(:bad_coding)
}
