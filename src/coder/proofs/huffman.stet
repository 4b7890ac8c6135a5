// Why a complete code can't lead outside its table.
part of huffman

spec fn Code.shares(self, symbols: [u8]) -> Int { symbols.sum(symbol => share(@lengths[symbol])) }

// Symbols are listed by length, and then in their own order. These are the count and the shares of
// those that come before a symbol of this length.
spec fn count_before(lengths: [u8], length: Int, symbol: Int) -> Int {
  require 0 <= symbol <= lengths.size

  lengths.count(other => 0 < other < length) + lengths[..symbol].count(other => other == length)
}

spec fn shares_before(lengths: [u8], length: Int, symbol: Int) -> Int {
  require 0 <= symbol <= lengths.size

  lengths.sum(other => if other < length { share(other) } else { 0 })
    + lengths[..symbol].sum(other => if other == length { share(other) } else { 0 })
}

proof fn pass_others(lengths: [u8], length: Int, from: Int, to: Int) {
  require 0 <= from <= to <= lengths.size, every symbol in from..to { lengths[symbol] != length }
  claim count_before(lengths, length, to) == count_before(lengths, length, from)
  claim shares_before(lengths, length, to) == shares_before(lengths, length, from)
  decreases to - from

  if from < to { pass_others(lengths, length, from, to - 1) }
}

proof fn pass_one(lengths: [u8], length: Int, symbol: Int) {
  require 0 <= symbol < lengths.size, lengths[symbol] == length, length > 0
  claim count_before(lengths, length, symbol + 1) == count_before(lengths, length, symbol) + 1
  claim shares_before(lengths, length, symbol + 1)
    == shares_before(lengths, length, symbol) + share(length)
  claim count_before(lengths, length, symbol) < lengths.size
}

proof fn pass_length(lengths: [u8], length: Int) {
  require length > 0
  claim count_before(lengths, length, lengths.size) == count_before(lengths, length + 1, 0)
  claim shares_before(lengths, length, lengths.size) == shares_before(lengths, length + 1, 0)

  if lengths.size > 0 { pass_length(lengths[..lengths.size - 1], length) }
}

proof fn Code.room_is_left(self, symbols: [u8], at: Int) {
  require 0 <= at < symbols.size
  claim @shares(symbols[..at]) + share(@lengths[symbols[at]]) <= @shares(symbols)
}

// Whether a padded string has only zeros after its first `max_length` bits.
spec fn is_short(next: Int, max_length: MaxLength) -> Bool { next % (1 << (16 - max_length)) == 0 }

proof fn stays_short(next: u32, length: Length, max_length: MaxLength) {
  require is_short(next, max_length), next < 1 << 16, 1 <= length <= max_length
  claim is_short(next + share(length), max_length)
  claim u16(next).reverse_bits() < 1 << max_length
}

spec fn divides_table(filled: Int, max_length: MaxLength) -> Bool {
  filled <= 1 << max_length
    and filled is 1 | 2 | 4 | 8 | 16 | 32 | 64 | 128 | 256 | 512 | 1024 | 2048
}
