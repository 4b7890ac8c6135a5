import crc
import random
import ./format { bucketed, extra_bits, first_in }
import ./v1/packer

const sample = "The otter is a mammal of rivers. The beaver is a mammal of rivers too. ".repeat(5)

// Follows the format one bit at a time, and shares nothing with the real decoder.
type PlainReader { bytes: [u8], position: Size = 0 }

fn PlainReader.bits(edit self, count: Int) -> Int {
  var value = 0
  for bit in 0..count {
    value += (Int(@bytes[@position / 8] >> (@position % 8)) % 2) << bit
    @position += 1
  }

  value
}

fn PlainReader.unary(edit self) -> Int {
  var zeros = 0
  while @bits(1) == 0 { zeros += 1 }
  zeros
}

// Returns the symbol for each length and bit string.
fn PlainReader.code(edit self) -> Map<(Int, Int), Int> {
  var lengths = List<Int>(), meanings = Map<(Int, Int), Int>(), next = 0
  while lengths.sum(length => if length == 0 { 0 } else { 4096 >> length }) < 4096 {
    half = @unary()
    is_odd = @bits(1) == 1
    if half == 0 and is_odd {
      width = @unary()
      lengths.grow_by((1 << width) + @bits(width), 0)
    } else {
      last = lengths.last_where(length => length > 0) else 6
      lengths.push(if is_odd { last - half } else { last + half })
    }
  }

  for length in 1..=12 {
    next *= 2
    for symbol in 0..lengths.size {
      if lengths[symbol] != length { continue }
      meanings[(length, next)] = symbol
      next += 1
    }
  }

  meanings
}

fn PlainReader.symbol(edit self, meanings: Map<(Int, Int), Int>) -> Int {
  var string = 0
  for length in 1..=12 {
    string = 2 * string + @bits(1)
    if meanings.get((length, string)) is some(symbol) { return symbol }
  }

  panic("no symbol has these bits")
}

fn PlainReader.number(edit self, bucket: Int) -> Int {
  if bucket < 4 {
    bucket
  } else {
    ((2 + bucket % 2) << (bucket / 2 - 1)) + @bits(bucket / 2 - 1)
  }
}

fn PlainReader.count(edit self, short: Int, meanings: Map<(Int, Int), Int>) -> Int {
  if short < 15 { return short }
  bucket = @symbol(meanings)
  short + @number(bucket)
}

fn plain_unpack(packed: [u8]) -> List<u8> {
  if packed[0] == 0 { return packed[1..] }
  var header = cursor.new(packed)
  size = header.varint_size()
  literal_count = header.varint_size()
  stream_sizes = List.filled_by(6, _ => header.varint_size())
  var input = PlainReader { bytes: header.rest }
  codes = List.filled_by(4, _ => input.code())
  var streams = List.filled_by(6, number => {
    start = input.position.ceil_div(8) + stream_sizes[..number].sum()
    PlainReader { bytes: header.rest[start..start + stream_sizes[number]] }
  })

  literals = List.filled_by(literal_count, at => u8(streams[at % 4].symbol(codes[0])))
  var block = List<u8>(), used = 0, distance = 1
  while block.size + literal_count - used < size {
    token = streams[4].symbol(codes[1])
    run = streams[4].count(token % 16, codes[2])
    length = 5 + streams[4].count(token / 16, codes[2])
    bucket = streams[5].symbol(codes[3])
    if bucket != 0 { distance = streams[5].number(bucket) }
    block.extend(literals[used..used + run])
    used += run
    for _ in 0..length { block.push(block[block.size - distance]) }
  }

  block + literals[used..]
}

fn expect_round_trip(block: [u8]) {
  packed = pack(block)
  expect unpack(packed, block.size) == block
  expect plain_unpack(packed) == block
  expect packed_size(block) == packed.size

  for wanted in [0, block.size / 3, block.size / 2, max(block.size - 1, 0)] {
    start = unpack(packed, block.size, wanted)
    expect start.size >= wanted and block.starts_with(start)
  }
}

type Part = fresh(List<u8>) | again(distance: u16, length: u8)

test "unpacking undoes packing" (parts: List<Part>) {
  var block: List<u8> = [0]
  for part in parts {
    match part {
      :fresh(bytes) => block.extend(bytes)
      :again(distance, length) => {
        back = 1 + Int(distance) % block.size
        for _ in 0..length { block.push(block[block.size - back]) }
      }
    }
  }

  expect_round_trip(block)
}

// Each byte is half as likely as the one before, so that codes grow as long as they may.
fn skewed(edit rng: random.Rng) -> u8 { u8(u32(1 + rng.below(1 << 20)).trailing_zeros()) }

// Repeats are looked for 2,048 bytes at a time, in rounds of eight, which small blocks never fill.
test "unpacking undoes packing, across stretches and rounds" (seed: u32) {
  set_time_limit(120s)
  var rng = random.new(seed), block: List<u8> = [0]
  size = 2048 * (1 + rng.below(18)) + rng.below(5) - 2
  longest = 1 << (3 + rng.below(10))
  while block.size < size {
    (kind, back) = (rng.below(4), 1 + rng.below(min(block.size, 1 << rng.below(16))))
    for _ in 0..rng.below(longest) {
      block.push(match kind {
        0 => u8(rng.below(256))
        1 => skewed(edit rng)
        else => block[block.size - back]
      })
    }
  }

  expect_round_trip(block[..size])
}

test "blocks that are tiny, random, all alike, or repeated from far back" {
  var rng = random.new(1)
  noise = rng.bytes(70_000)
  for size in 0..40 { expect_round_trip(List.filled(size, u8(7))) }
  expect_round_trip(noise)
  expect_round_trip(noise + noise)
  expect pack(noise).size == noise.size + 1
  expect pack(noise + noise).size < noise.size + 300
  expect pack(List.filled(100_000, u8(7))).size < 40
}

// With few symbols, every five bytes have been seen lately, which hides the copy as distance does.
test "a copy in a large block takes next to no room, whatever it's made of" (seed: u32) {
  set_time_limit(120s)
  var rng = random.new(seed)
  symbols = 2 << rng.below(8)
  start = List.filled_by(65_536 + rng.below(30_000), _ => u8(rng.below(symbols)))
  from = rng.below(start.size - 1000)
  block = start + start[from..from + 1000 + rng.below(start.size - from - 999)]
  packed = pack(block)
  expect unpack(packed, block.size) == block

  // With no repeat at all, random bytes would be stored as they are, and so need no header.
  without_copy = packed_size(start + List.filled(1000, u8(0)))
  expect packed.size <= without_copy + without_copy / 1000 + 32
}

// Only looking for far repeats would find this one.
test "a block of 64K packs to the bytes that it always has" {
  var rng = random.new(1)
  half = List.filled_by(32_768, _ => u8(rng.below(2)))
  expect crc.crc32(0, pack(half + half)) == 2364441357
}

test "a number is its bucket's first plus its extra bits" (number: u32) {
  split = bucketed(number)
  expect first_in(split.bucket) + split.extra == number
  expect Int(split.extra) < 1 << extra_bits(split.bucket)
}

test "a block over the limit is refused" {
  expect unpack(pack(sample), sample.size - 1) fails :over_limit
  expect unpack(pack("abc"), 2) fails :over_limit
}

test "a coded block with bytes missing or added is refused" {
  packed = pack(sample)
  for size in 2..packed.size { expect unpack(packed[..size], sample.size) fails :cut_short }
  expect unpack(packed + [0], sample.size) fails :bad_coding
}

test "a forged block is refused or stays within the limit" (edits: List<(u8, u8)>) {
  var packed = pack(sample + "a".repeat(40) + sample.upper_ascii())
  for (at, byte) in edits.first_items(3) { packed[Int(at) % packed.size] = byte }
  block = unpack(packed, 1000) catch Damage(_) { return }
  expect block.size <= 1000 and block == plain_unpack(packed)
}

// Made-up text repeats itself too evenly to compare two packers on. This is a page of source code,
// which is only a sample: it's never compiled, and needn't follow the code that it was copied from.
const real_text: [u8] = embed "real_text.txt"

test "real text packs nearly as small as the first version's slow packer made it" {
  expect_round_trip(real_text)
  expect 100 * pack(real_text).size <= 105 * packer.pack(real_text).size
}

test "every start of a block is unpacked exactly" {
  block = sample + "a".repeat(70) + "abc".repeat(30) + sample.upper_ascii() + "the end"
  packed = pack(block)
  expect packed[0] != 0
  for wanted in 0..=block.size {
    expect unpack(packed, block.size, wanted) == block.bytes[..wanted]
    expect start_is_the_same(packed, block.size, wanted)
  }
}
