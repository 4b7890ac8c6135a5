import random
import ./packer { bucketed, pack }

const sample = "The otter is a mammal of rivers. The beaver is a mammal of rivers too. ".repeat(5)

// Follows the format one bit at a time, and shares nothing with the real decoder.
type PlainReader { bytes: [u8], position: Size = 0 }

fn PlainReader.bits(edit self, count: Int) -> Int {
  var value = 0
  for bit in 0..count {
    value += (Int(@bytes[@position / 8] >> (@position % 8)) % 2) << bit
    @position += 1
  }

  value
}

// Returns the symbol for each length and bit string.
fn PlainReader.code(edit self, symbols: Size) -> Map<(Int, Int), Int> {
  var lengths = List<Int>(), meanings = Map<(Int, Int), Int>(), next = 0
  while lengths.size < symbols {
    length = @bits(4)
    lengths.push(length)
    if length == 0 { lengths.grow_by(@bits(4), 0) }
  }

  for length in 1..=12 {
    next *= 2
    for symbol in 0..symbols {
      if lengths[symbol] != length { continue }
      meanings[(length, next)] = symbol
      next += 1
    }
  }

  meanings
}

fn PlainReader.symbol(edit self, meanings: Map<(Int, Int), Int>) -> Int {
  var string = 0
  for length in 1..=12 {
    string = 2 * string + @bits(1)
    if meanings.get((length, string)) is some(symbol) { return symbol }
  }

  panic("no symbol has these bits")
}

fn PlainReader.number(edit self, bucket: Int) -> Int {
  if bucket < 4 {
    bucket
  } else {
    ((2 + bucket % 2) << (bucket / 2 - 1)) + @bits(bucket / 2 - 1)
  }
}

fn plain_unpack(packed: [u8]) -> List<u8> {
  if packed[0] == 0 { return packed[1..] }
  var header = cursor.new(packed)
  size = header.varint_size()
  var input = PlainReader { bytes: header.rest }, block = List<u8>(), distance = 1
  tokens = input.code(320)
  distances = input.code(64)
  while block.size < size {
    token = input.symbol(tokens)
    if token < 256 {
      block.push(u8(token))
      continue
    }

    length = 4 + input.number(token - 256)
    bucket = input.symbol(distances)
    if bucket != 0 { distance = input.number(bucket) }
    for _ in 0..length { block.push(block[block.size - distance]) }
  }

  block
}

fn expect_round_trip(block: [u8]) {
  packed = pack(block)
  expect unpack(packed, block.size) == block
  expect plain_unpack(packed) == block
}

type Part = fresh(List<u8>) | again(distance: u16, length: u8)

test "unpacking undoes packing" (parts: List<Part>) {
  var block: List<u8> = [0]
  for part in parts {
    match part {
      :fresh(bytes) => block.extend(bytes)
      :again(distance, length) => {
        back = 1 + Int(distance) % block.size
        for _ in 0..length { block.push(block[block.size - back]) }
      }
    }
  }

  expect_round_trip(block)
}

test "blocks that are tiny, random, all alike, or repeated from far back" {
  var rng = random.new(1)
  noise = rng.bytes(70_000)
  for size in 0..40 { expect_round_trip(List.filled(size, u8(7))) }
  expect_round_trip(noise)
  expect_round_trip(noise + noise)
  expect pack(noise).size == noise.size + 1
  expect pack(noise + noise).size < noise.size + 300
  expect pack(List.filled(100_000, u8(7))).size < 40
}

test "a number is its bucket's first plus its extra bits" (number: u32) {
  split = bucketed(number)
  expect first_in(split.bucket) + split.extra == number
  expect Int(split.extra) < 1 << extra_bits(split.bucket)
}

test "a block over the limit is refused" {
  expect unpack(pack(sample), sample.size - 1) fails :over_limit
  expect unpack(pack("abc"), 2) fails :over_limit
}

test "a coded block with bytes missing or added is refused" {
  packed = pack(sample)
  for size in 2..packed.size { expect unpack(packed[..size], sample.size) fails :cut_short }
  expect unpack(packed + [0], sample.size) fails :bad_coding
}
