// Canonical Huffman codes for up to 256 symbols, written lowest bit first.
//
// A code is described by the length of each symbol's bit string, as steps. A step is half of its
// number in unary, as 0s and then a 1, and then the number's lowest bit.
//
//   0              the same length as the last symbol that's used, or 6 for the first
//   1              some symbols that aren't used: their count's width less 1 in unary, and then
//                  the bits below its highest
//   2, 3, 4, 5 …   that length plus 1, less 1, plus 2, less 2 and so on
//
// Every code is complete, so any bits start with some symbol, and its description ends with its
// last symbol.
part proofs/huffman

import masks
import cursor/low_bits
import sorted/numbers
import /src/damage { Damage }

pub const symbol_count = 256
const longest = 11
const first_length = 6
const skip_step = 1

pub type Length = u8 where it <= longest
pub type MaxLength = Int where 8 <= it <= longest

// How many times each symbol occurs.
pub type Counts = [u32; symbol_count]

pub type Code { pub readonly lengths: [Length; symbol_count] }

// How many of the strings of 16 bits start with a given string of this length.
spec fn share(length: Int) -> Int {
  if 1 <= length <= 16 { 1 << (16 - length) } else { 0 }
}

// Whether any bits start with just one symbol, which is no longer than `max_length`.
pub spec fn Code.is_complete(self, max_length: Int) -> Bool {
  @lengths.sum(length => share(length)) == 1 << 16
    and every length in @lengths { length <= max_length }
}

// Returns a short code, in which no bit string is longer than `max_length`.
pub fn Code.of(counts: Counts, max_length: MaxLength) -> Code {
  // Each of these is a count and then its symbol.
  var used = [u64(0); symbol_count + 1], size = 0
  for symbol, count in counts {
    used[size] = (u64(count) << 8) | u64(symbol)
    size += Int(count > 0)
  }

  // A complete code has at least two symbols.
  for symbol in 0..2 {
    if size >= 2 or counts[symbol] > 0 { continue }
    used[size] = u64(symbol)
    size += 1
  }

  numbers.sort_u64s(edit used[..size])
  var lengths: [Length; symbol_count] = [0; symbol_count], rank = 0
  for length, leaves in reverse leaves_by_depth(used[..size], max_length) {
    for leaf in used[rank..rank + leaves] { lengths[leaf % 256] = u8(length) }
    rank += leaves
  }

  Code { lengths }
}

// Counts the leaves at each depth of a Huffman tree, given them in rising order. Branches are made
// in rising order too, so the lightest node is always the next leaf or the next branch.
fn leaves_by_depth(leaves: [u64], max_length: MaxLength) -> [Int; longest + 1] {
  require 2 <= leaves.size <= symbol_count

  // A node that isn't there weighs too much to be chosen.
  first_branch = leaves.size + 1
  root = 2 * leaves.size - 1
  var weights = [Int.max_value(); 2 * symbol_count], parents = [u16(0); 2 * symbol_count]
  for at, leaf in leaves { weights[at] = Int(leaf >> 8) }
  var leaf = 0, branch = first_branch
  for parent in first_branch..=root {
    var weight = 0
    for _ in 0..2 {
      is_leaf = Int(weights[leaf] <= weights[branch])
      child = branch + is_leaf * (leaf - branch)
      leaf += is_leaf
      branch += 1 - is_leaf
      parents[child] = u16(parent)
      weight += weights[child]
    }

    weights[parent] = weight
  }

  var depths = [u8(0); 2 * symbol_count], by_depth = [0; longest + 1]
  for node in reverse first_branch..root { depths[node] = depths[parents[node]] + 1 }
  for parent in parents[..leaves.size] { by_depth[min(Int(depths[parent]) + 1, max_length)] += 1 }
  make_room(edit by_depth, max_length)
  by_depth
}

// Leaves that were too deep have been raised to `max_length`, where there isn't room for them all.
// Each pass moves one of them beside a higher leaf, which goes down a level.
fn make_room(edit by_depth: [Int; longest + 1], max_length: MaxLength) {
  var needed = 0
  for depth in 1..=max_length { needed += by_depth[depth] << (max_length - depth) }
  for _ in (1 << max_length)..needed {
    higher = by_depth[..max_length].find_last_where(leaves => leaves > 0)
      else panic("the deepest level has room for every symbol")
    by_depth[max_length] -= 1
    by_depth[higher] -= 1
    by_depth[higher + 1] += 2
  }
}

// Returns how many bits it takes to write symbols that occur this many times each.
pub fn Code.bits_for(self, counts: Counts) -> Size {
  var bits = 0
  for symbol, count in counts { bits += Int(count) * Int(@lengths[symbol]) }
  bits
}

// Returns each symbol's bits.
pub fn Code.strings(self) -> [u16; symbol_count] {
  (symbols, count) = @symbols()
  var strings = [u16(0); symbol_count], next = u32(0)
  for symbol in symbols[..count] { strings[symbol] = take_string(edit next, @lengths[symbol]) }
  strings
}

// `next` is the next free string, highest bit first, padded with zeros to 16 bits.
inline fn take_string(edit next: u32, length: Length) -> u16 {
  string = u16(next).reverse_bits()
  next += u32(1) << (16 - Int(length))
  string
}

// Returns the symbols that are used, from the shortest to the longest, and how many there are.
simd fn Code.symbols(self) -> ([u8; symbol_count], Size) {
  claim never panics
  claim result.1 <= symbol_count
  claim every symbol in result.0[..result.1] { @lengths[symbol] > 0 }
  claim @shares(result.0[..result.1]) == @lengths.sum(length => share(length))

  var symbols = [u8(0); symbol_count], count = 0
  for step in 4..4 * (longest + 1) {
    invariant count == count_before(@lengths, step / 4, 64 * (step % 4))
      and 0 <= count <= symbol_count
    invariant @shares(symbols[..count]) == shares_before(@lengths, step / 4, 64 * (step % 4))

    (length, first) = (u8(step / 4), 64 * (step % 4))
    var found = masks.bitmask_x64(lane => @lengths[first + lane] == length)
    spec var from = 0
    while found != 0 {
      invariant every lane in 0..64 {
        has_bit(found, lane) == (lane >= from and @lengths[first + lane] == length)
      }

      invariant count == count_before(@lengths, length, first + from) and 0 <= count <= symbol_count
      invariant @shares(symbols[..count]) == shares_before(@lengths, length, first + from)

      lane = masks.first_set_bit(found)
      proof pass_others(@lengths, length, first + from, first + lane)
      proof pass_one(@lengths, length, first + lane)
      symbols[count] = u8(first + lane)
      count += 1
      found = masks.clear_first_set_bit(found)
      spec from = lane + 1
    }

    proof pass_others(@lengths, length, first + from, first + 64)
    proof pass_length(@lengths, length)
  }

  (symbols, count)
}

// Fills a table that has, for each value of the next `max_length` bits, what `meaning` makes of the
// symbol that they start with and its length.
pub inline fn Code.fill_table<T: Plain>(
  self,
  max_length: MaxLength,
  edit table: [T],
  meaning: fn(u8, Length) -> T,
) {
  proved require @is_complete(max_length) and table.size == 1 << max_length

  (symbols, count) = @symbols()
  var filled = 1, next = u32(0)
  for at, symbol in symbols[..count] {
    invariant next == @shares(symbols[..at]) and is_short(next, max_length)
    invariant divides_table(filled, max_length)

    length = @lengths[symbol]
    while filled < 1 << Int(length) {
      invariant divides_table(filled, max_length)

      table.copy_items(0, filled, filled)
      filled *= 2
    }

    proof @room_is_left(symbols[..count], at)
    proof stays_short(next, length, max_length)
    table[take_string(edit next, length)] = meaning(symbol, length)
  }

  while filled < table.size {
    invariant divides_table(filled, max_length)

    table.copy_items(0, filled, filled)
    filled *= 2
  }
}

pub fn Code.write(self, edit output: low_bits.Writer) {
  var unused = u32(0), last = first_length
  for length in @lengths {
    if length == 0 {
      unused += 1
      continue
    }

    if unused > 0 {
      write_step(skip_step, edit output)
      width = unused.bit_width() - 1
      output.unary(u32(width))
      output.put(Int(unused) - (1 << width), width)
    }

    change = Int(length) - last
    write_step(2 * change.abs() + Int(change < 0), edit output)
    (unused, last) = (0, Int(length))
  }
}

inline fn write_step(step: Size, edit output: low_bits.Writer) {
  output.put((1 + 2 * (step % 2)) << (step / 2), step / 2 + 2)
}

// Reads a code whose symbols are all below `symbols`.
pub fn Code.read(edit input: low_bits.Reader, symbols: Size, max_length: MaxLength) -> Code {
  require symbols <= symbol_count
  claim never panics
  claim if succeeds { result.is_complete(max_length) }
  claim if succeeds {
    every unused in symbols..symbol_count { result.lengths[unused] == 0 }
  }

  var lengths: [Length; symbol_count] = [0; symbol_count]
  var symbol = 0, length = first_length, room = 1 << max_length
  while room > 0 {
    invariant 0 <= symbol
      and every unused in min(symbol, symbols)..symbol_count { lengths[unused] == 0 }
    invariant lengths.sum(used => share(used)) + room * share(max_length) == 1 << 16

    half = input.unary()
    is_odd = input.unsigned(1)
    if symbol >= symbols or half > longest { fail Damage.bad_coding }
    if 2 * half + is_odd == skip_step {
      width = input.unary()
      if width >= 8 { fail Damage.bad_coding }
      symbol += (1 << width) + input.unsigned(width)
      continue
    }

    length += half * (1 - 2 * is_odd)
    if not 1 <= length <= max_length { fail Damage.bad_coding }
    prove (1 << (max_length - length)) * share(max_length) == share(length)

    lengths[symbol] = u8(length)
    symbol += 1
    room -= 1 << (max_length - length)
  }

  if room < 0 { fail Damage.bad_coding }
  Code { lengths }
}
