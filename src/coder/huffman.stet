// Canonical Huffman codes for up to 256 symbols, written lowest bit first.
//
// A code is described by the length of each symbol's bit string, as steps. A step is half of its
// number in unary, as 0s and then a 1, and then the number's lowest bit.
//
//   0              the same length as the last symbol that's used, or 6 for the first
//   1              some symbols that aren't used: their count's width less 1 in unary, and then
//                  the bits below its highest
//   2, 3, 4, 5 …   that length plus 1, less 1, plus 2, less 2 and so on
//
// Every code is complete, so any bits start with some symbol, and its description ends with its
// last symbol.
import masks
import cursor/low_bits
import sorted/numbers
import /src/damage { Damage }

pub const symbol_count = 256
const longest = 11
const first_length = 6
const skip_step = 1

pub type Length = u8 where it <= longest
pub type MaxLength = Int where 8 <= it <= longest

// How many times each symbol occurs.
pub type Counts = [u32; symbol_count]

pub type Code { pub readonly lengths: [Length; symbol_count] }

// Returns a short code, in which no bit string is longer than `max_length`.
pub fn Code.of(counts: Counts, max_length: MaxLength) -> Code {
  // Each of these is a count and then its symbol.
  var used = [u64(0); symbol_count + 1], size = 0
  for symbol, count in counts {
    used[size] = (u64(count) << 8) | u64(symbol)
    size += Int(count > 0)
  }

  // A complete code has at least two symbols.
  for symbol in 0..2 {
    if size >= 2 or counts[symbol] > 0 { continue }
    used[size] = u64(symbol)
    size += 1
  }

  numbers.sort_u64s(edit used[..size])
  var lengths: [Length; symbol_count] = [0; symbol_count], rank = 0
  for length, leaves in reverse leaves_by_depth(used[..size], max_length) {
    for leaf in used[rank..rank + leaves] { lengths[leaf % 256] = u8(length) }
    rank += leaves
  }

  Code { lengths }
}

// Counts the leaves at each depth of a Huffman tree, given them in rising order. Branches are made
// in rising order too, so the lightest node is always the next leaf or the next branch.
fn leaves_by_depth(leaves: [u64], max_length: MaxLength) -> [Int; longest + 1] {
  require 2 <= leaves.size <= symbol_count

  // A node that isn't there weighs too much to be chosen.
  first_branch = leaves.size + 1
  root = 2 * leaves.size - 1
  var weights = [Int.max_value(); 2 * symbol_count], parents = [u16(0); 2 * symbol_count]
  for at, leaf in leaves { weights[at] = Int(leaf >> 8) }
  var leaf = 0, branch = first_branch
  for parent in first_branch..=root {
    var weight = 0
    for _ in 0..2 {
      is_leaf = Int(weights[leaf] <= weights[branch])
      child = branch + is_leaf * (leaf - branch)
      leaf += is_leaf
      branch += 1 - is_leaf
      parents[child] = u16(parent)
      weight += weights[child]
    }

    weights[parent] = weight
  }

  var depths = [u8(0); 2 * symbol_count], by_depth = [0; longest + 1]
  for node in reverse first_branch..root { depths[node] = depths[parents[node]] + 1 }
  for parent in parents[..leaves.size] { by_depth[min(Int(depths[parent]) + 1, max_length)] += 1 }
  make_room(edit by_depth, max_length)
  by_depth
}

// Leaves that were too deep have been raised to `max_length`, where there isn't room for them all.
// Each pass moves one of them beside a higher leaf, which goes down a level.
fn make_room(edit by_depth: [Int; longest + 1], max_length: MaxLength) {
  var needed = 0
  for depth in 1..=max_length { needed += by_depth[depth] << (max_length - depth) }
  for _ in (1 << max_length)..needed {
    higher = by_depth[..max_length].find_last_where(leaves => leaves > 0)
      else panic("the deepest level has room for every symbol")
    by_depth[max_length] -= 1
    by_depth[higher] -= 1
    by_depth[higher + 1] += 2
  }
}

// Returns how many bits it takes to write symbols that occur this many times each.
pub fn Code.bits_for(self, counts: Counts) -> Size {
  var bits = 0
  for symbol, count in counts { bits += Int(count) * Int(@lengths[symbol]) }
  bits
}

// Returns each symbol's bits.
pub fn Code.strings(self) -> [u16; symbol_count] {
  var strings = [u16(0); symbol_count]
  @each_string((symbol, _, string) => { strings[symbol] = string })
  strings
}

// Returns the symbols that are used, from the shortest to the longest, and how many there are.
simd fn Code.symbols(self) -> ([u8; symbol_count], Size) {
  var symbols = [u8(0); symbol_count], count = 0
  for step in 4..4 * (longest + 1) {
    (length, first) = (u8(step / 4), 64 * (step % 4))
    var found = masks.bitmask_x64(lane => @lengths[first + lane] == length)
    while found != 0 {
      symbols[count] = u8(first + masks.first_set_bit(found))
      count += 1
      found = masks.clear_first_set_bit(found)
    }
  }

  (symbols, count)
}

// Visits each of them with its length and its bits.
inline fn Code.each_string(self, visit: fn(u8, Length, u16)) {
  (symbols, count) = @symbols()
  var next = u32(0)  // The next free string, highest bit first, padded with zeros to 16 bits.
  for symbol in symbols[..count] {
    visit(symbol, @lengths[symbol], u16(next).reverse_bits())
    next += u32(1) << (16 - Int(@lengths[symbol]))
  }
}

// Fills a table that has, for each value of the next few bits, what `meaning` makes of the symbol
// that they start with and its length. Its size has to be 2 to the power of the code's max_length.
pub inline fn Code.fill_table<T: Plain>(self, edit table: [T], meaning: fn(u8, Length) -> T) {
  var filled = 1
  @each_string((symbol, length, string) => {
    while filled < 1 << Int(length) {
      table.copy_items(0, filled, filled)
      filled *= 2
    }

    table[string] = meaning(symbol, length)
  })

  while filled < table.size {
    table.copy_items(0, filled, filled)
    filled *= 2
  }
}

pub fn Code.write(self, edit output: low_bits.Writer) {
  var unused = u32(0), last = first_length
  for length in @lengths {
    if length == 0 {
      unused += 1
      continue
    }

    if unused > 0 {
      write_step(skip_step, edit output)
      width = unused.bit_width() - 1
      output.unary(u32(width))
      output.put(Int(unused) - (1 << width), width)
    }

    change = Int(length) - last
    write_step(2 * change.abs() + Int(change < 0), edit output)
    (unused, last) = (0, Int(length))
  }
}

inline fn write_step(step: Size, edit output: low_bits.Writer) {
  output.put((1 + 2 * (step % 2)) << (step / 2), step / 2 + 2)
}

// Reads a code whose symbols are all below `symbols`.
pub fn Code.read(edit input: low_bits.Reader, symbols: Size, max_length: MaxLength) -> Code {
  require symbols <= symbol_count

  var lengths: [Length; symbol_count] = [0; symbol_count]
  var symbol = 0, length = first_length, room = 1 << max_length
  while room > 0 {
    half = input.unary()
    is_odd = input.unsigned(1)
    if symbol >= symbols or half > longest { fail Damage.bad_coding }
    if 2 * half + is_odd == skip_step {
      width = input.unary()
      if width >= 8 { fail Damage.bad_coding }
      symbol += (1 << width) + input.unsigned(width)
      continue
    }

    length += half * (1 - 2 * is_odd)
    if not 1 <= length <= max_length { fail Damage.bad_coding }
    lengths[symbol] = u8(length)
    symbol += 1
    room -= 1 << (max_length - length)
  }

  if room < 0 { fail Damage.bad_coding }
  Code { lengths }
}
