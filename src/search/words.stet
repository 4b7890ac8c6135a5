// What a word is, and the form in which words are compared.
import unicode

type Kind = letter_or_number | mark | separator

table kind_of(category: unicode.Category) -> Kind {
  :uppercase_letter or :lowercase_letter or :titlecase_letter => :letter_or_number
  :modifier_letter or :other_letter => :letter_or_number
  :decimal_number or :letter_number or :other_number => :letter_or_number
  :nonspacing_mark or :spacing_mark or :enclosing_mark => :mark
  else                              => :separator
}

// Whether each byte is an ASCII letter or digit.
pub const is_ascii_word: [Bool; 256] = ascii_word_bytes()

fn ascii_word_bytes() -> [Bool; 256] {
  var found = [false; 256]
  for byte in u8(0)..128 { found[byte] = byte.is_letter() or byte.is_digit() }
  found
}

// Returns whether a character is part of a word, given whether the one before it was.
pub inline fn is_in_word(c: Char, follows_word: Bool) -> Bool {
  if Int(c) < 128 { return is_ascii_word[Int(c)] }
  match kind_of(unicode.category(c)) {
    :letter_or_number => true
    :mark => follows_word
    :separator => false
  }
}

// Returns the character at an offset, and its size. An invalid byte is read as U+FFFD.
pub inline fn char_at(bytes: [u8], at: Size) -> (Char, Size) {
  require at < bytes.size
  claim 1 <= result.1 <= bytes.size - at

  if bytes[at] < 128 { return (Char(bytes[at]), 1) }
  bytes.decode_char(at) else ('\u{fffd}', 1)
}

// Visits the code points that a character is compared as, which have no case or accents. `scratch`
// only saves allocating a list for each character.
pub inline fn each_folded(c: Char, edit scratch: List<Int>, visit: fn(Int)) {
  if Int(c) < 128 { return visit(Int(c.lower_ascii())) }
  scratch.clear()
  unicode.push_nfd_codes(edit scratch, c)
  for code in scratch {
    if code is not 0x300..=0x36f { visit(without_case(code)) }
  }
}

// The same, but adds them to a list.
pub inline fn push_folded(edit codes: List<Int>, c: Char, edit scratch: List<Int>) {
  claim codes == old codes + folded_char(c)

  each_folded(c, edit scratch, code => codes.push(code))
}

// What a character is compared as: its decomposition, with no accents and with its case folded.
pub spec fn folded_char(c: Char) -> [Int] {
  if Int(c) < 128 { return [Int(c.lower_ascii())] }
  decomposition(c).filter(code => code is not 0x300..=0x36f).map(code => folded_code(code))
}

spec fn folded_code(code: Int) -> Int {
  if u32.of(code) is some(number) and Char.of(number) is some(c) {
    Int(unicode.fold_char(c))
  } else {
    code
  }
}

// Only proofs use this, since a spec function can't call one that edits its argument.
fn decomposition(c: Char) -> List<Int> {
  claim never panics
  claim terminates

  var codes = List<Int>()
  unicode.push_nfd_codes(edit codes, c)
  codes
}

// Only a character has a case. The library doesn't claim that it decomposes characters into
// characters, so nothing here relies on that.
fn without_case(code: Int) -> Int {
  claim result == folded_code(code)

  number = u32.of(code) else return code
  c = Char.of(number) else return code
  Int(unicode.fold_char(c))
}

// Stands for the end of a word, and any separators after it. No word has it.
pub const gap = Int(' ')

// Returns the text's words, folded, with a gap after each.
pub fn folded(text: Str) -> List<Int> {
  var codes = List<Int>(), scratch = List<Int>(), in_word = false
  for c in "{text} ".chars {
    was_in_word = in_word
    in_word = is_in_word(c, was_in_word)
    if in_word { push_folded(edit codes, c, edit scratch) } else if was_in_word { codes.push(gap) }
  }

  codes
}
