// What a word is.
import unicode
import /src/folding { push_folded }

type Kind = letter_or_number | mark | separator

table kind_of(category: unicode.Category) -> Kind {
  :uppercase_letter or :lowercase_letter or :titlecase_letter => :letter_or_number
  :modifier_letter or :other_letter => :letter_or_number
  :decimal_number or :letter_number or :other_number => :letter_or_number
  :nonspacing_mark or :spacing_mark or :enclosing_mark => :mark
  else                              => :separator
}

// Whether each byte is an ASCII letter or digit.
pub const is_ascii_word: [Bool; 256] = ascii_word_bytes()

fn ascii_word_bytes() -> [Bool; 256] {
  var found = [false; 256]
  for byte in u8(0)..128 { found[byte] = byte.is_letter() or byte.is_digit() }
  found
}

// Returns whether a character is part of a word, given whether the one before it was.
pub inline fn is_in_word(c: Char, follows_word: Bool) -> Bool {
  if Int(c) < 128 { return is_ascii_word[Int(c)] }
  match kind_of(unicode.category(c)) {
    :letter_or_number => true
    :mark => follows_word
    :separator => false
  }
}

// Returns the character at an offset, and its size. An invalid byte is read as U+FFFD.
pub inline fn char_at(bytes: [u8], at: Size) -> (Char, Size) {
  require at < bytes.size
  claim 1 <= result.1 <= bytes.size - at

  if bytes[at] < 128 { return (Char(bytes[at]), 1) }
  bytes.decode_char(at) else ('\u{fffd}', 1)
}

// Stands for the end of a word, and any separators after it. No word has it.
pub const gap = Int(' ')

// Returns the text's words, folded, with a gap after each.
pub fn folded(text: Str) -> List<Int> {
  var codes = List<Int>(), scratch = List<Int>(), in_word = false
  for c in "{text} ".chars {
    was_in_word = in_word
    in_word = is_in_word(c, was_in_word)
    if in_word { push_folded(edit codes, c, edit scratch) } else if was_in_word { codes.push(gap) }
  }

  codes
}
