// The form in which characters are compared, in a search's words and in titles alike.
import unicode

// Visits the code points that a character is compared as, which have no case or accents. `scratch`
// only saves allocating a list for each character.
pub inline fn each_folded(c: Char, edit scratch: List<Int>, visit: fn(Int)) {
  if Int(c) < 128 { return visit(Int(c.lower_ascii())) }
  scratch.clear()
  unicode.push_nfd_codes(edit scratch, c)
  for code in scratch {
    if code is not 0x300..=0x36f { visit(without_case(code)) }
  }
}

// The same, but adds them to a list.
pub inline fn push_folded(edit codes: List<Int>, c: Char, edit scratch: List<Int>) {
  claim codes == old codes + folded_char(c)

  each_folded(c, edit scratch, code => codes.push(code))
}

// What a character is compared as: its decomposition, with no accents and with its case folded.
pub spec fn folded_char(c: Char) -> [Int] {
  if Int(c) < 128 { return [Int(c.lower_ascii())] }
  decomposition(c).filter(code => code is not 0x300..=0x36f).map(code => folded_code(code))
}

spec fn folded_code(code: Int) -> Int {
  if u32.of(code) is some(number) and Char.of(number) is some(c) {
    Int(unicode.fold_char(c))
  } else {
    code
  }
}

// Only proofs use this, since a spec function can't call one that edits its argument.
fn decomposition(c: Char) -> List<Int> {
  claim never panics
  claim terminates

  var codes = List<Int>()
  unicode.push_nfd_codes(edit codes, c)
  codes
}

// Only a character has a case. The library doesn't claim that it decomposes characters into
// characters, so nothing here relies on that.
fn without_case(code: Int) -> Int {
  claim result == folded_code(code)

  number = u32.of(code) else return code
  c = Char.of(number) else return code
  Int(unicode.fold_char(c))
}
