import ./model { Few, Term, Token }

// Returns the count, and the offset of the first match.
fn found(typed: [Text], text: [u8]) -> (Size, Size?) {
  findings = scan(Terms.of(typed), text)
  (findings.count, findings.first)
}

test "a term has to have a word" {
  expect Terms.of(["mars", each("", "*", " _-", "\u{301}", "\u{10feff}")]) fails terms.NoWord(_)
}

test "a term matches whole words, unless it ends with a star" {
  expect found(["cafe"], "cafes CAFÉ decafe cafe\u{301}") == (2, 6)
  expect found(["cafe*"], "caf cafes CAFÉ decafe") == (2, 4)
  expect found(["cafe *"], "cafes") == (1, 0) and found(["cafe* "], "cafes") == (0, none)
  expect found(["r* p*"], "red planet, r planet") == (1, 12)
}

test "a term's words come in a row, with any separators between them" {
  expect found(["red planet"], "red_\r\n planet, red hot planet, redplanet, red") == (1, 0)
  expect found(["a a b"], "a a a b") == (1, 2) and found(["a a"], "a a a") == (2, 0)
  expect found(["red planet"], concat(["red", [0xe2, 0x82], "planet", [0xe2]])) == (1, 0)
}

test "a word counts once, and the first match is the one that begins first" {
  expect found(["red", "RED", "r*", "red planet"], "a red planet") == (1, 2)
  expect found(["b", "a b c d"], "a b c d") == (2, 0)
  expect found(["b", "a b c d"], "a b c e") == (1, 2)
}

fn expect_same_as_model(typed: [Text], text: [u8], piece_size: Size) {
  all = Terms.of(typed)
  var scanner = Scanner.new(all)
  for piece in text.chunks(piece_size) { scanner.add(piece) }
  findings = scanner.finish()
  starts = model.matches_of_any(typed, text)
  expect findings.count == starts.size and findings.first == starts.first()
  expect findings.has_every_term() == typed.all(term => not model.matches(term, text).is_empty())
}

test "it finds what the model does, however the text is cut" (
  first: Term,
  others: Few<Term>,
  tokens: List<Token>,
) {
  typed = ([first] + others).map(term => term.text())
  for size in [1, 2, 3, 5, 1000] { expect_same_as_model(typed, model.text_of(tokens), size) }
}

test "it finds what the model does in any bytes" (before: List<u8>, term: Text, after: List<u8>) {
  text = concat([before, term, "7", after])
  for size in [1, 2, 1000] { expect_same_as_model(["{term}7", "7*"], text, size) }
}

test "no byte is passed over wrongly, whatever comes before or after it" {
  byte = u8(each(0..256))
  for next in [u8('z'), ' ', 0x80, 0xaa, 0xbf, 0xc3] {
    text = concat([[byte, next], "z a", [byte, next], "z ", [byte, next], "z"])
    for term in ["z", "a*", "0*", "9zz", "zzz", "ê*"] { expect_same_as_model([term], text, 100) }
  }
}
