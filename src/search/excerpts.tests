import ./model { Token }

// Passes on no more of the text than an excerpt is said to need.
fn excerpt_at(text: [u8], offset: Size) -> Text {
  excerpt(text[..offset].last_items(bytes_before), text[offset..].first_items(bytes_after))
}

test "an excerpt stays within its line" {
  end = each("\n", "\r", "\r\n")
  expect excerpt("one{end}is ", "Mars.{end}two") == "is Mars."
  expect excerpt("one{end}", "Mars{end}") == "Mars" and excerpt("", "Mars") == "Mars"
}

test "an excerpt has 30 characters before the match and 80 in all, whatever their size" {
  c = each("a", "é", "火", "𐐀")
  lead = each(0, 29, 30, 31, 200)
  text = "{c.repeat(lead)}M{c.repeat(200)}"
  expect excerpt_at(text, lead * c.size)
    == "{c.repeat(min(lead, 30))}M{c.repeat(79 - min(lead, 30))}"
}

test "each invalid byte and control character is replaced" {
  expect excerpt([0xe2, 0x82], concat(["a\t\u{1b}\u{202e}\u{2028}b", [0xf0, 0x90, 0x90]]))
    == "��a����b���"
}

test "an excerpt is the same as the model's" (tokens: List<Token>, copies: u8) {
  text = model.text_of(List.filled(1 + copies % 4, tokens).join([]))
  for c in model.characters(text).first_items(60) {
    expect excerpt_at(text, c.offset) == model.excerpt(text, c.offset)
  }
}
