import system
import ./model { Tokens }

fn is_fit(name: Str, path: Str) -> Bool { Title.of(name) is some(title) and title.fits(path) }

test "case and accents don't count" {
  expect is_fit(each("cafe", "CAFÉ", "cafe\u{301}"), each("Cafe", "café", "CAFE\u{301}"))
  expect is_fit("οδος", "ΟΔΌΣ") and is_fit("\u{1112}\u{1161}", "하") and is_fit("a=b", "a≠b")
  expect not is_fit("ss", "ß") and not is_fit("fi", "ﬁ") and not is_fit("か", "が")
}

test "spaces and punctuation count" {
  expect is_fit("st. lucia", "St. Lucia.txt")
  for name in ["st lucia", "st.lucia", "st.  lucia", "st._lucia", "st. lucia ", "st. luc*"] {
    expect not is_fit(name, "St. Lucia.txt")
  }
}

test "an invalid byte equals only itself" {
  for byte in u8(128)..=255 {
    path = system.decode_file_name(['A', byte])
    expect ["a", "a\u{fffd}", "a{Char(byte)}"].all(name => not is_fit(name, path))
    for other in u8(128)..=255 {
      expect is_fit(system.decode_file_name(['a', other]), path) == (other == byte)
    }
  }
}

test "only whole folders may be left off, and only at the front" {
  path = "gods/roman/Mars.txt"
  for name in ["mars.txt", "roman/mars.txt", "gods/roman/mars"] { expect is_fit(name, path) }
  for name in ["ars", "oman/mars.txt", "/mars.txt", "gods/mars.txt", "roman", "./mars", "mars/"] {
    expect not is_fit(name, path)
  }
}

test "the ending starts at the last dot in the file's own name, unless that starts it" {
  expect is_fit("a.tar", "a.tar.gz") and is_fit("a", "a.") and is_fit(".a", "b/.a.txt")
  expect ["a", "a.tar.", "a.tar.g", "gz"].all(name => not is_fit(name, "a.tar.gz"))
  expect not is_fit("a", "a.d/b") and not is_fit("a/", "a/.b") and not is_fit("a.txt", "a")
}

test "an empty name fits nothing" {
  expect not is_fit("", each("", "a", ".a", "a/.b", "\u{301}", "\u{301}.txt"))
}

test "every short name fits the short paths that the model says it does" {
  paths = model.every_text(3)
  for name in model.every_text(2) {
    for path in paths { expect is_fit(name, path) == model.fits(name, path) }
  }
}

test "any part of a longer path fits it just if the model says so" (tokens: Tokens) {
  path = model.text_of(tokens)
  for start in 0..tokens.size {
    for end in start..=tokens.size {
      name = model.text_of(tokens[start..end]).upper_ascii()
      expect is_fit(name, path) == model.fits(name, path)
    }
  }
}
