// Slow, plain rules for titles, as README.md and NOTES.md give them, and names to try them on. They
// share no code with the real ones.
import system
import unicode

fn plain(text: Str) -> Text {
  var kept = ""
  for c in text.chars {
    for part in unicode.nfd("{c}").chars {
      if not '\u{300}' <= part <= '\u{36f}' { kept.push_char(part) }
    }
  }

  unicode.fold_simple(kept)
}

// Returns the path, and all that's left of it without some folders or its ending.
pub fn shortenings(path: Str) -> List<Text> {
  parts = path.split('/').list()
  (stem, ending) = parts[parts.size - 1].cut_last('.')
  var all = List<Text>()
  for first in 0..parts.size {
    all.push(parts[first..].join("/"))
    if ending is not none and stem != "" {
      all.push((parts[first..parts.size - 1] + [stem]).join("/"))
    }
  }

  all
}

pub fn fits(name: Str, path: Str) -> Bool {
  name != "" and shortenings(path).any(short => plain(short) == plain(name))
}

// Returns the path that a name opens, and how many it's the first of. The paths are in order.
pub fn choose(name: Str, paths: [Text]) -> (Text, Size)? {
  fitting = paths.filter(path => fits(name, path))
  if fitting.has(name) { return (name, 1) }
  (try fitting.sorted_by(path => system.raw_name_bytes(path).size).first(), fitting.size)
}

// There are few of these, so that generated names often fit generated paths.
pub table Token | text: Str {
  a             | "a"
  capital_a     | "A"
  accented_a    | "Ậ"
  accent        | "\u{301}"
  syllable      | "하"
  vowel         | "\u{1161}"  // The syllable decomposes to a consonant and this.
  invalid_byte  | "\u{10feff}"
  space         | " "
  dot           | "."
  slash         | "/"
}

pub type Tokens = List<Token> where it.size <= 8

pub fn text_of(tokens: [Token]) -> Text { tokens.map(token => token.text).join("") }

// Returns every text of up to this many tokens.
pub fn every_text(most: Size) -> List<Text> {
  if most == 0 { return [""] }
  [""] + every_text(most - 1).flat_map(start => Token.all.map(token => start + token.text))
}
