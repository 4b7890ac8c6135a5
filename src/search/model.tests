// A slow, plain search by the rules in README.md and NOTES.md, and texts to try it on. It shares no
// code with the real one.
import printf
import system
import unicode
import /src/collections { Article }

// `value` is none for an invalid byte.
pub data Character { value: Char?, offset: Size }

pub fn characters(text: [u8]) -> List<Character> {
  var all = List<Character>(), offset = 0
  while offset < text.size {
    value = text.decode_char(offset)?.0
    all.push(Character { value, offset })
    offset += value?.utf8_size() else 1
  }

  all
}

data Word { folded: Text, offset: Size }

fn words_of(text: [u8]) -> List<Word> {
  var all = List<Word>(), in_word = false
  for Character { value, offset } in characters(text) {
    label = if value is some(c) { unicode.category(c).label } else { "" }
    if not in_word and (label.starts_with("L") or label.starts_with("N")) {
      all.push(Word { folded: "", offset })
    }

    in_word =
      label.starts_with("L") or label.starts_with("N") or (in_word and label.starts_with("M"))
    if in_word and value is some(c) {
      for part in unicode.nfd("{c}").chars {
        if not '\u{300}' <= part <= '\u{36f}' {
          all[all.size - 1].folded.add(unicode.fold_simple("{part}"))
        }
      }
    }
  }

  all
}

// Returns the offset of each word that begins a match of the term.
pub fn matches(term: Str, text: [u8]) -> List<Size> {
  wanted = words_of(term)
  all = words_of(text)
  var found = List<Size>()
  for start in 0..=all.size - wanted.size {
    is_match = every at in 0..wanted.size {
      if at == wanted.size - 1 and term.ends_with("*") {
        all[start + at].folded.starts_with(wanted[at].folded)
      } else {
        all[start + at].folded == wanted[at].folded
      }
    }

    if is_match { found.push(all[start].offset) }
  }

  found
}

// The same, for any of the terms, in order and without repeats.
pub fn matches_of_any(terms: [Text], text: [u8]) -> List<Size> {
  Set.of(terms.flat_map(term => matches(term, text))).keys().sorted()
}

// Returns the excerpt for a match that starts at this offset.
pub fn excerpt(text: [u8], offset: Size) -> Text {
  all = characters(text)
  match_at = all.count(c => c.offset < offset)
  var at = match_at, line = ""
  while at > 0 and match_at - at < 30 and not all[at - 1].ends_line() { at -= 1 }
  while at < all.size and line.char_count() < 80 and not all[at].ends_line() {
    line.push_char(all[at].value else '\u{fffd}')
    at += 1
  }

  printf.replace_control_chars(line)
}

fn Character.ends_line(self) -> Bool { @value is some('\n' | '\r') }

// Returns the lines that a search prints. The articles are in the order of their names.
pub fn search(terms: [Text], articles: [Article]) -> List<Text> {
  var named = List<(Size, Text)>(), others = List<(Size, Text)>()
  for article in articles {
    name = system.raw_name_bytes(article.name)
    starts = matches_of_any(terms, article.contents)
    shown = if starts.first() is some(first) { excerpt(article.contents, first) } else { "" }
    line = "{starts.size}\t{printf.replace_control_chars(article.name)}\t{shown}"
    if terms.all(term => matches(term, name).size > 0) {
      named.push((name.size, line))
    } else if terms.all(
      term => matches(term, name).size + matches(term, article.contents).size > 0
    ) {
      others.push((starts.size, line))
    }
  }

  (named.sorted_by(row => row.0) + others.sorted_by(row => -row.0)).map(row => copy row.1)
}

// The same, with --names.
pub fn search_names(terms: [Text], articles: [Article]) -> List<Text> {
  without_texts = articles.map(article => Article { name: article.name, contents: [] })
  search(terms, without_texts).map(line => copy line[2..line.size - 1])
}

// There are few of these, so that generated terms often match generated texts.
pub table Letter | text: Str {
  a              | "a"
  capital_a      | "A"
  accented_a     | "Ậ"
  b              | "b"
  four_bytes     | "𐐀"
}

pub type Token =
  | word(Letter)
  | letter(Letter)
  | accent
  | other_mark
  | dash
  | line_feed
  | carriage_return
  | partial_char
  | filler
  | byte(u8)

pub fn text_of(tokens: [Token]) -> List<u8> {
  var text = List<u8>()
  for token in tokens {
    match token {
      :word(letter) => text.extend("{letter.text} ")
      :letter(letter) => text.extend(letter.text)
      :accent => text.extend("\u{301}")
      :other_mark => text.extend("\u{20dd}")
      :dash => text.extend("—")
      :line_feed => text.push('\n')
      :carriage_return => text.push('\r')
      :partial_char => text.extend("𐐀".bytes[..3])
      :filler => text.extend("🙂".repeat(14))
      :byte(byte) => text.push(byte)
    }
  }

  text
}

// `rest` says whether each further letter starts a new word.
pub data Term { first: Letter, rest: Few<(Bool, Letter)>, is_prefix: Bool }

pub type Few<T> = List<T> where it.size <= 2

pub fn Term.text(self) -> Text {
  rest = @rest.map(((is_new, letter)) => "{if is_new { "_" } else { "" }}{letter.text}")
  "{@first.text}{rest.join("")}{if @is_prefix { "*" } else { "" }}"
}
