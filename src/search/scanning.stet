// Finds terms in a name or a text that arrives in pieces. It keeps none of the text, not even the
// current word, so its memory doesn't depend on how long they are.
import /src/folding
import ./terms { Terms, root }
import ./words

pub data Findings {
  has_term: List<Bool>,  // by the term's number
  count: Size = 0,       // how many words begin a match
  first: Size? = none,   // the offset of the first of those
}

pub fn Findings.has_every_term(self) -> Bool { not @has_term.has(false) }

// A word from which the text so far spells the start of some term, and how far that has got.
data Attempt { start: Size, node: Size = root, has_matched: Bool = false }

pub type Scanner {
  pub readonly terms: read Terms,
  findings: Findings,
  attempts: List<Attempt> = [],
  in_word: Bool = false,
  scanned: Size = 0,
  // The start of a character that the last piece ended in.
  partial_char: List<u8> = [],
  scratch: List<Int> = [],
}
  claim fit(@terms, @findings, @attempts) and @findings.count + @attempts.size <= @scanned

spec fn fit(terms: Terms, findings: Findings, attempts: [Attempt]) -> Bool {
  findings.has_term.size == terms.count
    and every attempt in attempts { attempt.node < terms.nodes.size }
}

// How many bytes have been added.
pub spec fn Scanner.added(self) -> Int { @scanned + @partial_char.size }

pub fn Scanner.new(terms: read Terms) -> Scanner {
  claim result.added() == 0 and result.terms.count == terms.count

  Scanner { terms, findings: Findings { has_term: List.filled(terms.count, false) } }
}

pub fn Scanner.add(edit self, piece: [u8]) {
  proved require @added() + piece.size <= Size.largest()
  claim @added() == old @added() + piece.size and @terms.count == old @terms.count

  if @partial_char.is_empty() { @scan(piece) } else { @scan(@partial_char + piece) }
}

fn Scanner.scan(edit self, bytes: [u8]) {
  proved require @scanned + bytes.size <= Size.largest()
  claim @added() == old @scanned + bytes.size

  whole = bytes.trim_partial_char()
  start = @scanned
  var at: Size = 0
  loop {
    if @attempts.is_empty() { (at, @in_word) = skip(whole, at, @in_word, @terms) }
    @scanned = start + at
    if at == whole.size { break }
    (c, size) = words.char_at(whole, at)
    @read(c, size)
    at += size
  }

  @partial_char = bytes[whole.size..]
}

// Passes over ASCII and invalid bytes in which no match can begin, which is most of most articles.
// Returns where it stopped, and whether that follows part of a word.
inline fn skip(bytes: [u8], start: Size, follows_word: Bool, terms: Terms) -> (Size, Bool) {
  var at = start, in_word = follows_word
  while at + 1 < bytes.size {
    byte = bytes[at]

    // Each half of these tests is hard to predict, so they take one branch between them.
    may_be_longer = (byte >= 0xc0) & ((bytes[at + 1] & 0xc0) == 0x80)
    if may_be_longer | (terms.may_start[byte] & (not in_word)) { break }
    in_word = words.is_ascii_word[byte]
    at += 1
  }

  (at, in_word)
}

inline fn Scanner.read(edit self, c: Char, size: Size) {
  proved require 1 <= size <= Size.largest() - @scanned
  claim @scanned == old @scanned + size

  was_in_word = @in_word
  @in_word = words.is_in_word(c, was_in_word)
  if @in_word and not was_in_word { @attempts.push(Attempt { start: @scanned }) }
  @scanned += size
  if @attempts.is_empty() { return }
  if @in_word {
    folding.each_folded(
      c,
      edit @scratch,
      code => advance(edit @attempts, edit @findings, @terms, code),
    )
  } else if was_in_word {
    advance(edit @attempts, edit @findings, @terms, words.gap)
  }
}

// Takes every attempt one code further, and ends those that no term goes on with.
inline fn advance(edit attempts: List<Attempt>, edit findings: Findings, terms: Terms, code: Int) {
  proved require fit(terms, findings, attempts) and findings.count + attempts.size <= Size.largest()
  claim fit(terms, findings, attempts)
  claim findings.count + attempts.size <= old findings.count + old attempts.size

  var kept = 0
  for at in 0..attempts.size {
    var attempt = attempts[at]
    attempt.node = terms.next(attempt.node, code) else {
      findings.record(attempt)
      continue
    }

    if terms.nodes[attempt.node].term is some(term) {
      findings.has_term[term] = true
      attempt.has_matched = true
    }

    attempts[kept] = attempt
    kept += 1
  }

  attempts.truncate(kept)
}

// Attempts don't end in the order in which they started, since a longer term takes longer.
fn Findings.record(edit self, ended: Attempt) {
  if not ended.has_matched { return }
  @count += 1
  @first = min(@first else ended.start, ended.start)
}

pub fn Scanner.finish(take self) -> Findings {
  claim result.has_term.size == old @terms.count

  // A partial character is now invalid bytes, which end a word just as the text's end does.
  if @in_word { advance(edit @attempts, edit @findings, @terms, words.gap) }
  for attempt in @attempts { @findings.record(attempt) }
  @findings
}

pub fn scan(terms: Terms, text: [u8]) -> Findings {
  var scanner = Scanner.new(terms)
  scanner.add(text)
  scanner.finish()
}
