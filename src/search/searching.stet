// Finds the articles that match some terms, on all cores, and ranks them.
import cores
import printf
import system
import /src/archive { Reader }
import /src/lookup { Entry }
import /src/texts { InDamagedBlock, Texts }
import ./excerpts
import ./scanning { Findings, Scanner }
import ./terms { Terms }

// An article that matches.
pub data Hit { name: Text, is_by_name: Bool, count: Size = 0, excerpt: Text = "" }

pub fn Hit.shown_name(self) -> Text { printf.replace_control_chars(@name) }

pub fn Hit.line(self) -> Text { "{@count}\t{@shown_name()}\t{@excerpt}" }

// A lower rank comes first. The name comes last because `list` is in the order of the names.
fn Hit.rank(self) -> (Bool, Int, Str) {
  (not @is_by_name, if @is_by_name { system.raw_name_bytes(@name).size } else { -@count }, @name)
}

// Whether one hit may be printed before another.
spec fn may_precede(one: Hit, other: Hit) -> Bool {
  (one_size, other_size) =
    (system.raw_name_bytes(one.name).size, system.raw_name_bytes(other.name).size)
  if one.is_by_name != other.is_by_name { return one.is_by_name }
  if one.is_by_name and one_size != other_size { return one_size < other_size }
  if not one.is_by_name and one.count != other.count { return one.count > other.count }
  one.name <= other.name
}

spec fn is_ranked(hits: [Hit]) -> Bool {
  every at in 1..hits.size { may_precede(hits[at - 1], hits[at]) }
}

// `left_out` is how many articles have a piece in a damaged block, and so may or may not match.
pub data Results { hits: List<Hit> = [], left_out: Size = 0 }

pub fn search_names(reader: Reader, terms: Terms) -> Results {
  claim Reader.unpack never called and Reader.unpack_if_sound never called
  claim if succeeds { is_ranked(result.hits) }

  var hits = List<Hit>()
  for entry in reader.entries() {
    if scanning.scan(terms, entry.name).has_every_term() {
      hits.push(Hit { name: entry.name, is_by_name: true })
    }
  }

  hits.sort_by(hit => hit.rank())
  Results { hits }
}

pub fn search(reader: Reader, terms: Terms) -> Results {
  claim if succeeds { is_ranked(result.hits) }

  var results = search_entries(reader, terms, reader.entries_by_block())
  results.hits.sort_by(hit => hit.rank())
  results
}

fn search_entries(reader: Reader, terms: Terms, entries: [Entry]) -> Results {
  // No portion is skipped, and none of their damage is forgotten.
  claim if succeeds {
    every articles in portions_of(entries, reader.directory.limit) {
      search_portion(portion: articles) returned _
    }
  }

  claim if succeeds {
    every search_portion returned part { part.left_out <= result.left_out }
  }

  portions = portions_of(entries, reader.directory.limit)
  parts = cores.map(portions, portion => search_portion(reader, terms, portion))
  prove portions.sum(portion => portion.size) == entries.size
  prove every at, part in parts { part.left_out <= portions[at].size }
  prove every done in 0..=parts.size {
    parts[..done].sum(part => part.left_out) <= portions[..done].sum(portion => portion.size)
  }

  joined(parts)
}

fn joined(take parts: List<Results>) -> Results {
  proved require parts.sum(part => part.left_out) <= Size.largest()
  claim result.left_out == (old parts).sum(part => part.left_out)
  claim result.hits == (old parts).flat_map(part => part.hits)

  var results = Results {}
  for part in take parts {
    results.left_out += part.left_out
    results.hits.append(part.hits)
  }

  results
}

// Divides the articles among the cores. Those that share a block stay together, so that it's
// unpacked just once, unless they're long enough for that to make little difference.
fn portions_of(entries: [Entry], limit: Size) -> List<[Entry]> {
  claim result.flat_map(portion => portion) == entries

  var portions = List<[Entry]>(), start = 0, room: Int = archive.portion_size
  for at, entry in entries {
    if room <= 0 and (entry.size > limit or entry.last_block() != entries[at - 1].last_block()) {
      portions.push(entries[start..at])
      start = at
      room = archive.portion_size
    }

    room = max(room - entry.size, 0)
  }

  portions.push(entries[start..])
  portions
}

fn search_portion(reader: Reader, terms: Terms, portion: [Entry]) -> Results {
  claim if succeeds { result.hits.size + result.left_out <= portion.size }

  // No article is skipped, and one that can't be read doesn't go unnoticed.
  claim if succeeds {
    every article in portion { search_article(entry: article) called }
  }

  claim if succeeds and search_article failed _ { result.left_out > 0 }

  var texts = Texts.new(reader), results = Results {}
  for entry in portion {
    found = search_article(edit texts, terms, entry) catch InDamagedBlock(_) {
      results.left_out += 1
      continue
    }

    if found is some(hit) { results.hits.push(hit) }
  }

  results
}

fn search_article(edit texts: Texts, terms: Terms, entry: Entry) -> Hit? {
  var scanner = Scanner.new(terms)
  texts.read(entry, 0, entry.size, piece => scanner.add(piece))
  in_text = scanner.finish()
  in_name = scanning.scan(terms, entry.name)
  if not has_each_term(in_name, in_text) { return none }

  excerpt = if in_text.first is some(first) { excerpt_at(edit texts, entry, first) } else { "" }
  Hit { name: entry.name, is_by_name: in_name.has_every_term(), count: in_text.count, excerpt }
}

fn has_each_term(in_name: Findings, in_text: Findings) -> Bool {
  require in_name.has_term.size == in_text.has_term.size

  every term, has in in_name.has_term { has or in_text.has_term[term] }
}

// A match may begin any number of blocks before it's known to be one, so this reads them again.
fn excerpt_at(edit texts: Texts, entry: Entry, offset: Size) -> Text {
  before = texts.bytes(entry, offset - excerpts.bytes_before, offset)
  excerpts.excerpt(before, texts.bytes(entry, offset, offset + excerpts.bytes_after))
}
