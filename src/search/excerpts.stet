// The part of a line that's shown around a match.
import ./words

const chars_before = 30
const most_chars = 80
const longest_char = 4

// An excerpt needs at most this many bytes before the match's start, and this many from there on.
pub const bytes_before = chars_before * longest_char
pub const bytes_after = most_chars * longest_char

// Returns the excerpt for the match that starts between `before` and `after`. They may be cut
// anywhere beyond the sizes above, since a character that's cut there is too far away to be shown.
pub fn excerpt(before: [u8], after: [u8]) -> Text {
  // Whatever an article has in it, it can't add a line or a column, or send a terminal an escape.
  claim every byte in result.bytes { byte >= ' ' and byte != 127 }

  line_start = if before.find_last_where(is_line_end) is some(at) { at + 1 } else { 0 }
  lead = characters(before[line_start..], before.size)
  shown = lead.last_items(chars_before)

  var text = ""
  for c in shown + characters(after, most_chars - shown.size) {
    text.push_char(if c.is_unsafe_to_print() { '\u{fffd}' } else { c })
  }

  text
}

// Returns the first line's characters, or the first `most` of them.
fn characters(bytes: [u8], most: Size) -> List<Char> {
  var found = List<Char>(), at: Size = 0
  while found.size < most and at < bytes.size and not is_line_end(bytes[at]) {
    (c, size) = words.char_at(bytes, at)
    found.push(c)
    at += size
  }

  found
}

fn is_line_end(byte: u8) -> Bool { byte is '\n' | '\r' }
