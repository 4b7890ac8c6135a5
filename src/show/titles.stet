// A name as people type it, and which paths it fits.
import /src/search/words

pub type Title { folded: List<Int> }

// Returns none for the empty name, which fits nothing.
pub fn Title.of(name: Str) -> Title? {
  if name.is_empty() { return none }
  var folded = List<Int>(), scratch = List<Int>()
  for c in name.char_list() {
    words.each_folded(c, edit scratch, code => folded.push(code))
  }

  Title { folded }
}

pub fn Title.fits(self, path: Str) -> Bool {
  chars = path.char_list()
  @fits_end_of(chars) or (ending_of(chars) is some(dot) and @fits_end_of(chars[..dot]))
}

// Returns where the ending starts.
fn ending_of(path: [Char]) -> Size? {
  at = try path.find_last_where(c => c is '.' | '/')
  if path[at] == '.' and at > 0 and path[at - 1] != '/' { at } else { none }
}

// Whether it's the path, less any folders at the front. Folding is slow, so this works back from
// the end, and stops at the first difference.
fn Title.fits_end_of(self, path: [Char]) -> Bool {
  var left = @folded[..], codes = List<Int>(), scratch = List<Int>()
  for c in reverse path {
    if c == '/' and left.is_empty() { return true }
    codes.clear()
    words.each_folded(c, edit scratch, code => codes.push(code))
    left = left.strip_suffix(codes) else return false
  }

  left.is_empty()
}
