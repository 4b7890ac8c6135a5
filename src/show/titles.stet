// A name as people type it, and which paths it fits.
import /src/folding

// Whether the name is the path, but for case and accents, folders at the front, and the ending.
pub spec fn name_fits(name: Str, path: Str) -> Bool {
  (typed, chars) = (folded(name.char_list()), path.char_list())
  not name.is_empty() and any end in 0..=chars.size {
    (end == chars.size or starts_ending(chars, end)) and is_tail(typed, chars[..end])
  }
}

// No rule for titles stands in the way of an exact path.
pub proof fn path_fits_itself(path: Str) { claim path.is_empty() or name_fits(path, path) }

// Whether this is the last dot in the file's own name, and doesn't start that name.
spec fn starts_ending(path: [Char], at: Int) -> Bool {
  0 < at < path.size
    and path[at] == '.'
    and path[at - 1] != '/'
    and every later in at + 1..path.size { path[later] != '.' and path[later] != '/' }
}

// Whether the path folds to `typed`, once any number of whole folders are left off its front.
spec fn is_tail(typed: [Int], path: [Char]) -> Bool {
  any start in 0..=path.size {
    (start == 0 or path[start - 1] == '/') and folded(path[start..]) == typed
  }
}

spec fn folded(chars: [Char]) -> [Int] { chars.flat_map(c => folding.folded_char(c)) }

pub type Title { pub readonly name: Text, codes: List<Int> }
  claim not @name.is_empty() and @codes == folded(@name.char_list())

// Returns none for the empty name, which fits nothing.
pub fn Title.of(name: Str) -> Title? {
  claim if result is some(title) { title.name == name } else { name.is_empty() }

  if name.is_empty() { return none }
  var codes = List<Int>(), scratch = List<Int>()
  for c in name.char_list() { folding.push_folded(edit codes, c, edit scratch) }
  Title { name, codes }
}

pub fn Title.fits(self, path: Str) -> Bool {
  claim result == name_fits(@name, path)

  chars = path.char_list()
  @fits_end_of(chars) or (ending_of(chars) is some(dot) and @fits_end_of(chars[..dot]))
}

// Returns where the ending starts.
fn ending_of(path: [Char]) -> Size? {
  claim every at in 0..path.size { starts_ending(path, at) == (result == at) }

  at = try path.find_last_where(c => c is '.' | '/')
  if path[at] == '.' and at > 0 and path[at - 1] != '/' { at } else { none }
}

// Folding is slow, so this works back from the end, and stops at the first difference.
fn Title.fits_end_of(self, path: [Char]) -> Bool {
  claim result == is_tail(@codes, path)

  var left = @codes[..], codes = List<Int>(), scratch = List<Int>()
  for at, c in reverse path {
    invariant @codes == left + folded(path[at..])
    invariant every start in at + 1..=path.size {
      path[start - 1] != '/' or folded(path[start..]) != @codes
    }

    if c == '/' and left.is_empty() { return true }
    codes.clear()
    folding.push_folded(edit codes, c, edit scratch)
    prove every start in 0..=at {
      folded(path[start..]) == folded(path[start..at]) + codes + folded(path[at + 1..])
    }

    left = left.strip_suffix(codes) else return false
  }

  left.is_empty()
}
