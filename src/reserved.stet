// The names that unpack can't write, since the library keeps them for its unfinished folders.

pub const prefix = ".partial-tree-of-"

pub fn is_reserved(path: Str) -> Bool {
  path.bytes.split('/').any(part => part.first_items(prefix.size).equals_no_case_ascii(prefix))
}

test is_reserved {
  ".partial-tree-of-"      => true
  "a/.PARTIAL-tree-Of-b/c" => true
  ".partial-tree-of"       => false
  "a.partial-tree-of-b"    => false
  ""                       => false
}
