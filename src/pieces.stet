// Cuts articles into the pieces that blocks are made of. Most articles are one piece.
import ./coder/coder

// The most bytes that a block may unpack to.
pub type Limit = Int where 1 <= it <= coder.max_size

pub data Article { name: Text, contents: List<u8> }

// Pieces are numbered from 0, in the order of their articles.
pub data Piece { id: Size, bytes: [u8] }

pub fn cut_all(articles: [Article], limit: Limit) -> List<Piece> {
  claim every id, piece in result { piece.id == id and piece.bytes.size <= limit }

  // Cutting loses no byte, and repeats none.
  claim joined(result) == articles.flat_map(article => article.contents[..])

  var pieces = List<Piece>()
  for article in articles {
    spec before = joined(pieces)
    parts = cut(article.contents, limit)
    for at, bytes in parts {
      invariant joined(pieces) == before + parts[..at].flat_map(part => part)

      pieces.push(Piece { id: pieces.size, bytes })
    }
  }

  pieces
}

spec fn joined(pieces: [Piece]) -> [u8] { pieces.flat_map(piece => piece.bytes) }

// Every piece but the last fills a block. An empty article has no pieces.
fn cut(contents: [u8], limit: Limit) -> List<[u8]> {
  claim result.flat_map(bytes => bytes) == contents
  claim every bytes in result { 1 <= bytes.size <= limit }

  // Only an article that's larger than the limit can span blocks.
  claim (result.size > 1) == (contents.size > limit)

  var parts = List<[u8]>(), done = 0
  while done < contents.size {
    part = contents[done..].first_items(limit)
    parts.push(part)
    done += part.size
  }

  parts
}

// Returns how many pieces an article of this size is cut into.
pub fn count(size: Size, limit: Limit) -> Size { size.ceil_div(limit) }

pub fn total_size(pieces: [Piece]) -> Int { pieces.sum(piece => piece.bytes.size) }

test "an article is cut only if it's over the limit" {
  expect cut("", 3) == []
  expect cut("abc", 3) == ["abc".bytes]
  expect cut("abcd", 3) == ["abc".bytes, "d".bytes]
}

test "count agrees with cut" (contents: List<u8>, limit: Limit) {
  expect count(contents.size, limit) == cut(contents, limit).size
}
