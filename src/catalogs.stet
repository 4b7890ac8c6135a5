// What's known of a collection without reading it: its articles, and the pieces that they make.
import ./listing { Listed }
import ./pieces { Limit, Piece, Span }

pub type Catalog {
  pub readonly articles: List<Listed>,
  pub readonly limit: Limit,
  pub readonly spans: List<Span>,  // Each piece's, by its id.
}

// The articles have to be in the order of their names.
pub fn Catalog.of(take articles: List<Listed>, limit: Limit) -> Catalog {
  var spans = List<Span>()
  for at, article in articles { spans.append(pieces.cut(u32(at), article.size, limit)) }
  Catalog { articles, limit, spans }
}

// Returns the id of an article's first piece, or of the next one's if it has none.
pub fn Catalog.first_piece(self, article: Size) -> Size {
  @spans.partition_point(span => span.article < article)
}

pub fn Catalog.size_of(self, ids: [u32]) -> Size { ids.sum(id => Int(@spans[id].size)) }

// Divides up the bytes of these pieces, which come one after another.
pub fn Catalog.pieces_in(self, ids: [u32], bytes: [u8]) -> List<Piece> {
  from bytes

  var found = List<Piece>(), start = 0
  for id in ids {
    end = start + @spans[id].size
    found.push(Piece { id, bytes: bytes[start..end] })
    start = end
  }

  found
}
