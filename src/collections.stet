// The articles that are being packed. Pieces are read when they're needed, a batch at a time.
import ./pieces { Limit, Piece, Span }

pub data Article { name: Text, contents: List<u8> }

// An article that hasn't been read yet.
pub data Listed { name: Text, size: Size }

pub type Collection {
  held: [Article],
  pub readonly articles: List<Listed>,
  pub readonly limit: Limit,
  pub readonly spans: List<Span>,  // Each piece's, by its id.
}

// The articles have to be in the order of their names.
pub fn Collection.of(held: [Article], limit: Limit) -> Collection {
  articles = held.map(article => Listed { name: article.name, size: article.contents.size })
  var spans = List<Span>()
  for at, article in articles { spans.append(pieces.cut(u32(at), article.size, limit)) }
  Collection { held, articles, limit, spans }
}

// Returns the id of an article's first piece, or of the next one's if it has none.
pub fn Collection.first_piece(self, article: Size) -> Size {
  @spans.partition_point(span => span.article < article)
}

// Returns the bytes of these pieces, one after another.
pub fn Collection.read(self, ids: [u32]) -> List<u8> {
  var bytes = List<u8>()
  bytes.reserve_exact(@size_of(ids))
  for id in ids {
    span = @spans[id]
    bytes.extend(@held[span.article].contents[span.start..span.start + span.size])
  }

  bytes
}

pub fn Collection.size_of(self, ids: [u32]) -> Size { ids.sum(id => Int(@spans[id].size)) }

// Divides up what `read` returned.
pub fn Collection.pieces_in(self, ids: [u32], bytes: [u8]) -> List<Piece> {
  from bytes

  var found = List<Piece>(), start = 0
  for id in ids {
    end = start + @spans[id].size
    found.push(Piece { id, bytes: bytes[start..end] })
    start = end
  }

  found
}
