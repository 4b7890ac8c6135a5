// What's known of a collection without reading it: its articles, and the pieces that they make.
import ./pieces { Limit, Piece, Span, is_cut }

// An article that hasn't been read yet.
pub data Listed { name: Text, size: Size }

pub type Catalog {
  pub readonly articles: List<Listed>,
  pub readonly limit: Limit,
  pub readonly spans: List<Span>,  // Each piece's, by its id.
  // The id at which each article's pieces start, and then the one at which the last article's end.
  pub readonly firsts: List<Size>,
}
  // The pieces are those of each article in turn, and there are no others.
  claim @firsts.size == @articles.size + 1 and @firsts[0] == 0 and @firsts.last() == @spans.size
  claim every at in 0..@articles.size {
    at + 1 < @firsts.size
      and @firsts[at] <= @firsts[at + 1] <= @spans.size
      and is_cut(@spans[@firsts[at]..@firsts[at + 1]], at, @articles[at].size, @limit)
  }
  // Each piece lies within its article, and fits in a block.
  claim every span in @spans {
    span.article < @articles.size
      and span.start + span.size <= @articles[span.article].size
      and 1 <= span.size <= @limit
  }

// The articles have to be in the order of their names.
pub fn Catalog.of(take articles: List<Listed>, limit: Limit) -> Catalog {
  claim result.articles == old articles and result.limit == limit

  var spans = List<Span>(), firsts: List<Size> = [0]
  for at, article in articles {
    spans.append(pieces.cut(u32(at), article.size, limit))
    firsts.push(spans.size)
  }

  Catalog { articles, limit, spans, firsts }
}

// Returns how many pieces an article has.
pub fn Catalog.piece_count(self, article: Size) -> Size {
  require article < @articles.size

  // The reader works this out from the article's size.
  claim result == pieces.count(@articles[article].size, @limit)

  // Only an article that's larger than the limit has more than one, and so can span blocks.
  claim (result > 1) == (@articles[article].size > @limit)

  @firsts[article + 1] - @firsts[article]
}

// Whether these could be the contents of the articles.
pub spec fn Catalog.describes(self, texts: [List<u8>]) -> Bool {
  texts.size == @articles.size and every at, text in texts { text.size == @articles[at].size }
}

// A piece's bytes, if the articles have these contents.
pub spec fn Catalog.bytes_of(self, id: Int, texts: [List<u8>]) -> [u8] {
  claim if @describes(texts) { result.size == (@spans.get(id)?.size else 0) }

  span = @spans.get(id) else return []
  text = texts.get(span.article) else return []
  span.bytes_in(text)
}

// Cutting loses no byte, and repeats none: an article's pieces, joined, are its contents.
pub proof fn pieces_rejoin(catalog: Catalog, texts: [List<u8>], article: Size) {
  require catalog.describes(texts), article < texts.size

  spec ids = range_list(catalog.firsts[article], catalog.firsts[article + 1])
  claim ids.flat_map(id => catalog.bytes_of(id, texts)) == texts[article]

  spans = catalog.spans[catalog.firsts[article]..catalog.firsts[article + 1]]
  pieces.cut_rejoins(spans, article, texts[article], catalog.limit)
  prove every done in 0..=spans.size {
    ids[..done].flat_map(id => catalog.bytes_of(id, texts))
      == spans[..done].flat_map(span => span.bytes_in(texts[article]))
  }
}

// The bytes of these pieces, one after another.
pub spec fn Catalog.joined(self, ids: [u32], texts: [List<u8>]) -> [u8] {
  ids.flat_map(id => @bytes_of(id, texts))
}

proof fn Catalog.joined_size(self, ids: [u32], texts: [List<u8>]) {
  require @describes(texts)
  claim @joined(ids, texts).size == @exact_size_of(ids)

  if ids.size > 0 { @joined_size(ids[..ids.size - 1], texts) }
}

pub fn Catalog.size_of(self, ids: [u32]) -> Size {
  claim result == @exact_size_of(ids)

  ids.sum(id => Int(@spans[id].size))
}

// The same, for proofs, where the sum can't overflow.
pub spec fn Catalog.exact_size_of(self, ids: [u32]) -> Int {
  ids.sum(id => Int(@spans.get(id)?.size else 0))
}

// Whether the pieces have these ids, and the sizes that go with them.
pub spec fn Catalog.are_pieces(self, members: [Piece], ids: [u32]) -> Bool {
  members.size == ids.size and every at, piece in members {
    piece.id == ids[at] and piece.id < @spans.size and piece.bytes.size == @spans[piece.id].size
  }
}

// Whether each piece has the bytes that its id stands for.
pub spec fn Catalog.are_exact(self, members: [Piece], texts: [List<u8>]) -> Bool {
  every piece in members { piece.bytes == @bytes_of(piece.id, texts) }
}

// Divides up the bytes of some blocks, which come one after another.
pub fn Catalog.blocks_in(self, blocks: [List<u32>], bytes: [u8]) -> List<[u8]> {
  from bytes
  claim result.size == blocks.size
  claim every texts: List<List<u8>> {
    if @describes(texts) and bytes == @joined(blocks.flat_map(ids => ids), texts) {
      every at, block in result { block == @joined(blocks[at], texts) }
    }
  }

  var found = List<[u8]>(), start = 0
  for at, ids in blocks {
    invariant found.size == at
    invariant every texts: List<List<u8>> {
      if @describes(texts) and bytes == @joined(blocks.flat_map(own => own), texts) {
        bytes[start..] == @joined(blocks[at..].flat_map(own => own), texts)
          and every done, block in found { block == @joined(blocks[done], texts) }
      }
    }

    prove every texts: List<List<u8>> {
      if @describes(texts) { @joined(ids, texts).size == @exact_size_of(ids) }
    } by {
      if @describes(texts) { @joined_size(ids, texts) }
    }

    end = start + @size_of(ids)
    found.push(bytes[start..end])
    start = end
  }

  found
}

// The same, but divides each block further into its pieces.
pub fn Catalog.pieces_in(self, blocks: [List<u32>], bytes: [u8]) -> List<List<Piece>> {
  from bytes
  claim result.size == blocks.size
    and every at, members in result { @are_pieces(members, blocks[at]) }
  claim every texts: List<List<u8>> {
    if @describes(texts) and bytes == @joined(blocks.flat_map(ids => ids), texts) {
      every members in result { @are_exact(members, texts) }
    }
  }

  divided = @blocks_in(blocks, bytes)
  List.filled_by(blocks.size, at => @pieces_of_block(blocks[at], divided[at]))
}

fn Catalog.pieces_of_block(self, ids: [u32], bytes: [u8]) -> List<Piece> {
  from bytes
  claim @are_pieces(result, ids)
  claim every texts: List<List<u8>> {
    if @describes(texts) and bytes == @joined(ids, texts) { @are_exact(result, texts) }
  }

  var found = List<Piece>(), start = 0
  for at, id in ids {
    invariant every texts: List<List<u8>> {
      if @describes(texts) and bytes == @joined(ids, texts) {
        bytes[start..] == @joined(ids[at..], texts) and @are_exact(found, texts)
      }
    }

    end = start + @spans[id].size
    found.push(Piece { id, bytes: bytes[start..end] })
    start = end
  }

  found
}
