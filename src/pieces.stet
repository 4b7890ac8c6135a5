// Cuts articles into the pieces that blocks are made of. Most articles are one piece.
import crc
import ./coder/coder

// The most bytes that a block may unpack to.
pub type Limit = Int where 1 <= it <= coder.max_size

// A limit for a new archive. Packing holds dozens of blocks for each core, so larger ones would run
// out of memory. Earlier versions wrote them, so a reader has to take any Limit.
pub type PackLimit = Limit where it <= 16 << 20

// Pieces are numbered from 0, in the order of their articles.
pub data Piece { id: Size, bytes: [u8] }

// Where a piece is in its article.
pub data Span { article: u32, size: u32, start: Size }

// Every piece but the last fills a block. An empty article has no pieces.
pub fn cut(article: u32, size: Size, limit: Limit) -> List<Span> {
  claim is_cut(result, article, size, limit)

  // Cutting loses no byte, and repeats none.
  claim result.sum(span => Int(span.size)) == size
  claim every at, span in result { span.start == result[..at].sum(done => Int(done.size)) }
  claim every span in result { span.article == article and 1 <= span.size <= limit }

  // Only an article that's larger than the limit can span blocks.
  claim (result.size > 1) == (size > limit)

  var spans = List<Span>(), start = 0
  while start < size {
    part = min(size - start, limit)
    spans.push(Span { article, size: u32(part), start })
    start += part
  }

  spans
}

// Whether these are an article's pieces, where a reader expects each of them to start and end.
pub spec fn is_cut(spans: [Span], article: Int, size: Int, limit: Limit) -> Bool {
  spans.size == size.ceil_div(limit) and every at, span in spans {
    span.article == article
      and span.start == at * limit
      and span.size == min(size - at * limit, limit)
  }
}

// The bytes of an article that a span covers.
pub spec fn Span.bytes_in(self, contents: [u8]) -> [u8] {
  end = @start + @size
  if end <= contents.size { contents[@start..end] } else { [] }
}

// An article's pieces, joined, are its bytes.
pub proof fn cut_rejoins(spans: [Span], article: Int, contents: [u8], limit: Limit) {
  require is_cut(spans, article, contents.size, limit)
  claim spans.flat_map(span => span.bytes_in(contents)) == contents

  prove every done in 0..=spans.size {
    spans[..done].flat_map(span => span.bytes_in(contents))
      == contents[..min(done * limit, contents.size)]
  }
}

// Returns how many pieces an article of this size is cut into.
pub fn count(size: Size, limit: Limit) -> Size { size.ceil_div(limit) }

pub fn checksum(bytes: [u8]) -> u32 { crc.crc32(0, bytes) }

pub fn total_size(pieces: [Piece]) -> Int { pieces.sum(piece => piece.bytes.size) }

test "an article is cut only if it's over the limit" {
  expect cut(7, 0, 3) == []
  expect cut(7, 3, 3) == [Span { article: 7, size: 3, start: 0 }]
  expect cut(7, 4, 3) == cut(7, 3, 3) + [Span { article: 7, size: 1, start: 3 }]
}

test "count agrees with cut" (size: u16, limit: Limit) {
  expect count(size, limit) == cut(0, size, limit).size
}
