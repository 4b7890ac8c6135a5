// The articles that are being packed. Pieces are read when they're needed, a batch at a time, and
// reading a file twice takes no longer than finding the memory to keep it.
import io
import ./catalogs { Catalog }
import ./listing { Listed }
import ./pieces { Limit, Span }

pub data Article { name: Text, contents: List<u8> }

// An article in a folder is no longer what was listed, or what was read before.
pub data Changed {}

type Source = folder(read io.Folder) | memory([Article])

pub type Collection { source: Source, pub readonly catalog: Catalog }

pub fn Collection.of(held: [Article], limit: Limit) -> Collection {
  articles = held.map(article => Listed { name: article.name, size: article.contents.size })
  Collection { source: :memory(held), catalog: Catalog.of(articles, limit) }
}

pub fn Collection.in_folder(
  folder: read io.Folder,
  take articles: List<Listed>,
  limit: Limit,
) -> Collection {
  Collection { source: :folder(folder), catalog: Catalog.of(articles, limit) }
}

// Returns the bytes of these pieces, one after another.
pub fn Collection.read(self, ids: [u32]) -> List<u8> {
  var bytes = List<u8>()
  bytes.reserve_exact(@catalog.size_of(ids))
  for spans in ids.map(id => @catalog.spans[id]).chunks_by(span => span.article) {
    article = spans[0].article
    match @source {
      :folder(folder) => read_spans(
        folder,
        @catalog.articles[article],
        spans,
        edit bytes,
      ) catch io.Error(e) {
        if e.reason is :missing { fail Changed {} }
        fail e
      }
      :memory(held) => for span in spans {
        bytes.extend(held[article].contents[span.start..span.start + span.size])
      }
    }
  }

  bytes
}

fn read_spans(folder: io.Folder, article: Listed, spans: [Span], edit bytes: List<u8>) {
  // Opening a file takes a lock that all the cores share, but reading one whole doesn't.
  if spans[0].size == article.size {
    contents = folder.read(article.name)
    if contents.size != article.size { fail Changed {} }
    bytes.extend(contents)
    return
  }

  file = folder.open(article.name)
  if file.size() != article.size { fail Changed {} }
  for span in spans {
    bytes.extend(file.read_exact(span.start, span.size) else fail Changed {})
  }
}
