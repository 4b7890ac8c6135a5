// The articles that are being packed. Pieces are read when they're needed, a batch at a time, and
// reading a file twice takes no longer than finding the memory to keep it.
import io
import ./catalogs { Catalog, Listed }
import ./listing { Changed, Listing }
import ./pieces { PackLimit, Span }

pub data Article { name: Text, contents: List<u8> }

// Only tests pack articles from memory.
type Origin = folder(read Listing) | memory([Article])

pub type Collection { origin: Origin, pub readonly catalog: Catalog }

pub fn Collection.of(held: [Article], limit: PackLimit) -> Collection {
  claim result.holds(held.map(article => article.contents)) and result.catalog.limit == limit
  claim result.catalog.articles.map(listed => listed.name) == held.map(article => article.name)

  articles = held.map(article => Listed { name: article.name, size: article.contents.size })
  Collection { origin: :memory(held), catalog: Catalog.of(articles, limit) }
}

pub fn Collection.in_folder(folder: read Listing, limit: PackLimit) -> Collection {
  Collection { origin: :folder(folder), catalog: Catalog.of(folder.articles(), limit) }
}

// Fails unless the folder is still as it was listed.
pub fn Collection.confirm_unchanged(self) {
  claim if succeeds and @origin is :folder(_) { Listing.confirm_unchanged returned _ }

  if @origin is :folder(folder) { folder.confirm_unchanged() }
}

// The failure for an article that has changed.
pub fn Collection.article_changed(self, name: Str) -> Changed { Changed.at(@listing().top, name) }

// The same, when it isn't known which one has.
pub fn Collection.folder_changed(self) -> Changed { Changed.whole(@listing().top) }

fn Collection.listing(self) -> read Listing {
  :folder(folder) = @origin else panic("articles in memory can't change")
  folder
}

// Whether the articles have these contents. For a folder, that's by every reading so far.
pub spec fn Collection.holds(self, texts: [List<u8>]) -> Bool {
  @catalog.describes(texts) and match @origin {
    :folder(_) => every at, text in texts { file_holds(@catalog.articles[at].name, text) }
    :memory(held) => texts == held.map(article => article.contents)
  }
}

spec fn file_holds(name: Str, contents: [u8]) -> Bool {
  (every io.Folder.read(_, path, _) returned whole { path != name or whole == contents })
    and every io.Folder.open(_, path) returned file {
      path != name or io.holds(file.name, contents)
    }
}

// Returns the bytes of these pieces, one after another.
pub fn Collection.read(self, ids: [u32]) -> List<u8> {
  claim never uses files except [files.read]
  claim every texts: List<List<u8>> {
    if succeeds and @holds(texts) { result == @catalog.joined(ids, texts) }
  }

  var bytes = List<u8>(), done = 0
  bytes.reserve_exact(@catalog.size_of(ids))
  while done < ids.size {
    invariant 0 <= done <= ids.size

    article = @catalog.spans[ids[done]].article
    rest = ids[done..]
    count = rest.find_where(id => @catalog.spans[id].article != article) else rest.size
    @read_from(article, rest[..count], edit bytes)
    done += count
  }

  bytes
}

// Adds the bytes of some pieces of one article.
fn Collection.read_from(self, article: Size, ids: [u32], edit bytes: List<u8>) {
  proved require every id in ids { @catalog.spans.get(id)?.article == article }
  claim every texts: List<List<u8>> {
    if succeeds and @holds(texts) { bytes == old bytes + @catalog.joined(ids, texts) }
  }

  spans = ids.map(id => @catalog.spans[id])
  prove every texts: List<List<u8>> {
    if article < texts.size {
      @catalog.joined(ids, texts) == spans.flat_map(span => span.bytes_in(texts[article]))
    }
  }

  match @origin {
    :folder(folder) => read_spans(
      folder.top,
      @catalog.articles[article],
      spans,
      edit bytes,
    ) catch io.Error(e) {
      listing.fail_to_read(e)
    }
    :memory(held) => for span in spans {
      bytes.extend(held[article].contents[span.start..span.start + span.size])
    }
  }
}

fn read_spans(folder: io.Folder, article: Listed, spans: [Span], edit bytes: List<u8>) {
  claim every contents: List<u8> {
    if succeeds and file_holds(article.name, contents) {
      bytes == old bytes + spans.flat_map(span => span.bytes_in(contents))
    }
  }

  // Opening a file takes a lock that all the cores share, but reading one whole doesn't.
  if spans is [whole] and whole.start == 0 and whole.size == article.size {
    contents = folder.read(article.name, max_bytes: article.size)
    if contents.size != article.size { fail Changed.at(folder, article.name) }
    bytes.extend(contents)
    return
  }

  file = folder.open(article.name)
  if file.size() != article.size { fail Changed.at(folder, article.name) }
  for span in spans {
    bytes.extend(file.read_exact(span.start, span.size) else fail Changed.at(folder, article.name))
  }
}
