// What each command does with files and streams.
import io
import ./archive
import ./packing
import ./pieces { Article, Limit }

pub data NoSuchArticle { name: Text }
pub data ArchiveInFolder {}

pub fn pack(folder: Path, to: Path, limit: Limit) {
  // An archive is saved only once its articles have been read back from it.
  claim before io.save(_, saved, _) { archive.reads_back(file: saved) returned true }

  // It could replace an article, and the next run would take it for one.
  if io.is_within(to, folder) { fail ArchiveInFolder {} }

  articles = read_articles(folder)
  file = packing.pack(articles, limit)
  if not archive.reads_back(file, articles) { panic("the new archive doesn't read back") }
  io.save(to, file)
}

fn read_articles(path: Path) -> List<Article> {
  folder = io.Folder.open_to_read(path)
  var articles = List<Article>()
  for entry in folder.walk(enter: _ => true) {
    if entry.stat.kind is :file {
      articles.push(Article { name: entry.name, contents: folder.read(entry.name) })
    } else if entry.stat.kind is not :folder {
      Log.line("skipped {entry.name}, which isn't a regular file")
    }
  }

  articles.sort_by(article => article.name[..])
  articles
}

pub fn show(from: Path, name: Str) {
  var reader = open(from)
  entry = reader.find(name) else fail NoSuchArticle { name }
  io.with_stdout(add => reader.read(entry, add))
}

fn open(path: Path) -> archive.Reader { archive.Reader.open(:file(io.open(path))) }
