// What each command does with files and streams.
import error
import file_trees
import io
import printf
import system
import ./archive
import ./collections { Article, Collection }
import ./packing
import ./pieces { Limit }

pub data NoSuchArticle { name: Text }
pub data ArchiveInFolder {}
pub data CantUnpack { folder: Text, reason: Text }

pub fn pack(folder: Path, to: Path, limit: Limit, effort: u16) {
  // It could replace an article, and the next run would take it for one.
  if io.is_within(to, folder) { fail ArchiveInFolder {} }

  articles = read_articles(folder)
  (file, report) = packing.pack(Collection.of(articles, limit), effort)
  io.save(to, file)
  Console.print(report.text())
}

fn read_articles(path: Path) -> List<Article> {
  folder = io.Folder.open_to_read(path)
  var articles = List<Article>()
  for entry in folder.walk(enter: _ => true) {
    if entry.stat.kind is :file {
      articles.push(Article { name: entry.name, contents: folder.read(entry.name) })
    } else if entry.stat.kind is not :folder {
      Log.line("skipped {entry.name}, which isn't a regular file")
    }
  }

  articles.sort_by(article => article.name[..])
  articles
}

pub fn show(from: Path, name: Str) {
  var reader = open(from)
  entry = reader.find(name) else fail NoSuchArticle { name }
  io.with_stdout(add => reader.read(entry, add))
}

pub fn list(from: Path) {
  for entry in open(from).entries() {
    blocks = entry.places.map(place => "{place.block}").join(",")
    Console.print("{entry.size}\t{blocks}\t{printf.replace_control_chars(entry.name)}")
  }
}

// Whatever pack accepts has to come back, so the library's limits on sizes and names are lifted.
// It still refuses a name that leads out of the folder.
const tree_options = system.TreeOptions {
  max_total_bytes: Size.largest(),
  max_entries: Size.largest(),
  max_name_bytes: Size.largest(),
  max_depth: Size.largest(),
  allow_control_chars: true,
  mode: 0o666,
}

pub fn unpack(from: Path, folder: Path) {
  var reader = open(from)
  entries = reader.entries_by_block()
  file_trees.save_tree_with(folder, tree_options, (edit tree) => {
    for entry in entries { tree.add_file(entry.name, add => reader.read(entry, add)) }
  }) catch error.Error(e) {
    fail CantUnpack { folder: "{folder}", reason: "{e}" }
  }
}

pub fn check(from: Path) {
  var reader = open(from)
  entries = reader.entries_by_block()
  for entry in entries {
    reader.read(entry, _ => {})
  }

  Console.print("no damage in {entries.size.with_noun("article", "articles")}")
}

fn open(path: Path) -> archive.Reader { archive.Reader.open(:file(io.open(path))) }
