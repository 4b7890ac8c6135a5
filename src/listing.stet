// Lists the files below a folder.
import cores
import io
import parallel
import unix { FileInfo }

// An article that hasn't been read yet.
pub data Listed { name: Text, size: Size }

// `skipped` names what's neither a regular file nor a folder. Both are in the order of their names.
pub data Listing { articles: List<Listed> = [], skipped: List<Text> = [] }

// How many names a core looks up before it asks for more work.
const batch_size = 256

// Whether a failure to read what was listed means that it has changed since.
pub fn is_change(failure: io.Error) -> Bool {
  failure.reason is :missing | :changed | :link | :not_file | :is_folder | :not_folder
}

// Fails in one of those ways if a name that it has seen is no longer what it was.
pub fn Listing.of(top: io.Folder) -> Listing {
  // A walk can miss both names of a file that's renamed meanwhile. The other walk then has either
  // its new name, or its old one, which turns out to be missing.
  var names = names_below(top)
  names.append(names_below(top))
  parallel.sort_owned(edit names, (one, other) => one < other)
  names.dedup()

  var listing = Listing {}
  for part in take cores.map(names.chunks(batch_size).list(), batch => look_up(top, batch)) {
    listing.articles.append(part.articles)
    listing.skipped.append(part.skipped)
  }

  listing
}

// Returns the paths of all that isn't a folder, in no order.
fn names_below(top: io.Folder) -> List<Text> {
  var names = List<Text>(), waiting: List<Text> = [""]
  while waiting.pop() is some(path) {
    entries = if path.is_empty() { entries_of(top) } else { entries_of(top.subfolder(path)) }
    for entry in entries {
      name = if path.is_empty() { entry.text() } else { "{path}/{entry.text()}" }
      kind = if entry.kind is :unknown { top.stat(name)?.kind } else { entry.kind }
      if kind == :folder { waiting.push(name) } else { names.push(name) }
    }
  }

  names
}

fn entries_of(folder: io.Folder) -> List<unix.Entry> {
  var entries = List<unix.Entry>()
  loop {
    match FileInfo.read_names(folder.handle, entries.is_empty()) {
      :ok([]) => return entries
      :ok(more) => entries.append(more)
      :failed(reason) => fail folder.error("", reason)
    }
  }
}

fn look_up(top: io.Folder, names: [Text]) -> Listing {
  var listing = Listing {}
  for name in names {
    stat = top.stat(name) else fail top.error(name, :missing)
    if stat.kind is :folder { fail top.error(name, :is_folder) }
    if stat.kind is not :file {
      listing.skipped.push(name)
      continue
    }

    // An empty article has no pieces to read later. But it may be unreadable, or only seem empty.
    size = if stat.size == 0 { top.read(name).size } else { stat.size }
    listing.articles.push(Listed { name, size })
  }

  listing
}
