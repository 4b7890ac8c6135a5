// Lists the files below a folder. One core reads names while the others look up their sizes.
import cores
import io
import parallel
import unix { FileInfo }

// An article that hasn't been read yet.
pub data Listed { name: Text, size: Size }

// `skipped` names what's neither a regular file nor a folder. Both are in the order of their names.
pub data Listing { articles: List<Listed> = [], skipped: List<Text> = [] }

pub fn Listing.of(top: io.Folder) -> Listing {
  (found, _) = cores.fold_stream(
    Walk {},
    (edit walk) => walk.next_names(top),
    :any_order,
    Listing {},
    names => look_up(top, names),
    (edit whole, take part) => {
      whole.articles.append(part.articles)
      whole.skipped.append(part.skipped)
    },
  )

  var listing = found
  parallel.sort_owned(edit listing.articles, (one, other) => one.name < other.name)
  listing.skipped.sort()
  listing
}

// `path` is the folder that's being read, and `below` has it open, unless it's the top one.
type Walk {
  path: Text = "",
  below: io.Folder? = none,
  is_at_start: Bool = true,
  waiting: List<Text> = [],
}

// Returns some more paths that aren't folders, or none after the last.
fn Walk.next_names(edit self, top: io.Folder) -> List<Text>? {
  entries = @next_entries(top)
  if entries.is_empty() {
    @path = try @waiting.pop()
    @below = top.subfolder(@path)
    @is_at_start = true
  }

  var names = List<Text>()
  for entry in entries {
    name = if @path.is_empty() { entry.text() } else { "{@path}/{entry.text()}" }
    kind = if entry.kind is :unknown { top.stat(name)?.kind } else { entry.kind }
    if kind == :folder { @waiting.push(name) } else { names.push(name) }
  }

  names
}

fn Walk.next_entries(edit self, top: io.Folder) -> List<unix.Entry> {
  from_start = replace(edit @is_at_start, false)
  if @below is some(folder) { read_names(folder, from_start) } else { read_names(top, from_start) }
}

fn read_names(folder: io.Folder, from_start: Bool) -> List<unix.Entry> {
  match FileInfo.read_names(folder.handle, from_start) {
    :ok(entries) => entries
    :failed(reason) => fail folder.error("", reason)
  }
}

fn look_up(top: io.Folder, take names: List<Text>) -> Listing {
  var listing = Listing {}
  for name in take names {
    stat = top.stat(name) else continue
    if stat.kind is not :file {
      listing.skipped.push(name)
      continue
    }

    // An empty article has no pieces to read later. But it may be unreadable, or only seem empty.
    size = if stat.size == 0 { top.read(name).size } else { stat.size }
    listing.articles.push(Listed { name, size })
  }

  listing
}
