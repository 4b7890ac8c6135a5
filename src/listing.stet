// Lists what's below a folder, and tells later whether any of it has changed.
import cores
import file_details
import io
import parallel
import system { FileKind, FileTime }
import unix { FileInfo }
import ./catalogs { Listed }

// A file or a folder is no longer what was listed, or what was read before.
pub data Changed { path: Text }

// `seen` is in the order of the names, and starts with the folder itself, whose name is empty.
pub type Listing { path: Path, pub readonly top: io.Folder, seen: List<Seen> }

data Seen { name: Text, stamp: Stamp }

// How many names, or folders to list, a core takes before it asks for more work.
const names_per_portion = 256
const folders_per_portion = 8

pub fn Listing.of(path: Path) -> Listing {
  top = io.Folder.open_to_read(path)
  seen = walk(top) catch e { fail_to_read(e) }
  Listing { path, top, seen }
}

pub fn Listing.articles(self) -> List<Listed> {
  cores
    .map(@seen.chunks(names_per_portion).list(), portion => articles_among(@top, portion))
    .flatten()
}

fn articles_among(top: io.Folder, portion: [Seen]) -> List<Listed> {
  var articles = List<Listed>()
  for Seen { name, stamp } in portion {
    if stamp.kind is not :file { continue }
    size = if stamp.is_size_doubtful {
      top.read(name).size catch e { fail_to_read(e) }
    } else {
      stamp.size
    }

    articles.push(Listed { name, size })
  }

  articles
}

// Returns the names of what's neither a regular file nor a folder.
pub fn Listing.skipped(self) -> List<Text> {
  @seen.filter(seen => seen.stamp.kind is not :file | :folder).map(seen => copy seen.name)
}

// Fails unless everything is still as it was listed, and so has been all the time in between.
pub fn Listing.confirm_unchanged(self) {
  claim if succeeds {
    any walk returned again { difference(@seen, again) returned none }
  }

  now = walk(@top) catch e { fail_to_read(e) }
  if difference(@seen, now) is some(name) { fail Changed.at(@top, name) }

  // The folder was reached by this path, so the path has changed if it can't be followed now.
  reached = io.stat(@path) catch io.Error { reason: :denied | :invalid, .. } { none }
  if reached.map(stat => (stat.device, stat.inode)) != @seen[0].stamp.identity {
    fail Changed.whole(@top)
  }
}

// Names something that was added or removed. Failing that, it names the last whose stamp differs,
// which is a file sooner than the folder that it's in.
fn difference(before: [Seen], now: [Seen]) -> Text? {
  claim (result is none)
    == (before.size == now.size and every at, was in before {
      was.name == now[at].name and was.stamp.matches(now[at].stamp)
    })

  // What's the same as it was is never said to have changed.
  claim if before == now { result is none }

  var touched: Text? = none
  for at, was in before {
    seen = now.get(at) else return was.name
    if seen.name != was.name {
      return if seen.name < was.name { seen.name } else { was.name }
    }

    if not was.stamp.matches(seen.stamp) { touched = was.name }
  }

  if now.size > before.size { now[before.size].name } else { touched }
}

pub fn Changed.at(top: io.Folder, name: Str) -> Changed { Changed { path: top.name_of(name) } }

pub fn Changed.whole(top: io.Folder) -> Changed { Changed.at(top, "") }

// Passes on a failure to read what has been seen, as a change if that's what it means.
pub fn fail_to_read(failure: io.Error) -> never {
  if failure.reason is :missing | :changed | :too_large | :link | :not_file | :is_folder
      | :not_folder {
    fail Changed { path: failure.path }
  }

  fail failure
}

// What the system keeps of a file or a folder, that tells of a change to it.
type Stamp {
  kind: FileKind,
  identity: (Int, Int),  // Its device and its inode.
  size: Int,
  modified: FileTime,
  changed: FileTime,  // Unlike `modified`, no program can put this back.
  links: Int,
  // A file in /proc or /sys claims no bytes or one page, whatever it holds. And one that's really
  // empty has no pieces to read later, but may be unreadable.
  is_size_doubtful: Bool,
}

fn Stamp.of(folder: io.Folder, name: Str) -> Stamp {
  unix.Metadata { kind, device, inode, size, modified, changed, links, blocks, block_size, .. } =
    file_details.metadata_in(folder, name) else fail folder.error(name, :missing)
  is_size_doubtful = size == 0 or (blocks == 0 and size <= block_size)
  Stamp { kind, identity: (device, inode), size, modified, changed, links, is_size_doubtful }
}

fn Stamp.matches(self, now: Stamp) -> Bool {
  if (@kind, @identity) != (now.kind, now.identity) { return false }
  match @kind {
    // A backup that links to a file from elsewhere moves `changed`, and leaves the file as it was.
    :file => @size == now.size
      and @modified == now.modified
      and (@changed == now.changed or @links != now.links)
    :folder => @modified == now.modified and @changed == now.changed
    else => true  // A pipe's or a device's times move whenever it's used.
  }
}

// Returns everything in the order of its path, from the empty one of the folder itself. A walk can
// miss a file that's being moved. But each folder is stamped before it's read, so that shows later.
fn walk(top: io.Folder) -> List<Seen> {
  var all: List<Seen> = [Seen { name: "", stamp: Stamp.of(top, "") }], done = 0
  while done < all.size {
    folders = all[done..].filter(seen => seen.stamp.kind is :folder)
    done = all.size
    add_level(top, folders, edit all)
  }

  parallel.sort_owned(edit all, (one, other) => one.name < other.name)

  // A name can be read twice if it's replaced meanwhile.
  all.dedup_by(seen => seen.name[..])
  all
}

// Adds what's directly in these folders.
fn add_level(top: io.Folder, folders: [Seen], edit all: List<Seen>) {
  var unstamped = List<Text>()
  parts =
    cores.map(folders.chunks(folders_per_portion).list(), portion => Contents.of(top, portion))
  all.reserve(parts.sum(part => part.seen.size + part.unstamped.size))
  for part in take parts {
    all.append(part.seen)
    unstamped.append(part.unstamped)
  }

  rest = cores.map(unstamped.chunks(names_per_portion).list(), portion => {
    portion.map(name => Seen { name, stamp: Stamp.of(top, name) })
  })

  for part in take rest { all.append(part) }
}

// A name is quickest to stamp while its folder is open. But most of a large folder's are left, for
// all the cores to share.
data Contents { seen: List<Seen> = [], unstamped: List<Text> = [] }

fn Contents.of(top: io.Folder, folders: [Seen]) -> Contents {
  var found = Contents {}
  for Seen { name, .. } in folders {
    if name.is_empty() { found.add(top, "") } else { found.add(top.subfolder(name), "{name}/") }
  }

  found
}

fn Contents.add(edit self, folder: io.Folder, prefix: Str) {
  for at, entry in entries_of(folder) {
    name = entry.text()
    if at < names_per_portion {
      @seen.push(Seen { name: prefix + name, stamp: Stamp.of(folder, name) })
    } else {
      @unstamped.push(prefix + name)
    }
  }
}

fn entries_of(folder: io.Folder) -> List<unix.Entry> {
  var entries = List<unix.Entry>()
  loop {
    match FileInfo.read_names(folder.handle, entries.is_empty()) {
      :ok([]) => return entries
      :ok(more) => entries.append(more)
      :failed(reason) => fail folder.error("", reason)
    }
  }
}
