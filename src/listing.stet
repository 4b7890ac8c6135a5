// Lists what's below a folder, and tells later whether any of it has changed.
import cores
import file_details
import io
import parallel
import system { FileKind, FileTime }
import unix { FileInfo }

// An article that hasn't been read yet.
pub data Listed { name: Text, size: Size }

// A file or a folder is no longer what was listed, or what was read before.
pub data Changed { path: Text }

// `seen` is in the order of the names, and starts with the folder itself, whose name is empty.
pub type Listing { path: Path, pub readonly top: io.Folder, seen: List<Seen> }

data Seen { name: Text, stamp: Stamp }

// How many names a core looks up before it asks for more work.
const batch_size = 256

pub fn Listing.of(path: Path) -> Listing {
  top = io.Folder.open_to_read(path)
  var seen = List<Seen>()
  names = names_below(top)
  seen.reserve_exact(names.size)
  for part in take cores.map(names.chunks(batch_size).list(), batch => look_up(top, batch)) {
    seen.append(part)
  }

  Listing { path, top, seen }
}

fn look_up(top: io.Folder, names: [Text]) -> List<Seen> {
  names.map(name => Seen { name, stamp: Stamp.of(top, name) })
}

pub fn Listing.articles(self) -> List<Listed> {
  cores.map(@seen.chunks(batch_size).list(), batch => articles_among(@top, batch)).flatten()
}

fn articles_among(top: io.Folder, batch: [Seen]) -> List<Listed> {
  var articles = List<Listed>()
  for Seen { name, stamp } in batch {
    if stamp.kind is not :file { continue }
    size = if stamp.is_size_doubtful {
      top.read(name).size catch e { fail_to_read(e) }
    } else {
      stamp.size
    }

    articles.push(Listed { name, size })
  }

  articles
}

// Returns the names of what's neither a regular file nor a folder.
pub fn Listing.skipped(self) -> List<Text> {
  @seen.filter(seen => seen.stamp.kind is not :file | :folder).map(seen => copy seen.name)
}

// Fails unless everything is still as it was listed, and so has been all the time in between.
pub fn Listing.confirm_unchanged(self) {
  // A walk can miss a file that's being moved. Either this one finds it, or it has moved again,
  // which shows in a folder's stamp. So the stamps have to come second.
  if (@added_or_removed() else @touched()) is some(name) { fail Changed.at(@top, name) }

  // The folder was reached by this path, so the path has changed if it can't be followed now.
  reached = io.stat(@path) catch io.Error { reason: :denied | :invalid, .. } { none }
  if reached.map(stat => (stat.device, stat.inode)) != @seen[0].stamp.identity {
    fail Changed.at(@top, "")
  }
}

fn Listing.added_or_removed(self) -> Text? {
  names = names_below(@top)
  for at, seen in @seen {
    name = names.get(at) else return seen.name
    if name != seen.name {
      return if name < seen.name { name } else { seen.name }
    }
  }

  copy try names.get(@seen.size)
}

// Returns the last name whose stamp has changed. That's a file, sooner than the folder it's in.
fn Listing.touched(self) -> Text? {
  found = cores.map(@seen.chunks(batch_size).list(), batch => {
    batch
      .last_where(seen => not seen.stamp.matches(Stamp.of(@top, seen.name)))
      .map(seen => copy seen.name)
  })

  copy try found.last_where(name => name is not none)
}

pub fn Changed.at(top: io.Folder, name: Str) -> Changed { Changed { path: top.name_of(name) } }

// Passes on a failure to read what has been seen, as a change if that's what it means.
pub fn fail_to_read(failure: io.Error) -> never {
  if failure.reason is :missing | :changed | :too_large | :link | :not_file | :is_folder
      | :not_folder {
    fail Changed { path: failure.path }
  }

  fail failure
}

// What the system keeps of a file or a folder, that tells of a change to it.
type Stamp {
  kind: FileKind,
  identity: (Int, Int),  // Its device and its inode.
  size: Int,
  modified: FileTime,
  changed: FileTime,  // Unlike `modified`, no program can put this back.
  links: Int,
  // A file in /proc or /sys claims no bytes or one page, whatever it holds. And one that's really
  // empty has no pieces to read later, but may be unreadable.
  is_size_doubtful: Bool,
}

fn Stamp.of(top: io.Folder, name: Str) -> Stamp {
  found = file_details.metadata_in(top, name) catch e { fail_to_read(e) }
  unix.Metadata { kind, device, inode, size, modified, changed, links, blocks, block_size, .. } =
    found else fail Changed.at(top, name)
  is_size_doubtful = size == 0 or (blocks == 0 and size <= block_size)
  Stamp { kind, identity: (device, inode), size, modified, changed, links, is_size_doubtful }
}

fn Stamp.matches(self, now: Stamp) -> Bool {
  if (@kind, @identity) != (now.kind, now.identity) { return false }
  match @kind {
    // A backup that links to a file from elsewhere moves `changed`, and leaves the file as it was.
    :file => @size == now.size
      and @modified == now.modified
      and (@changed == now.changed or @links != now.links)
    :folder => @modified == now.modified and @changed == now.changed
    else => true  // A pipe's or a device's times move whenever it's used.
  }
}

// Returns the path of everything, in order, from the empty one of the folder itself.
fn names_below(top: io.Folder) -> List<Text> {
  var names: List<Text> = [""], waiting: List<Text> = [""]
  while waiting.pop() is some(path) {
    entries = (if path.is_empty() {
      entries_of(top)
    } else {
      entries_of(top.subfolder(path))
    }) catch e {
      fail_to_read(e)
    }

    for entry in entries {
      name = if path.is_empty() { entry.text() } else { "{path}/{entry.text()}" }
      kind = if entry.kind is :unknown { Stamp.of(top, name).kind } else { entry.kind }
      if kind is :folder { waiting.push(name) }
      names.push(name)
    }
  }

  parallel.sort_owned(edit names, (one, other) => one < other)
  names.dedup()
  names
}

fn entries_of(folder: io.Folder) -> List<unix.Entry> {
  var entries = List<unix.Entry>()
  loop {
    match FileInfo.read_names(folder.handle, entries.is_empty()) {
      :ok([]) => return entries
      :ok(more) => entries.append(more)
      :failed(reason) => fail folder.error("", reason)
    }
  }
}
