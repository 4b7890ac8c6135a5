// Saves a file that has to be read back before it takes the old one's place.
//
// std's saves write to a hidden draft, and have no call that reads it. Opening it by name would
// need the right to use the whole folder. So this notes the draft's handle as std makes it.
import file_changes
import io
import system { Disk, FileId, Fs, OpenFile, Overwrite }

// A file that has been written, but doesn't have its name yet.
pub type Draft { handle: FileId, name: Text }

pub fn Draft.size(self) -> Size {
  size = @handle.size() catch reason { fail io.Error { path: @name, reason } }
  Size.of(size) else fail io.Error { path: @name, reason: :too_large }
}

pub fn Draft.read_exact(self, at: Int, size: Int) -> List<u8>? {
  @handle.read_exact(at, size) catch reason { fail io.Error { path: @name, reason } }
}

// Saves what `write` adds, unless it or `inspect` fails. Then the old file stays as it was.
pub inline fn save<E>(
  path: Path,
  write: fn(edit file_changes.Writer) fails E | io.Error,
  inspect: fn(Draft) fails E | io.Error,
) {
  with Fs, Disk, Drafts = DraftWatcher {} {
    file_changes.save_by_writer(path, (edit file) => {
      write(edit file)
      file.flush()
      inspect(Draft { handle: Drafts.latest() else panic("a save makes a draft"), name: file.name })
    })
  }
}

port Drafts {
  latest() readonly -> FileId?
}

type DraftWatcher { handle: FileId? = none }

DraftWatcher is Drafts {
  fn latest(self) -> FileId? { @handle }
}

DraftWatcher is Fs {
  forward begin, read, write, list, list_with_stat, stat_path, prefetch, mkdir, mkdir_above
  forward rename, remove
}

DraftWatcher is Disk {
  fn draft(
    edit self,
    folder: OpenFile,
    name: [u8],
    overwrite: Overwrite,
    mode: Int?,
  ) -> Disk.draft {
    made = Disk.draft(folder, name, overwrite, mode)
    if made is :ok(file) { @handle = file.id() }
    made
  }

  forward open, open_like, open_to_change, open_above, save_target, draft_in_turn, draft_like
  forward create_to_replace, publish, copy_range, read_at, read_at_yielding, write_at, sync
  forward sync_yielding, resize, reserve, truncate_and_reopen, size, stat_file, lock, is_locked
  forward sync_parent, unlink, keep_open, free_space, close, real_path
}
