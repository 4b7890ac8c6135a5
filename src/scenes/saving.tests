// Scenes in which something goes wrong, or another command runs, while pack saves.
import server/scenarios { check_all_or_nothing, check_concurrent, main_host }
import /src/samples
import ./stage { failure, pack_with_meddling, with_archive }

// Flips a bit in a frame of the archive that's being saved, if all of it has been written.
fn spoil_draft(number: Size) -> Bool {
  main_host().edit_disk(disk => {
    for name in disk.files.keys() {
      edit file = disk.files.get(name) else panic("it was just listed")
      if name != "all" and file.starts_with("TOGETHR") {
        file = samples.flip_in_frame(file, number)
        return true
      }
    }

    false
  })
}

test "pack exits with 2 and keeps the old file if a block doesn't read back" with scenarios {
  with_archive(() => {
    // The first moment when the draft is whole is before it's read back.
    expect pack_with_meddling("in", () => spoil_draft(1))
      == failure(2, "the new archive doesn't read back, so it wasn't saved")
  })
}

test "whatever fails, pack leaves the old archive or the new one" with scenarios {
  with_archive(() => check_all_or_nothing("pack other all", reads: ["show all mars"]))
}

test "a command that runs during a pack acts as if it ran before or after" with scenarios {
  with_archive(
    () => check_concurrent(
      "pack other all",
      each("show all mars", "search all mars", "pack in all"),
    )
  )
}
