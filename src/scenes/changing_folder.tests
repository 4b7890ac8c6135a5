// Scenes of a folder that changes while it's being packed: first midway, then at any one moment,
// and then again and again.
import file_details
import io
import sim
import system
import tasks
import server/scenarios { CommandResult, read_file, run_command, write_file }
import ./stage { articles_in, failure, mars, otter, pack_with_meddling, with_archive }

// What another program may do to the folder of articles.
type Edit =
  | rename
  | move_up
  | move_down
  | rename_empty
  | rename_folder
  | add
  | rewrite
  | remove
  | file_to_link
  | file_to_folder
  | folder_to_file
  | fill_empty
  | add_folder
  | add_and_remove
  | same_again
  | put_time_back

fn Edit.apply(self) {
  match self {
    :rename => io.rename("in/mars", "in/planet")
    :move_up => io.rename("in/animals/otter", "in/otter")
    :move_down => io.rename("in/mars", "in/animals/mars")
    :rename_empty => io.rename("in/empty", "in/animals/empty")
    :rename_folder => io.rename("in/animals", "in/beasts")
    :add => io.save("in/animals/vole", "small")
    :rewrite => io.save("in/animals/otter", otter.upper_ascii())
    :remove => io.remove("in/empty")
    :file_to_link => {
      io.remove("in/mars")
      file_details.make_symlink("empty", "in/mars")
    }
    :file_to_folder => {
      io.remove("in/mars")
      write_file("in/mars/moons", "two")
    }
    :folder_to_file => {
      io.remove_tree("in/animals")
      write_file("in/animals", "none")
    }
    :fill_empty => io.open_to_write("in/empty").add("full")
    :add_folder => io.make_folders("in/zoo")
    :add_and_remove => {
      io.save("in/animals/vole", "small")
      io.remove("in/animals/vole")
    }
    :same_again => io.save("in/mars", mars)
    :put_time_back => {
      was = io.open("in/mars").stat().modified
      io.open_to_write("in/mars").write_at(0, mars)
      file_details.set_times("in/mars", was, was)
    }
  }
}

// Makes a change as soon as pack has a draft, which is between its two readings of the articles.
fn pack_with_change_midway(folder: Str, change: concurrent fn()) -> CommandResult {
  pack_with_meddling(folder, () => {
    has_draft = io.list_names("shelf").size > 1
    if has_draft { change() }
    has_draft
  })
}

fn changed_at(path: Str) -> CommandResult {
  failure(2, "\"{path}\" changed while it was being packed")
}

table named_for(change: Edit) -> Str {
  :rename or :move_down or :file_to_link or :file_to_folder => "in/mars"
  :move_up or :rewrite or :rename_folder or :folder_to_file => "in/animals/otter"
  :rename_empty                 => "in/animals/empty"
  :add                          => "in/animals/vole"
  :remove or :fill_empty        => "in/empty"
  :add_folder                   => "in/zoo"
  :add_and_remove               => "in/animals"
  :same_again or :put_time_back => "in/mars"
}

test "pack names what has changed, and saves nothing" with scenarios {
  with_archive(() => {
    change = each(Edit.all)
    expect pack_with_change_midway("in", () => change.apply()) == changed_at(named_for(change))
  })
}

test "pack saves nothing if its path no longer leads to the folder" with scenarios {
  with_archive(() => {
    file_details.make_symlink("in", "link")
    file_details.make_symlink(each("other", "nowhere", "link"), "next")
    expect pack_with_change_midway("link", () => io.rename("next", "link")) == changed_at("link")
  })
}

test "a folder hasn't changed if it's only read, linked to, or has new neighbors" with scenarios {
  with_archive(() => {
    future = system.FileTime.from_seconds(1 << 33)
    file_details.set_times("in/mars", future, future)
    packed = pack_with_change_midway("in", () => {
      _ = articles_in("in")
      file_details.make_hard_link("in/mars", "backup")
      io.save("inn", "next door")
    })

    expect packed is CommandResult { exit_code: 0, stderr: "", .. }
    expect io.read("shelf/all") == io.read("all")
  })
}

// Either the new archive has the folder in one of its states, or pack says that it changed and
// keeps the old one.
fn expect_one_of(states: [List<(Text, Text)>], folder: Str, packed: CommandResult) {
  if packed.exit_code == 0 {
    expect run_command("unpack all out") == CommandResult {}
    expect states.has(articles_in("out"))
    return
  }

  expect packed.exit_code == 2 and packed.stdout == "" and read_file("all") == "the old archive"
  if packed == failure(2, "\"in\": no such file or folder") {
    expect not io.exists("in")
  } else {
    expect packed.stderr.starts_with("together: \"{folder}")
    expect packed.stderr.ends_with("\" changed while it was being packed\n")
  }
}

const most_operations = 120

// Makes a change just before one of pack's file operations, and tries each of them.
fn expect_no_loss(folder: Path, change: concurrent fn()) -> CommandResult {
  var states: List<List<(Text, Text)>> = [articles_in(folder)]
  write_file("all", "the old archive")
  operation = each(1..=most_operations)
  (packed, changed) = sim.pause_at_file_operation(
    operation,
    1m,
    () => run_command("pack {folder.display()} all -b 200"),
    _ => change(),
  )

  if operation == most_operations { expect changed is none }  // So no moment was left out.
  if changed is none { expect packed.exit_code == 0 }
  if io.exists(folder) { states.push(articles_in(folder)) }
  expect_one_of(states, folder.display(), packed)
  packed
}

test "whenever the folder changes, pack saves it as it was before or after, or not at all"
    with scenarios {
  with_archive(() => {
    change = each(Edit.all)
    packed = expect_no_loss("in", () => change.apply())
    if packed.exit_code != 0 { return }
    is_skipped = change is :file_to_link and not io.exists("out/mars")
    expect packed.stderr
      == if is_skipped { "skipped mars, which isn't a regular file\n" } else { "" }
  })
}

test "a folder that's removed or swapped for a new edition isn't packed as an empty one"
    with scenarios {
  with_archive(() => {
    file_details.make_symlink("in", "link")
    file_details.make_symlink("other", "next")
    _ = match each(0..3) {
      0 => expect_no_loss("in", () => io.remove_tree("in"))
      1 => expect_no_loss("in", () => {
        io.rename("in", "old")
        io.rename("other", "in")
        io.remove_tree("old")
      })
      else => expect_no_loss("link", () => {
        io.rename("next", "link")
        io.remove_tree("in")
      })
    }
  })
}

test "a renamed article isn't lost when one of the same size takes its name" with scenarios {
  with_archive(() => {
    io.save("in/timetable", "Timetable for 2026")
    _ = expect_no_loss("in", () => {
      io.rename("in/timetable", "in/timetable-2026")
      io.save("in/timetable", "Timetable for 2027")
    })
  })
}

// There are only a few, so that steps often meet.
type Spot = mars | venus | otter | vole

fn Spot.path(self) -> Path {
  if self is :mars | :venus { "in/{@name}" } else { "in/animals/{@name}" }
}

type Step =
  | move(Spot, Spot)
  | save(Spot)
  | overwrite(Spot)
  | grow(Spot)
  | remove(Spot)
  | new_edition

// Each turn writes a text of its own, and they're all as long as mars's.
fn Step.apply(self, turn: Size) {
  text = "{turn}".repeat(mars.size)
  match self {
    :move(from, to) => if io.exists(from.path()) { io.rename(from.path(), to.path()) }
    :save(spot) => io.save(spot.path(), text)
    :overwrite(spot) => io.open_to_write(spot.path()).write_at(0, text)
    :grow(spot) => io.open_to_write(spot.path()).add(text)
    :remove(spot) => io.remove(spot.path())
    :new_edition => {
      io.remove_tree("in")
      io.make_folders("in/animals")
      io.save("in/mars", text)
    }
  }
}

// Each step comes this many of pack's file operations after the last.
type Gap = Int where 1 <= it <= 16
type Steps = List<(Gap, Step)> where it.size <= 8

// Returns the folder's state after each step that came before pack ended.
fn meddle(steps: Steps) -> List<List<(Text, Text)>> {
  var states = List<List<(Text, Text)>>()
  for turn, (gap, step) in steps {
    // Both functions end at the same time, so pack can't run on before the next pause is set.
    end = Clock.now() + 1s
    (_, state) = sim.pause_at_file_operation(
      gap,
      1m,
      () => tasks.sleep(1s),
      _ => {
        step.apply(turn)
        now = articles_in("in")
        _ = tasks.sleep(end - Clock.now())
        now
      },
    )

    states.push(state else break)
  }

  states
}

test "however often the folder changes, pack saves it as it was at one moment, or not at all" (
  steps: Steps,
) with scenarios {
  with_archive(() => {
    before = articles_in("in")
    write_file("all", "the old archive")
    (packed, later) = tasks.all(() => run_command("pack in all -b 200"), () => meddle(steps))
    if later.is_empty() { expect packed.exit_code == 0 }
    expect_one_of(later + [before], "in", packed)
  })
}
