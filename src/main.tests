// These tests run the real main on a simulated machine.
import file_details
import io
import sim
import system
import tasks
import server/scenarios { CommandResult, read_file, read_file_bytes, run_command, write_file }
import ./collections
import ./samples
import ./scenes/earlier
import ./scenes/stage {
  articles_in, failure, mars, otter, pack_with_meddling, printed, with_archive,
}

// Runs a scene on a machine that has the program and these files.
pub fn with_files(files: [(Str, [u8])], scene: fn()) {
  scenarios.run(main, autostart: false, files: files, scene)
}

test "show prints an article exactly" with scenarios {
  with_archive(() => {
    expect run_command("show all animals/otter") == CommandResult { stdout: otter }
    expect run_command("show all mars") == CommandResult { stdout: mars }
    expect run_command("show all empty") == CommandResult {}
    expect run_command("show all venus") == failure(1, "no article is named \"venus\"")
  })
}

test "list shows that only the long article spans blocks" with scenarios {
  with_archive(() => {
    expect run_command("list all")
      == CommandResult { stdout: "228\t0,1\tanimals/otter\n0\t\tempty\n27\t1\tmars\n" }
    expect run_command("check all") == CommandResult { stdout: "no damage in 3 articles\n" }
  })
}

test "unpack writes every article, but not over a folder that exists" with scenarios {
  with_archive(() => {
    expect run_command("unpack all out") == CommandResult {}
    expect read_file("out/animals/otter") == otter
    expect read_file("out/empty") == "" and read_file("out/mars") == mars
    expect run_command("unpack all other")
      == failure(2, "can't unpack into \"other\": it already exists")
    expect read_file("other/mars") == "red"
  })
}

test "pack reports the size of the file that it wrote" with scenarios {
  with_archive(() => {
    lines = run_command("pack in all --effort 0").stdout
      .lines()
      .map(line => line.words().list().join(" "))
    size = read_file_bytes("all")?.size else panic("it was just packed")
    expect lines[0] == "3 articles, 255 bytes, in blocks of at most 65,536 bytes"
    expect lines[2] == "alphabetical 1 {size}" and lines[4] == "after moves 1 {size}"
  })
}

test "pack refuses a wrong size, a missing folder, and to write among the articles" with scenarios {
  with_archive(() => {
    for size in ["0", "2G", "lots"] {
      refused = run_command("pack in new -b {size}")
      expect refused.exit_code == 2 and refused.stderr.contains("must be a size from 1 to 16M")
    }

    expect run_command("pack nowhere new") == failure(2, "\"nowhere\": no such file or folder")
    expect run_command("pack in in/mars")
      == failure(2, "the archive can't be inside the folder that it packs")
    expect read_file("in/mars") == mars and read_file_bytes("new") is none
  })
}

test "pack refuses blocks of more than 16M, and touches no file" with scenarios {
  with_archive(() => {
    write_file("all", earlier.venus())
    names = io.list_names(".")
    option = each("-b 16777217", "-b 16385K", "-b 17M", "--block-size 1G", "-b 2G")
    for to in ["all", "new"] {
      refused = run_command("pack in {to} {option}")
      expect refused.exit_code == 2 and refused.stdout == "" and refused.stderr.contains("16M")
    }

    expect io.read("all") == earlier.venus() and io.list_names(".") == names
    expect run_command("show all venus") == CommandResult { stdout: "Venus is windy!\n" }
  })
}

test "pack takes blocks of 16M" with scenarios {
  with_archive(() => {
    packed = run_command("pack in new -b {each("16M", "16777216")}")
    expect packed.exit_code == 0 and packed.stdout.contains("at most 16,777,216 bytes")
    expect run_command("show new mars") == CommandResult { stdout: mars }
  })
}

test "show does the same with and without the general parser" with scenarios {
  with_archive(() => {
    for operands in ["all mars", "all help", "nowhere mars", "in mars"] {
      expect run_command("show {operands}") == run_command("show -- {operands}")
    }

    expect run_command("show all --help") == run_command("show --help")
  })
}

// What another program may do to the folder of articles.
type Edit =
  | rename
  | move_up
  | move_down
  | rename_empty
  | rename_folder
  | add
  | rewrite
  | remove
  | file_to_link
  | file_to_folder
  | folder_to_file
  | fill_empty
  | add_folder
  | add_and_remove
  | same_again
  | put_time_back

fn Edit.apply(self) {
  match self {
    :rename => io.rename("in/mars", "in/planet")
    :move_up => io.rename("in/animals/otter", "in/otter")
    :move_down => io.rename("in/mars", "in/animals/mars")
    :rename_empty => io.rename("in/empty", "in/animals/empty")
    :rename_folder => io.rename("in/animals", "in/beasts")
    :add => io.save("in/animals/vole", "small")
    :rewrite => io.save("in/animals/otter", otter.upper_ascii())
    :remove => io.remove("in/empty")
    :file_to_link => {
      io.remove("in/mars")
      file_details.make_symlink("empty", "in/mars")
    }
    :file_to_folder => {
      io.remove("in/mars")
      write_file("in/mars/moons", "two")
    }
    :folder_to_file => {
      io.remove_tree("in/animals")
      write_file("in/animals", "none")
    }
    :fill_empty => io.open_to_write("in/empty").add("full")
    :add_folder => io.make_folders("in/zoo")
    :add_and_remove => {
      io.save("in/animals/vole", "small")
      io.remove("in/animals/vole")
    }
    :same_again => io.save("in/mars", mars)
    :put_time_back => {
      was = io.open("in/mars").stat().modified
      io.open_to_write("in/mars").write_at(0, mars)
      file_details.set_times("in/mars", was, was)
    }
  }
}

const most_operations = 120

test "whenever the folder changes, pack saves it as it was before or after, or not at all"
    with scenarios {
  with_archive(() => {
    change = each(Edit.all)
    packed = expect_no_loss("in", () => change.apply())
    if packed.exit_code != 0 { return }
    is_skipped = change is :file_to_link and not io.exists("out/mars")
    expect packed.stderr
      == if is_skipped { "skipped mars, which isn't a regular file\n" } else { "" }
  })
}

// Makes a change as soon as pack has a draft, which is between its two readings of the articles.
fn pack_with_change_midway(folder: Str, change: concurrent fn()) -> CommandResult {
  pack_with_meddling(folder, () => {
    has_draft = io.list_names("shelf").size > 1
    if has_draft { change() }
    has_draft
  })
}

fn changed_at(path: Str) -> CommandResult {
  failure(2, "\"{path}\" changed while it was being packed")
}

table named_for(change: Edit) -> Str {
  :rename or :move_down or :file_to_link or :file_to_folder => "in/mars"
  :move_up or :rewrite or :rename_folder or :folder_to_file => "in/animals/otter"
  :rename_empty                 => "in/animals/empty"
  :add                          => "in/animals/vole"
  :remove or :fill_empty        => "in/empty"
  :add_folder                   => "in/zoo"
  :add_and_remove               => "in/animals"
  :same_again or :put_time_back => "in/mars"
}

test "pack names what has changed, and saves nothing" with scenarios {
  with_archive(() => {
    change = each(Edit.all)
    expect pack_with_change_midway("in", () => change.apply()) == changed_at(named_for(change))
  })
}

test "pack saves nothing if its path no longer leads to the folder" with scenarios {
  with_archive(() => {
    file_details.make_symlink("in", "link")
    file_details.make_symlink(each("other", "nowhere", "link"), "next")
    expect pack_with_change_midway("link", () => io.rename("next", "link")) == changed_at("link")
  })
}

test "a folder hasn't changed if it's only read, linked to, or has new neighbors" with scenarios {
  with_archive(() => {
    future = system.FileTime.from_seconds(1 << 33)
    file_details.set_times("in/mars", future, future)
    packed = pack_with_change_midway("in", () => {
      _ = articles_in("in")
      file_details.make_hard_link("in/mars", "backup")
      io.save("inn", "next door")
    })

    expect packed is CommandResult { exit_code: 0, stderr: "", .. }
    expect io.read("shelf/all") == io.read("all")
  })
}

// Either the new archive has the folder in one of its states, or pack says that it changed and
// keeps the old one.
fn expect_one_of(states: [List<(Text, Text)>], folder: Str, packed: CommandResult) {
  if packed.exit_code == 0 {
    expect run_command("unpack all out") == CommandResult {}
    expect states.has(articles_in("out"))
    return
  }

  expect packed.exit_code == 2 and packed.stdout == "" and read_file("all") == "the old archive"
  if packed == failure(2, "\"in\": no such file or folder") {
    expect not io.exists("in")
  } else {
    expect packed.stderr.starts_with("together: \"{folder}")
    expect packed.stderr.ends_with("\" changed while it was being packed\n")
  }
}

// Makes a change just before one of pack's file operations, and tries each of them.
fn expect_no_loss(folder: Path, change: concurrent fn()) -> CommandResult {
  var states: List<List<(Text, Text)>> = [articles_in(folder)]
  write_file("all", "the old archive")
  operation = each(1..=most_operations)
  (packed, changed) = sim.pause_at_file_operation(
    operation,
    1m,
    () => run_command("pack {folder.display()} all -b 200"),
    _ => change(),
  )

  if operation == most_operations { expect changed is none }  // So no moment was left out.
  if changed is none { expect packed.exit_code == 0 }
  if io.exists(folder) { states.push(articles_in(folder)) }
  expect_one_of(states, folder.display(), packed)
  packed
}

test "a folder that's removed or swapped for a new edition isn't packed as an empty one"
    with scenarios {
  with_archive(() => {
    file_details.make_symlink("in", "link")
    file_details.make_symlink("other", "next")
    _ = match each(0..3) {
      0 => expect_no_loss("in", () => io.remove_tree("in"))
      1 => expect_no_loss("in", () => {
        io.rename("in", "old")
        io.rename("other", "in")
        io.remove_tree("old")
      })
      else => expect_no_loss("link", () => {
        io.rename("next", "link")
        io.remove_tree("in")
      })
    }
  })
}

test "a renamed article isn't lost when one of the same size takes its name" with scenarios {
  with_archive(() => {
    io.save("in/timetable", "Timetable for 2026")
    _ = expect_no_loss("in", () => {
      io.rename("in/timetable", "in/timetable-2026")
      io.save("in/timetable", "Timetable for 2027")
    })
  })
}

// There are only a few, so that steps often meet.
type Spot = mars | venus | otter | vole

fn Spot.path(self) -> Path {
  if self is :mars | :venus { "in/{@name}" } else { "in/animals/{@name}" }
}

type Step =
  | move(Spot, Spot)
  | save(Spot)
  | overwrite(Spot)
  | grow(Spot)
  | remove(Spot)
  | new_edition

// Each turn writes a text of its own, and they're all as long as mars's.
fn Step.apply(self, turn: Size) {
  text = "{turn}".repeat(mars.size)
  match self {
    :move(from, to) => if io.exists(from.path()) { io.rename(from.path(), to.path()) }
    :save(spot) => io.save(spot.path(), text)
    :overwrite(spot) => io.open_to_write(spot.path()).write_at(0, text)
    :grow(spot) => io.open_to_write(spot.path()).add(text)
    :remove(spot) => io.remove(spot.path())
    :new_edition => {
      io.remove_tree("in")
      io.make_folders("in/animals")
      io.save("in/mars", text)
    }
  }
}

// Each step comes this many of pack's file operations after the last.
type Gap = Int where 1 <= it <= 16
type Steps = List<(Gap, Step)> where it.size <= 8

// Returns the folder's state after each step that came before pack ended.
fn meddle(steps: Steps) -> List<List<(Text, Text)>> {
  var states = List<List<(Text, Text)>>()
  for turn, (gap, step) in steps {
    // Both functions end at the same time, so pack can't run on before the next pause is set.
    end = Clock.now() + 1s
    (_, state) = sim.pause_at_file_operation(
      gap,
      1m,
      () => tasks.sleep(1s),
      _ => {
        step.apply(turn)
        now = articles_in("in")
        _ = tasks.sleep(end - Clock.now())
        now
      },
    )

    states.push(state else break)
  }

  states
}

test "however often the folder changes, pack saves it as it was at one moment, or not at all" (
  steps: Steps,
) with scenarios {
  with_archive(() => {
    before = articles_in("in")
    write_file("all", "the old archive")
    (packed, later) = tasks.all(() => run_command("pack in all -b 200"), () => meddle(steps))
    if later.is_empty() { expect packed.exit_code == 0 }
    expect_one_of(later + [before], "in", packed)
  })
}

test "pack refuses a link to a new name among the articles" with scenarios {
  with_archive(() => {
    file_details.make_symlink("in/new", "link")
    expect run_command("pack in link")
      == failure(2, "the archive can't be inside the folder that it packs")
  })
}

// Runs a scene on a machine whose archive, "all", has a few articles about planets.
fn with_planets(block_size: Size, scene: fn()) {
  venus = "Of all the planets that go round the Sun, Venus is the hottest, though Mercury is much "
    + "nearer to it than Venus or Mars is. It is not a red planet, and neither is Mars.\n"
  files: [(Str, [u8])] = [
    ("in/mars", "Mars is the red\nplanet. It has two moons.\n"),
    ("in/art/mars-in-film", "Mars, MARS and mars again.\n"),
    ("in/moons/of_mars", "Phobos and Deimos.\n"),
    ("in/earth", "Our planet has one moon.\r\nMars is next door.\n"),
    ("in/venus", venus),
    ("in/food/Café", "A marsh CAFÉ\tsells cafe\u{301} au lait to other cafes.\n"),
    ("in/x1", "deep"),
    ("in/x2", " sea"),
  ]
  with_files(files, () => {
    expect run_command("pack in all -b {block_size}").exit_code == 0
    scene()
  })
}

test "search prints a count, a name and an excerpt, whatever the block size" with scenarios {
  with_planets(each(1, 12, 65_536), () => {
    expect run_command("search all mars") == printed([
      "1\tmars\tMars is the red",
      "0\tmoons/of_mars\t",
      "3\tart/mars-in-film\tMars, MARS and mars again.",
      "2\tvenus\tch nearer to it than Venus or Mars is. It is not a red planet, and neither is Ma",
      "1\tearth\tMars is next door.",
    ])
    expect run_command("search all 'Red Planet' red") == printed([
      "1\tmars\tMars is the red",
      "1\tvenus\tVenus or Mars is. It is not a red planet, and neither is Mars.",
    ])
    expect run_command("search all cafe food")
      == printed(["2\tfood/Café\tA marsh CAFÉ\u{fffd}sells cafe\u{301} au lait to other cafes."])
    expect run_command("search all 'moon*' planet -n 1") == CommandResult {
      stdout: "2\tearth\tOur planet has one moon.\n",
      stderr: "showing 1 of 2\n",
    }

    expect run_command("search all 'deep sea'") == failure(1, "no article matches")
  })
}

test "search prints 20 articles, unless it's given another limit" with scenarios {
  with_archive(() => {
    for at in 10..31 { write_file("many/{at}", "x") }
    expect run_command("pack many all").exit_code == 0
    (option, count) = each(("", 20), ("--limit 3", 3), ("-n 21", 21), ("-n 22", 21), ("-n 0", 21))
    expect run_command("search all x {option}") == CommandResult {
      stdout: List.filled_by(count, at => "1\t{10 + at}\tx\n").join(""),
      stderr: if count < 21 { "showing {count} of 21\n" } else { "" },
    }
  })
}

test "search refuses no term, a term with no word and a bad limit" with scenarios {
  with_archive(() => {
    for rest in ["", "''", "mars -n -1", "mars -n x", "mars -n 1.5", "mars --limit"] {
      expect run_command("search all {rest}") is CommandResult { exit_code: 2, stdout: "", .. }
    }

    expect run_command("search in/mars mars '*'") == failure(2, "the term \"*\" has no word in it")
    expect run_command("search nowhere mars") == failure(2, "\"nowhere\": no such file or folder")
  })
}

test "search gives the same in every format" with scenarios {
  with_archive(() => {
    write_file(
      "old",
      each(earlier.first(), earlier.second(), earlier.first_1g(), earlier.second_1g()),
    )
    for file in ["all", "old"] {
      expect run_command("search {file} 'the f*'") == printed([
        "3\tanimals/otter\tby rivers, and the otter eats the fish that live in rivers.",
        "1\tmars\tMars is the fourth planet.",
      ])
      expect run_command("search {file} empty") == printed(["0\tempty\t"])
    }
  })
}

test "search --names matches names alone, and reads no block" with scenarios {
  with_planets(12, () => {
    write_file("all", samples.flip_in_frame(io.read("all"), 0))
    expect run_command("search all 'MAR*' --names")
      == printed(["mars", "moons/of_mars", "art/mars-in-film"])
    expect run_command("search all --names mars -n 1")
      == CommandResult { stdout: "mars\n", stderr: "showing 1 of 3\n" }
    expect run_command("search all mars red --names") == failure(1, "no article matches")
  })
}

fn left_out(articles: Str) -> Text {
  "together: the archive is damaged, so the search left out {articles}\n"
}

test "search goes on past a damaged block, and says so" with scenarios {
  with_archive(() => {
    write_file("spoilt", earlier.wide_spoilt())
    damaged = CommandResult { exit_code: 3, stderr: left_out("1 article") }
    expect run_command("search spoilt is")
      == CommandResult { ..damaged, stdout: "1\tmars\tMars is small!\n" }
    expect run_command("search spoilt pluto") == damaged
  })
}

test "search says both that articles were left out and that matches were held back" with scenarios {
  with_planets(12, () => {
    write_file("all", io.read("all").replace("Phobos", "Fobos!").replace("Of all", "Of ALL"))
    expect run_command("search all mars -n 1") == CommandResult {
      exit_code: 3,
      stdout: "1\tmars\tMars is the red\n",
      stderr: left_out("2 articles") + "showing 1 of 3\n",
    }
  })
}

test "search prints nothing if the damage is outside the blocks" with scenarios {
  with_archive(() => {
    file = io.read("all")
    var far_offset = copy file
    far_offset[Int(file.load_le64(8)) + 7] = 1
    for damaged in [
      samples.flip_in_frame(file, 2),
      samples.flip_in_frame(file, 3),
      file[..file.size - 1].list(),
      far_offset,
    ] {
      write_file("all", damaged)
      searched = run_command("search all mars")
      expect searched.exit_code == 3
        and searched.stdout == ""
        and searched.stderr.contains("damaged")
    }
  })
}

test "search notices a flipped bit anywhere, in every format, and prints no wrong line"
    with scenarios {
  with_archive(() => {
    file = each(io.read("all"), earlier.first(), earlier.second())
    sound = run_command("search all 'e*'").stdout.lines().map(line => copy line)
    for at in 0..file.size {
      var damaged = copy file
      damaged[at] ^= u8(1) << (at % 8)
      write_file("damaged", damaged)
      searched = run_command("search damaged 'e*'")
      expect searched.exit_code == 3 and searched.stderr != ""
      expect searched.stdout.lines().all(line => sound.has(line))
    }
  })
}

fn showing(which: Str, text: Str) -> CommandResult {
  CommandResult { stdout: text, stderr: "showing {which}\n" }
}

test "show opens an article by its title, and says which, whatever the block size" with scenarios {
  planet = "Mars is the red planet.\n"
  god = "Mars is the god of war, and March is named after him.\n"
  cafe = "<p>A café sells coffee.</p>\n"
  painted = "The Sun is often painted yellow.\n"
  island = "St. Lucia is an island.\n"
  files: [(Str, [u8])] = [
    ("in/planets/Mars.txt", planet),
    ("in/gods/roman/Mars.txt", god),
    ("in/food/Café.html", cafe),
    ("in/art/Sun.txt", painted),
    ("in/sky/sun.txt", "The Sun is a star.\n"),
    ("in/places/St. Lucia.txt", island),
  ]
  with_files(files, () => {
    expect run_command("pack in all -b {each(1, 48, 65_536)}").exit_code == 0
    expect run_command("show all cafe") == showing("food/Café.html", cafe)
    expect run_command("show all mars")
      == showing("planets/Mars.txt, the first of 2 that fit", planet)
    expect run_command("show all ROMAN/mars.TXT") == showing("gods/roman/Mars.txt", god)
    expect run_command("show all SUN") == showing("art/Sun.txt, the first of 2 that fit", painted)
    expect run_command("show all -- 'st. lucia'") == showing("places/St. Lucia.txt", island)
    for name in ["oman/mars", ""] {
      expect run_command("show all '{name}'") == failure(1, "no article is named \"{name}\"")
    }
  })
}

test "show opens an exact path without a word, even if others fit" with scenarios {
  with_archive(() => {
    write_file("in/Mars", "a god")
    expect run_command("pack in all").exit_code == 0
    expect run_command("show all mars") == CommandResult { stdout: mars }
    expect run_command("show all Mars") == CommandResult { stdout: "a god" }
    expect run_command("show all MARS") == showing("Mars, the first of 2 that fit", "a god")
  })
}

test "show names a path just as list does, however long or odd it is" with scenarios {
  path = "{"long/".repeat(300)}\"\\\t\n\u{1b}[31m\u{85}\u{200b}\u{2028}\u{202e}\u{10feff}/x"
  articles = [collections.Article { name: path, contents: [] }]
  with_archive(() => {
    write_file("all", samples.archive_of(articles, 10))
    listed = run_command("list all").stdout
    expect run_command("show all x").stderr == listed.replace("0\t\t", "showing ")
  })
}

test "show takes a title in every format" with scenarios {
  with_archive(() => {
    write_file(
      "old",
      each(earlier.first(), earlier.second(), earlier.first_1g(), earlier.second_1g()),
    )
    for file in ["all", "old"] {
      expect run_command("show {file} Otter") == showing("animals/otter", otter)
      expect run_command("show {file} EMPTY") == showing("empty", "")
    }
  })
}

test "if a title's article is damaged, show says so and opens no other" with scenarios {
  with_archive(() => {
    damaged = failure(3, "can't read the archive: it's damaged: a checksum is wrong")
    write_file("spoilt", earlier.wide_spoilt())
    expect run_command("show spoilt PLUTO")
      == CommandResult { ..damaged, stderr: "showing pluto\n{damaged.stderr}" }

    write_file("in/gods/mars", otter)
    expect run_command("pack in all -b {otter.size}").exit_code == 0
    write_file("all", io.read("all").replace("planet", "plaNet"))
    expect run_command("show all gods/mars") == CommandResult { stdout: otter }
    expect run_command("show all MARS") == CommandResult {
      ..damaged,
      stderr: "showing mars, the first of 2 that fit\n{damaged.stderr}",
    }
  })
}
