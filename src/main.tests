// These tests run the real main on a simulated machine.
import file_details
import io
import server/scenarios { CommandResult, read_file, read_file_bytes, run_command, write_file }
import ./collections
import ./samples
import ./scenes/earlier
import ./scenes/stage { failure, mars, otter, printed, with_archive }

// Runs a scene on a machine that has the program and these files.
pub fn with_files(files: [(Str, [u8])], scene: fn()) {
  scenarios.run(main, autostart: false, files: files, scene)
}

test "show prints an article exactly" with scenarios {
  with_archive(() => {
    expect run_command("show all animals/otter") == CommandResult { stdout: otter }
    expect run_command("show all mars") == CommandResult { stdout: mars }
    expect run_command("show all empty") == CommandResult {}
    expect run_command("show all venus") == failure(1, "no article is named \"venus\"")
  })
}

test "list shows that only the long article spans blocks" with scenarios {
  with_archive(() => {
    expect run_command("list all")
      == CommandResult { stdout: "228\t0,1\tanimals/otter\n0\t\tempty\n27\t1\tmars\n" }
    expect run_command("check all") == CommandResult { stdout: "no damage in 3 articles\n" }
  })
}

test "unpack writes every article, but not over a folder that exists" with scenarios {
  with_archive(() => {
    expect run_command("unpack all out") == CommandResult {}
    expect read_file("out/animals/otter") == otter
    expect read_file("out/empty") == "" and read_file("out/mars") == mars
    expect run_command("unpack all other")
      == failure(2, "can't unpack into \"other\": it already exists")
    expect read_file("other/mars") == "red"
  })
}

test "pack reports the size of the file that it wrote" with scenarios {
  with_archive(() => {
    lines = run_command("pack in all --effort 0").stdout
      .lines()
      .map(line => line.words().list().join(" "))
    size = read_file_bytes("all")?.size else panic("it was just packed")
    expect lines[0] == "3 articles, 255 bytes, in blocks of at most 65,536 bytes"
    expect lines[2] == "alphabetical 1 {size}" and lines[4] == "after moves 1 {size}"
  })
}

test "pack refuses a wrong size, a missing folder, and to write among the articles" with scenarios {
  with_archive(() => {
    for size in ["0", "2G", "lots"] {
      refused = run_command("pack in new -b {size}")
      expect refused.exit_code == 2 and refused.stderr.contains("must be a size from 1 to 16M")
    }

    expect run_command("pack nowhere new") == failure(2, "\"nowhere\": no such file or folder")
    expect run_command("pack in in/mars")
      == failure(2, "the archive can't be inside the folder that it packs")
    expect read_file("in/mars") == mars and read_file_bytes("new") is none
  })
}

test "pack refuses blocks of more than 16M, and touches no file" with scenarios {
  with_archive(() => {
    write_file("all", earlier.venus())
    names = io.list_names(".")
    option = each("-b 16777217", "-b 16385K", "-b 17M", "--block-size 1G", "-b 2G")
    for to in ["all", "new"] {
      refused = run_command("pack in {to} {option}")
      expect refused.exit_code == 2 and refused.stdout == "" and refused.stderr.contains("16M")
    }

    expect io.read("all") == earlier.venus() and io.list_names(".") == names
    expect run_command("show all venus") == CommandResult { stdout: "Venus is windy!\n" }
  })
}

test "pack takes blocks of 16M" with scenarios {
  with_archive(() => {
    packed = run_command("pack in new -b {each("16M", "16777216")}")
    expect packed.exit_code == 0 and packed.stdout.contains("at most 16,777,216 bytes")
    expect run_command("show new mars") == CommandResult { stdout: mars }
  })
}

test "show does the same with and without the general parser" with scenarios {
  with_archive(() => {
    for operands in ["all mars", "all help", "nowhere mars", "in mars"] {
      expect run_command("show {operands}") == run_command("show -- {operands}")
    }

    expect run_command("show all --help") == run_command("show --help")
  })
}

test "pack refuses a link to a new name among the articles" with scenarios {
  with_archive(() => {
    file_details.make_symlink("in/new", "link")
    expect run_command("pack in link")
      == failure(2, "the archive can't be inside the folder that it packs")
  })
}

// Runs a scene on a machine whose archive, "all", has a few articles about planets.
fn with_planets(block_size: Size, scene: fn()) {
  venus = "Of all the planets that go round the Sun, Venus is the hottest, though Mercury is much "
    + "nearer to it than Venus or Mars is. It is not a red planet, and neither is Mars.\n"
  files: [(Str, [u8])] = [
    ("in/mars", "Mars is the red\nplanet. It has two moons.\n"),
    ("in/art/mars-in-film", "Mars, MARS and mars again.\n"),
    ("in/moons/of_mars", "Phobos and Deimos.\n"),
    ("in/earth", "Our planet has one moon.\r\nMars is next door.\n"),
    ("in/venus", venus),
    ("in/food/Café", "A marsh CAFÉ\tsells cafe\u{301} au lait to other cafes.\n"),
    ("in/x1", "deep"),
    ("in/x2", " sea"),
  ]
  with_files(files, () => {
    expect run_command("pack in all -b {block_size}").exit_code == 0
    scene()
  })
}

test "search prints a count, a name and an excerpt, whatever the block size" with scenarios {
  with_planets(each(1, 12, 65_536), () => {
    expect run_command("search all mars") == printed([
      "1\tmars\tMars is the red",
      "0\tmoons/of_mars\t",
      "3\tart/mars-in-film\tMars, MARS and mars again.",
      "2\tvenus\tch nearer to it than Venus or Mars is. It is not a red planet, and neither is Ma",
      "1\tearth\tMars is next door.",
    ])
    expect run_command("search all 'Red Planet' red") == printed([
      "1\tmars\tMars is the red",
      "1\tvenus\tVenus or Mars is. It is not a red planet, and neither is Mars.",
    ])
    expect run_command("search all cafe food")
      == printed(["2\tfood/Café\tA marsh CAFÉ\u{fffd}sells cafe\u{301} au lait to other cafes."])
    expect run_command("search all 'moon*' planet -n 1") == CommandResult {
      stdout: "2\tearth\tOur planet has one moon.\n",
      stderr: "showing 1 of 2\n",
    }

    expect run_command("search all 'deep sea'") == failure(1, "no article matches")
  })
}

test "search prints 20 articles, unless it's given another limit" with scenarios {
  with_archive(() => {
    for at in 10..31 { write_file("many/{at}", "x") }
    expect run_command("pack many all").exit_code == 0
    (option, count) = each(("", 20), ("--limit 3", 3), ("-n 21", 21), ("-n 22", 21), ("-n 0", 21))
    expect run_command("search all x {option}") == CommandResult {
      stdout: List.filled_by(count, at => "1\t{10 + at}\tx\n").join(""),
      stderr: if count < 21 { "showing {count} of 21\n" } else { "" },
    }
  })
}

test "search refuses no term, a term with no word and a bad limit" with scenarios {
  with_archive(() => {
    for rest in ["", "''", "mars -n -1", "mars -n x", "mars -n 1.5", "mars --limit"] {
      expect run_command("search all {rest}") is CommandResult { exit_code: 2, stdout: "", .. }
    }

    expect run_command("search in/mars mars '*'") == failure(2, "the term \"*\" has no word in it")
    expect run_command("search nowhere mars") == failure(2, "\"nowhere\": no such file or folder")
  })
}

test "search gives the same in every format" with scenarios {
  with_archive(() => {
    write_file(
      "old",
      each(earlier.first(), earlier.second(), earlier.first_1g(), earlier.second_1g()),
    )
    for file in ["all", "old"] {
      expect run_command("search {file} 'the f*'") == printed([
        "3\tanimals/otter\tby rivers, and the otter eats the fish that live in rivers.",
        "1\tmars\tMars is the fourth planet.",
      ])
      expect run_command("search {file} empty") == printed(["0\tempty\t"])
    }
  })
}

test "search --names matches names alone, and reads no block" with scenarios {
  with_planets(12, () => {
    write_file("all", samples.flip_in_frame(io.read("all"), 0))
    expect run_command("search all 'MAR*' --names")
      == printed(["mars", "moons/of_mars", "art/mars-in-film"])
    expect run_command("search all --names mars -n 1")
      == CommandResult { stdout: "mars\n", stderr: "showing 1 of 3\n" }
    expect run_command("search all mars red --names") == failure(1, "no article matches")
  })
}

fn left_out(articles: Str) -> Text {
  "together: the archive is damaged, so the search left out {articles}\n"
}

test "search goes on past a damaged block, and says so" with scenarios {
  with_archive(() => {
    write_file("spoilt", earlier.wide_spoilt())
    damaged = CommandResult { exit_code: 3, stderr: left_out("1 article") }
    expect run_command("search spoilt is")
      == CommandResult { ..damaged, stdout: "1\tmars\tMars is small!\n" }
    expect run_command("search spoilt pluto") == damaged
  })
}

test "search says both that articles were left out and that matches were held back" with scenarios {
  with_planets(12, () => {
    write_file("all", io.read("all").replace("Phobos", "Fobos!").replace("Of all", "Of ALL"))
    expect run_command("search all mars -n 1") == CommandResult {
      exit_code: 3,
      stdout: "1\tmars\tMars is the red\n",
      stderr: left_out("2 articles") + "showing 1 of 3\n",
    }
  })
}

test "search prints nothing if the damage is outside the blocks" with scenarios {
  with_archive(() => {
    file = io.read("all")
    var far_offset = copy file
    far_offset[Int(file.load_le64(8)) + 7] = 1
    for damaged in [
      samples.flip_in_frame(file, 2),
      samples.flip_in_frame(file, 3),
      file[..file.size - 1].list(),
      far_offset,
    ] {
      write_file("all", damaged)
      searched = run_command("search all mars")
      expect searched.exit_code == 3
        and searched.stdout == ""
        and searched.stderr.contains("damaged")
    }
  })
}

test "search notices a flipped bit anywhere, in every format, and prints no wrong line"
    with scenarios {
  with_archive(() => {
    file = each(io.read("all"), earlier.first(), earlier.second())
    sound = run_command("search all 'e*'").stdout.lines().map(line => copy line)
    for at in 0..file.size {
      var damaged = copy file
      damaged[at] ^= u8(1) << (at % 8)
      write_file("damaged", damaged)
      searched = run_command("search damaged 'e*'")
      expect searched.exit_code == 3 and searched.stderr != ""
      expect searched.stdout.lines().all(line => sound.has(line))
    }
  })
}

fn showing(which: Str, text: Str) -> CommandResult {
  CommandResult { stdout: text, stderr: "showing {which}\n" }
}

test "show opens an article by its title, and says which, whatever the block size" with scenarios {
  planet = "Mars is the red planet.\n"
  god = "Mars is the god of war, and March is named after him.\n"
  cafe = "<p>A café sells coffee.</p>\n"
  painted = "The Sun is often painted yellow.\n"
  island = "St. Lucia is an island.\n"
  files: [(Str, [u8])] = [
    ("in/planets/Mars.txt", planet),
    ("in/gods/roman/Mars.txt", god),
    ("in/food/Café.html", cafe),
    ("in/art/Sun.txt", painted),
    ("in/sky/sun.txt", "The Sun is a star.\n"),
    ("in/places/St. Lucia.txt", island),
  ]
  with_files(files, () => {
    expect run_command("pack in all -b {each(1, 48, 65_536)}").exit_code == 0
    expect run_command("show all cafe") == showing("food/Café.html", cafe)
    expect run_command("show all mars")
      == showing("planets/Mars.txt, the first of 2 that fit", planet)
    expect run_command("show all ROMAN/mars.TXT") == showing("gods/roman/Mars.txt", god)
    expect run_command("show all SUN") == showing("art/Sun.txt, the first of 2 that fit", painted)
    expect run_command("show all -- 'st. lucia'") == showing("places/St. Lucia.txt", island)
    for name in ["oman/mars", ""] {
      expect run_command("show all '{name}'") == failure(1, "no article is named \"{name}\"")
    }
  })
}

test "show opens an exact path without a word, even if others fit" with scenarios {
  with_archive(() => {
    write_file("in/Mars", "a god")
    expect run_command("pack in all").exit_code == 0
    expect run_command("show all mars") == CommandResult { stdout: mars }
    expect run_command("show all Mars") == CommandResult { stdout: "a god" }
    expect run_command("show all MARS") == showing("Mars, the first of 2 that fit", "a god")
  })
}

test "show names a path just as list does, however long or odd it is" with scenarios {
  path = "{"long/".repeat(300)}\"\\\t\n\u{1b}[31m\u{85}\u{200b}\u{2028}\u{202e}\u{10feff}/x"
  articles = [collections.Article { name: path, contents: [] }]
  with_archive(() => {
    write_file("all", samples.archive_of(articles, 10))
    listed = run_command("list all").stdout
    expect run_command("show all x").stderr == listed.replace("0\t\t", "showing ")
  })
}

test "show takes a title in every format" with scenarios {
  with_archive(() => {
    write_file(
      "old",
      each(earlier.first(), earlier.second(), earlier.first_1g(), earlier.second_1g()),
    )
    for file in ["all", "old"] {
      expect run_command("show {file} Otter") == showing("animals/otter", otter)
      expect run_command("show {file} EMPTY") == showing("empty", "")
    }
  })
}

test "if a title's article is damaged, show says so and opens no other" with scenarios {
  with_archive(() => {
    damaged = failure(3, "can't read the archive: it's damaged: a checksum is wrong")
    write_file("spoilt", earlier.wide_spoilt())
    expect run_command("show spoilt PLUTO")
      == CommandResult { ..damaged, stderr: "showing pluto\n{damaged.stderr}" }

    write_file("in/gods/mars", otter)
    expect run_command("pack in all -b {otter.size}").exit_code == 0
    write_file("all", io.read("all").replace("planet", "plaNet"))
    expect run_command("show all gods/mars") == CommandResult { stdout: otter }
    expect run_command("show all MARS") == CommandResult {
      ..damaged,
      stderr: "showing mars, the first of 2 that fit\n{damaged.stderr}",
    }
  })
}
