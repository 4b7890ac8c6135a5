// Scenes of the search command.
import io
import server/scenarios { CommandResult, run_command, write_file }
import /src/main { with_files }
import /src/samples
import ./earlier
import ./stage { failure, otter, printed, with_archive }

// Runs a scene on a machine whose archive, "all", has a few articles about planets.
fn with_planets(block_size: Size, scene: fn()) {
  venus = "Of all the planets that go round the Sun, Venus is the hottest, though Mercury is much "
    + "nearer to it than Venus or Mars is. It is not a red planet, and neither is Mars.\n"
  files: [(Str, [u8])] = [
    ("in/mars", "Mars is the red\nplanet. It has two moons.\n"),
    ("in/art/mars-in-film", "Mars, MARS and mars again.\n"),
    ("in/moons/of_mars", "Phobos and Deimos.\n"),
    ("in/earth", "Our planet has one moon.\r\nMars is next door.\n"),
    ("in/venus", venus),
    ("in/food/Café", "A marsh CAFÉ\tsells cafe\u{301} au lait to other cafes.\n"),
    ("in/x1", "deep"),
    ("in/x2", " sea"),
  ]
  with_files(files, () => {
    expect run_command("pack in all -b {block_size}").exit_code == 0
    scene()
  })
}

test "search prints a count, a name and an excerpt, whatever the block size" with scenarios {
  with_planets(each(1, 12, 65_536), () => {
    expect run_command("search all mars") == printed([
      "1\tmars\tMars is the red",
      "0\tmoons/of_mars\t",
      "3\tart/mars-in-film\tMars, MARS and mars again.",
      "2\tvenus\tch nearer to it than Venus or Mars is. It is not a red planet, and neither is Ma",
      "1\tearth\tMars is next door.",
    ])
    expect run_command("search all 'Red Planet' red") == printed([
      "1\tmars\tMars is the red",
      "1\tvenus\tVenus or Mars is. It is not a red planet, and neither is Mars.",
    ])
    expect run_command("search all cafe food")
      == printed(["2\tfood/Café\tA marsh CAFÉ\u{fffd}sells cafe\u{301} au lait to other cafes."])
    expect run_command("search all 'moon*' planet -n 1") == CommandResult {
      stdout: "2\tearth\tOur planet has one moon.\n",
      stderr: "showing 1 of 2\n",
    }

    expect run_command("search all 'deep sea'") == failure(1, "no article matches")
  })
}

test "search prints 20 articles, unless it's given another limit" with scenarios {
  with_archive(() => {
    for at in 10..31 { write_file("many/{at}", "x") }
    expect run_command("pack many all").exit_code == 0
    (option, count) = each(("", 20), ("--limit 3", 3), ("-n 21", 21), ("-n 22", 21), ("-n 0", 21))
    expect run_command("search all x {option}") == CommandResult {
      stdout: List.filled_by(count, at => "1\t{10 + at}\tx\n").join(""),
      stderr: if count < 21 { "showing {count} of 21\n" } else { "" },
    }
  })
}

test "search refuses no term, a term with no word and a bad limit" with scenarios {
  with_archive(() => {
    for rest in ["", "''", "mars -n -1", "mars -n x", "mars -n 1.5", "mars --limit"] {
      expect run_command("search all {rest}") is CommandResult { exit_code: 2, stdout: "", .. }
    }

    expect run_command("search in/mars mars '*'") == failure(2, "the term \"*\" has no word in it")
    expect run_command("search nowhere mars") == failure(2, "\"nowhere\": no such file or folder")
  })
}

test "search gives the same in every format" with scenarios {
  with_archive(() => {
    write_file(
      "old",
      each(earlier.first(), earlier.second(), earlier.first_1g(), earlier.second_1g()),
    )
    for file in ["all", "old"] {
      expect run_command("search {file} 'the f*'") == printed([
        "3\tanimals/otter\tby rivers, and the otter eats the fish that live in rivers.",
        "1\tmars\tMars is the fourth planet.",
      ])
      expect run_command("search {file} empty") == printed(["0\tempty\t"])
    }
  })
}

test "search --names matches names alone, and reads no block" with scenarios {
  with_planets(12, () => {
    write_file("all", samples.flip_in_frame(io.read("all"), 0))
    expect run_command("search all 'MAR*' --names")
      == printed(["mars", "moons/of_mars", "art/mars-in-film"])
    expect run_command("search all --names mars -n 1")
      == CommandResult { stdout: "mars\n", stderr: "showing 1 of 3\n" }
    expect run_command("search all mars red --names") == failure(1, "no article matches")
  })
}

fn left_out(articles: Str) -> Text {
  "together: the archive is damaged, so the search left out {articles}\n"
}

test "search goes on past a damaged block, and says so" with scenarios {
  with_archive(() => {
    write_file("spoilt", earlier.wide_spoilt())
    damaged = CommandResult { exit_code: 3, stderr: left_out("1 article") }
    expect run_command("search spoilt is")
      == CommandResult { ..damaged, stdout: "1\tmars\tMars is small!\n" }
    expect run_command("search spoilt pluto") == damaged
  })
}

test "search says both that articles were left out and that matches were held back" with scenarios {
  with_planets(12, () => {
    write_file("all", io.read("all").replace("Phobos", "Fobos!").replace("Of all", "Of ALL"))
    expect run_command("search all mars -n 1") == CommandResult {
      exit_code: 3,
      stdout: "1\tmars\tMars is the red\n",
      stderr: left_out("2 articles") + "showing 1 of 3\n",
    }
  })
}

test "search prints nothing if the damage is outside the blocks" with scenarios {
  with_archive(() => {
    file = io.read("all")
    var far_offset = copy file
    far_offset[Int(file.load_le64(8)) + 7] = 1
    for damaged in [
      samples.flip_in_frame(file, 2),
      samples.flip_in_frame(file, 3),
      file[..file.size - 1].list(),
      far_offset,
    ] {
      write_file("all", damaged)
      searched = run_command("search all mars")
      expect searched.exit_code == 3
        and searched.stdout == ""
        and searched.stderr.contains("damaged")
    }
  })
}

test "search notices a flipped bit anywhere, in every format, and prints no wrong line"
    with scenarios {
  with_archive(() => {
    file = each(io.read("all"), earlier.first(), earlier.second())
    sound = run_command("search all 'e*'").stdout.lines().map(line => copy line)
    for at in 0..file.size {
      var damaged = copy file
      damaged[at] ^= u8(1) << (at % 8)
      write_file("damaged", damaged)
      searched = run_command("search damaged 'e*'")
      expect searched.exit_code == 3 and searched.stderr != ""
      expect searched.stdout.lines().all(line => sound.has(line))
    }
  })
}
