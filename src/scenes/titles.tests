// Scenes of opening an article by its title.
import io
import server/scenarios { CommandResult, run_command, write_file }
import /src/collections
import /src/main { with_files }
import /src/samples
import ./earlier
import ./stage { failure, mars, otter, with_archive }

fn showing(which: Str, text: Str) -> CommandResult {
  CommandResult { stdout: text, stderr: "showing {which}\n" }
}

test "show opens an article by its title, and says which, whatever the block size" with scenarios {
  planet = "Mars is the red planet.\n"
  god = "Mars is the god of war, and March is named after him.\n"
  cafe = "<p>A café sells coffee.</p>\n"
  painted = "The Sun is often painted yellow.\n"
  island = "St. Lucia is an island.\n"
  files: [(Str, [u8])] = [
    ("in/planets/Mars.txt", planet),
    ("in/gods/roman/Mars.txt", god),
    ("in/food/Café.html", cafe),
    ("in/art/Sun.txt", painted),
    ("in/sky/sun.txt", "The Sun is a star.\n"),
    ("in/places/St. Lucia.txt", island),
  ]
  with_files(files, () => {
    expect run_command("pack in all -b {each(1, 48, 65_536)}").exit_code == 0
    expect run_command("show all cafe") == showing("food/Café.html", cafe)
    expect run_command("show all mars")
      == showing("planets/Mars.txt, the first of 2 that fit", planet)
    expect run_command("show all ROMAN/mars.TXT") == showing("gods/roman/Mars.txt", god)
    expect run_command("show all SUN") == showing("art/Sun.txt, the first of 2 that fit", painted)
    expect run_command("show all -- 'st. lucia'") == showing("places/St. Lucia.txt", island)
    for name in ["oman/mars", ""] {
      expect run_command("show all '{name}'") == failure(1, "no article is named \"{name}\"")
    }
  })
}

test "show opens an exact path without a word, even if others fit" with scenarios {
  with_archive(() => {
    write_file("in/Mars", "a god")
    expect run_command("pack in all").exit_code == 0
    expect run_command("show all mars") == CommandResult { stdout: mars }
    expect run_command("show all Mars") == CommandResult { stdout: "a god" }
    expect run_command("show all MARS") == showing("Mars, the first of 2 that fit", "a god")
  })
}

test "show names a path just as list does, however long or odd it is" with scenarios {
  path = "{"long/".repeat(300)}\"\\\t\n\u{1b}[31m\u{85}\u{200b}\u{2028}\u{202e}\u{10feff}/x"
  articles = [collections.Article { name: path, contents: [] }]
  with_archive(() => {
    write_file("all", samples.archive_of(articles, 10))
    listed = run_command("list all").stdout
    expect run_command("show all x").stderr == listed.replace("0\t\t", "showing ")
  })
}

test "show takes a title in every format" with scenarios {
  with_archive(() => {
    write_file(
      "old",
      each(earlier.first(), earlier.second(), earlier.first_1g(), earlier.second_1g()),
    )
    for file in ["all", "old"] {
      expect run_command("show {file} Otter") == showing("animals/otter", otter)
      expect run_command("show {file} EMPTY") == showing("empty", "")
    }
  })
}

test "if a title's article is damaged, show says so and opens no other" with scenarios {
  with_archive(() => {
    damaged = failure(3, "can't read the archive: it's damaged: a checksum is wrong")
    write_file("spoilt", earlier.wide_spoilt())
    expect run_command("show spoilt PLUTO")
      == CommandResult { ..damaged, stderr: "showing pluto\n{damaged.stderr}" }

    write_file("in/gods/mars", otter)
    expect run_command("pack in all -b {otter.size}").exit_code == 0
    write_file("all", io.read("all").replace("planet", "plaNet"))
    expect run_command("show all gods/mars") == CommandResult { stdout: otter }
    expect run_command("show all MARS") == CommandResult {
      ..damaged,
      stderr: "showing mars, the first of 2 that fit\n{damaged.stderr}",
    }
  })
}
