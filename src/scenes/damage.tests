// Scenes of files that are damaged, forged or not archives at all.
import io
import server/scenarios { CommandResult, read_file, read_file_bytes, run_command, write_file }
import /src/collections
import /src/samples
import ./stage { failure, mars, otter, with_archive }

test "another kind of file is refused" with scenarios {
  with_archive(() => {
    expect run_command("show in/mars mars")
      == failure(3, "can't read the archive: it isn't an archive of articles")
  })
}

test "a damaged block spoils only its own articles" with scenarios {
  with_archive(() => {
    expect run_command("pack in all -b {otter.size}").exit_code == 0
    var file = read_file_bytes("all") else panic("it was just packed")
    file[file.find_bytes("planet") else panic("so short a block is stored as it is")] ^= 1
    write_file("all", file)
    expect run_command("show all mars")
      == failure(3, "can't read the archive: it's damaged: a checksum is wrong")
    expect run_command("show all animals/otter") == CommandResult { stdout: otter }
    expect run_command("check all").exit_code == 3
    expect run_command("unpack all out").exit_code == 3 and read_file("out/animals/otter") is none
  })
}

test "damage is reported in a block after the first portion" with scenarios {
  with_archive(() => {
    for article in samples.letters() { write_file("letters/{article.name}", article.contents) }
    expect run_command("pack letters all").exit_code == 0
    expect run_command("check all") == CommandResult { stdout: "no damage in 17 articles\n" }
    write_file("all", samples.flip_in_frame(io.read("all"), 16))
    for command in ["check all", "unpack all out"] {
      expect run_command(command)
        == failure(3, "can't read the archive: it's damaged: a checksum is wrong")
    }
  })
}

// Packs an article and "venus" into a block each, and returns the archive.
fn edition_with(name: Str, text: Str) -> List<u8> {
  io.remove_tree("edition")
  write_file("edition/{name}", text)
  write_file("edition/venus", "Venus is hot.\n")
  expect run_command("pack edition packed -b 16").exit_code == 0
  io.read("packed")
}

test "a download that's resumed from another edition is damaged" with scenarios {
  with_archive(() => {
    one = edition_with("mars", "Mars is red.\n")
    other = edition_with("moon", "Moon is dry.\n")
    write_file("mix", one[..50] + other[50..])
    for command in ["check mix", "show mix moon", "unpack mix out"] {
      expect run_command(command) is CommandResult { exit_code: 3, stdout: "", .. }
    }
  })
}

test "a stretch from an edition of another size is damage" with scenarios {
  with_archive(() => {
    one = edition_with("the red planet", "Mars is red.\n")
    other = edition_with("moon", "Moon is dry.\n")
    start = one.find_bytes("Mars") else panic("so short a block is stored as it is")
    end = one.find_bytes("Venus") else panic("so short a block is stored as it is")
    write_file("mix", other[..start] + one[start..end] + other[end..])
    for command in ["check mix", "show mix moon", "unpack mix out"] {
      expect run_command(command) is CommandResult { exit_code: 3, stdout: "", .. }
    }
  })
}

test "a forged name can't lead out of the folder" with scenarios {
  articles = [
    collections.Article {
      name: each("../planted", "/here/planted", "a/../../planted"),
      contents: [1],
    },
  ]
  forged = samples.archive_of(articles, 10)
  with_archive(() => {
    write_file("all", forged)
    expect run_command("unpack all out").exit_code == 2 and read_file_bytes("planted") is none
  })
}
