// The plain commands, as the real main runs them on a simulated machine. scenes/ has a file for
// each other subject.
import file_details
import io
import server/scenarios { CommandResult, read_file, read_file_bytes, run_command, write_file }
import ./scenes/earlier
import ./scenes/stage { failure, mars, otter, with_archive }

// Runs a scene on a machine that has the program and these files.
pub fn with_files(files: [(Str, [u8])], scene: fn()) {
  scenarios.run(main, autostart: false, files: files, scene)
}

test "show prints an article exactly" with scenarios {
  with_archive(() => {
    expect run_command("show all animals/otter") == CommandResult { stdout: otter }
    expect run_command("show all mars") == CommandResult { stdout: mars }
    expect run_command("show all empty") == CommandResult {}
    expect run_command("show all venus") == failure(1, "no article is named \"venus\"")
  })
}

test "list shows that only the long article spans blocks" with scenarios {
  with_archive(() => {
    expect run_command("list all")
      == CommandResult { stdout: "228\t0,1\tanimals/otter\n0\t\tempty\n27\t1\tmars\n" }
    expect run_command("check all") == CommandResult { stdout: "no damage in 3 articles\n" }
  })
}

test "unpack writes every article, but not over a folder that exists" with scenarios {
  with_archive(() => {
    expect run_command("unpack all out") == CommandResult {}
    expect read_file("out/animals/otter") == otter
    expect read_file("out/empty") == "" and read_file("out/mars") == mars
    expect run_command("unpack all other")
      == failure(2, "can't unpack into \"other\": it already exists")
    expect read_file("other/mars") == "red"
  })
}

test "pack reports the size of the file that it wrote" with scenarios {
  with_archive(() => {
    lines = run_command("pack in all --effort 0").stdout
      .lines()
      .map(line => line.words().list().join(" "))
    size = read_file_bytes("all")?.size else panic("it was just packed")
    expect lines[0] == "3 articles, 255 bytes, in blocks of at most 65,536 bytes"
    expect lines[2] == "alphabetical 1 {size}" and lines[4] == "after moves 1 {size}"
  })
}

test "pack refuses a wrong size, a missing folder, and to write among the articles" with scenarios {
  with_archive(() => {
    for size in ["0", "2G", "lots"] {
      refused = run_command("pack in new -b {size}")
      expect refused.exit_code == 2 and refused.stderr.contains("must be a size from 1 to 16M")
    }

    expect run_command("pack nowhere new") == failure(2, "\"nowhere\": no such file or folder")
    expect run_command("pack in in/mars")
      == failure(2, "the archive can't be inside the folder that it packs")
    expect read_file("in/mars") == mars and read_file_bytes("new") is none
  })
}

test "pack refuses a link to a new name among the articles" with scenarios {
  with_archive(() => {
    file_details.make_symlink("in/new", "link")
    expect run_command("pack in link")
      == failure(2, "the archive can't be inside the folder that it packs")
  })
}

test "pack refuses blocks of more than 16M, and touches no file" with scenarios {
  with_archive(() => {
    write_file("all", earlier.venus())
    names = io.list_names(".")
    option = each("-b 16777217", "-b 16385K", "-b 17M", "--block-size 1G", "-b 2G")
    for to in ["all", "new"] {
      refused = run_command("pack in {to} {option}")
      expect refused.exit_code == 2 and refused.stdout == "" and refused.stderr.contains("16M")
    }

    expect io.read("all") == earlier.venus() and io.list_names(".") == names
    expect run_command("show all venus") == CommandResult { stdout: "Venus is windy!\n" }
  })
}

test "pack takes blocks of 16M" with scenarios {
  with_archive(() => {
    packed = run_command("pack in new -b {each("16M", "16777216")}")
    expect packed.exit_code == 0 and packed.stdout.contains("at most 16,777,216 bytes")
    expect run_command("show new mars") == CommandResult { stdout: mars }
  })
}

test "show does the same with and without the general parser" with scenarios {
  with_archive(() => {
    for operands in ["all mars", "all help", "nowhere mars", "in mars"] {
      expect run_command("show {operands}") == run_command("show -- {operands}")
    }

    expect run_command("show all --help") == run_command("show --help")
  })
}
