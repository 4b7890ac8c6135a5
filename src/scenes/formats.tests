// Scenes of archives in the two earlier formats.
import io
import server/scenarios { CommandResult, run_command, write_file }
import ./earlier
import ./stage { articles_in, failure, mars, with_archive }

test "an archive of an earlier version still opens" with scenarios {
  with_archive(() => {
    file = each(earlier.first(), earlier.second())
    write_file("old", file)
    for command in ["show _ animals/otter", "show _ mars", "show _ venus", "list _", "check _"] {
      expect run_command(command.replace("_", "old")) == run_command(command.replace("_", "all"))
    }

    write_file("old", each(file[..file.size - 1].list(), file + [0]))
    expect run_command("check old").exit_code == 3
  })
}

test "a new archive that's joined to one of an earlier version is damaged" with scenarios {
  with_archive(() => {
    earlier_file = each(earlier.first(), earlier.second())
    new = io.read("all")
    for at in 0..=min(earlier_file.size, new.size) {
      for mix in [earlier_file[..at] + new[at..], new[..at] + earlier_file[at..]] {
        write_file("mix", mix)
        expect run_command("check mix").exit_code
          == if mix == earlier_file or mix == new { 0 } else { 3 }
      }
    }
  })
}

test "an earlier archive with a limit of 1G still opens" with scenarios {
  with_archive(() => {
    write_file("old", each(earlier.first_1g(), earlier.second_1g()))
    expect run_command("check old") == CommandResult { stdout: "no damage in 3 articles\n" }
    expect run_command("show old mars") == CommandResult { stdout: mars }
    expect run_command("unpack old out") == CommandResult {}
    expect articles_in("out") == articles_in("in")
  })
}

test "damage is still noticed in an earlier archive with a large limit" with scenarios {
  with_archive(() => {
    write_file("wide", earlier.wide())
    expect run_command("check wide") == CommandResult { stdout: "no damage in 2 articles\n" }
    expect run_command("show wide pluto") == CommandResult { stdout: "Pluto is bright.\n" }

    write_file("spoilt", earlier.wide_spoilt())
    expect run_command("check spoilt")
      == failure(3, "can't read the archive: it's damaged: a checksum is wrong")
    expect run_command("show spoilt mars") == CommandResult { stdout: "Mars is small!\n" }
  })
}
