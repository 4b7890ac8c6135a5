// Scenes of articles whose names unpack can't write.
import io
import printf
import server/scenarios { CommandResult, read_file, run_command, write_file }
import /src/collections
import /src/samples
import ./earlier
import ./stage { articles_in, failure, mars, printed, with_archive }

fn refused_name(path: Str) -> CommandResult {
  failure(
    2,
    "\"{path}\" can't be packed, since part of its path starts with .partial-tree-of-: remove or rename it",
  )
}

test "pack refuses what an interrupted unpack leaves, and saves nothing" with scenarios {
  with_archive(() => {
    write_file("all", earlier.wide())
    (path, text) = each(("in/.partial-tree-of-x/a", "hi\n"), ("in/sky/deep/.Partial-Tree-of-b", ""))
    write_file(path, text)
    for to in ["all", "new", "/dev/null"] {
      expect run_command("pack in {to}") == refused_name(path)
    }

    expect run_command("show all mars") == CommandResult { stdout: "Mars is small!\n" }
    expect not io.exists("new")
  })
}

test "names that only look like those are packed and unpacked" with scenarios {
  with_archive(() => {
    write_file("trees/.partial-tree", "Oak\n")
    write_file("trees/partial-tree-of-life", "Elm\n")
    write_file("trees/x.partial-tree-of-y/a", "Ash\n")
    io.make_folders("trees/.partial-tree-of-nothing")
    expect run_command("pack trees all") == printed([
      "3 articles, 12 bytes, in blocks of at most 65,536 bytes",
      "  grouping            blocks   archive bytes",
      "  alphabetical             1             168",
      "  by fingerprints          1             168",
      "  after moves              1             168",
      "moves and swaps: 0 tried, 0 kept",
      "0 bytes (0.0%) smaller than alphabetical",
    ])
    expect run_command("unpack all out") == CommandResult {}
    expect articles_in("out") == articles_in("trees")
  })
}

fn not_unpacked(name: Str) -> Text {
  "together: left out \"{name}\", since part of its path starts with .partial-tree-of-\n"
}

test "unpack leaves such an article out of an earlier archive, and keeps the others"
    with scenarios {
  with_archive(() => {
    write_file("old", earlier.partial())
    expect run_command("unpack old out")
      == CommandResult { exit_code: 2, stderr: not_unpacked(".partial-tree-of-old/a") }
    expect io.list_names("out") == ["Mars"] and read_file("out/Mars") == "Mars is rusty.\n"
    expect run_command("pack out again").stdout.starts_with("1 article, 15 bytes")
    expect run_command("show old .partial-tree-of-old/a") == CommandResult { stdout: "Half of a" }
    expect run_command("check old") == printed(["no damage in 2 articles"])
    expect run_command("search old half") == printed(["1\t.partial-tree-of-old/a\tHalf of a"])
  })
}

table Scrap | text: Str {
  partial   | ".partial-"
  tree      | "tree-of"
  dash      | "-"
  whole     | ".partial-tree-of-"
  capitals  | ".PARTIAL-Tree-oF-"
  dotless   | ".part\u{131}al-tree-of-"
  folder    | "x/"
  dots      | ".."
  git       | ".git"
  drive     | "C:\\"
  control   | "\n\u{1b}"
  unseen    | " \u{200c}"
}

type Scraps = List<Scrap> where it.size <= 6

test "whatever the names, pack refuses just those that unpack would leave out" (drawn: List<Scraps>)
    with scenarios {
  var names = List.filled_by(drawn.size, at => drawn[at].map(scrap => scrap.text).join("") + "{at}")
  names.sort()
  reserved = names.filter(name => "/{name.lower_ascii()}".contains("/.partial-tree-of-"))
  shown = reserved.map(name => printf.replace_control_chars(name))
  articles = names.map(name => collections.Article { name, contents: name.bytes })
  with_archive(() => {
    io.make_folders("odd")
    for name in names { write_file("odd/{name}", name) }
    packed = run_command("pack odd all")
    if shown.first() is some(name) {
      expect packed == refused_name("odd/{name}")

      // An earlier version would have saved it.
      write_file("all", samples.archive_of(articles, 200))
    } else {
      expect packed.exit_code == 0
    }

    expect run_command("unpack all out") == CommandResult {
      exit_code: packed.exit_code,
      stderr: shown.map(name => not_unpacked(name)).join(""),
    }

    expect articles_in("out")
      == names.filter(name => not reserved.has(name)).map(name => (copy name, copy name))
  })
}
