// What the scenes share. A scene runs the real main on a simulated machine.
import io
import sim
import server/scenarios { CommandResult, read_file_bytes, run_command, write_file }
import /src/main { with_files }

pub const otter =
  "The otter lives by rivers, and the otter eats the fish that live in rivers.\n".repeat(3)

pub const mars = "Mars is the fourth planet.\n"

// Runs a scene on a machine that has the folder "in" and its archive, "all".
pub fn with_archive(scene: fn()) {
  files: [(Str, [u8])] = [
    ("in/animals/otter", otter),
    ("in/empty", ""),
    ("in/mars", mars),
    ("other/mars", "red"),
  ]
  with_files(files, () => {
    expect run_command("pack in all -b 200").exit_code == 0
    scene()
  })
}

pub fn printed(lines: [Str]) -> CommandResult { CommandResult { stdout: "{lines.join("\n")}\n" } }

pub fn failure(exit_code: Int, message: Str) -> CommandResult {
  CommandResult { exit_code, stderr: "together: {message}\n" }
}

// Returns the name and the text of each file below a folder.
pub fn articles_in(folder: Path) -> List<(Text, Text)> {
  files = io.walk(folder, _ => true).filter(entry => entry.stat.kind is :file)
  files.map(entry => (copy entry.name, io.read_text(entry.path)))
}

// Packs a folder to "shelf/all", and pauses at the first file operation before which `meddle` can
// act. That returns false if it's too early. Pack has to leave no draft, and has to keep the old
// archive just if it fails.
pub fn pack_with_meddling(folder: Str, meddle: concurrent fn() -> Bool) -> CommandResult {
  var operation = 0
  loop {
    operation += 1
    write_file("shelf/all", "the old archive")
    (packed, has_meddled) = sim.pause_at_file_operation(
      operation,
      1m,
      () => run_command("pack {folder} shelf/all -b 200"),
      _ => meddle(),
    )

    if has_meddled == false { continue }
    expect has_meddled == true and io.list_names("shelf") == ["all"]
    expect (read_file_bytes("shelf/all") == "the old archive".bytes) == (packed.exit_code != 0)
    return packed
  }
}
