// The command line, and what each kind of failure prints.
import cli
import io
import printf
import settings
import system
import ./commands
import ./damage { Damage }
import ./listing { Changed }
import ./packing
import ./pieces { PackLimit }
import ./reserved
import ./search/terms

// Packs similar articles together in small blocks, so that any one of them opens quickly.
type Command =
  | pack(folder: cli.File, archive: cli.File, PackOptions)  // pack every file below a folder
  | show(archive: cli.File, name: Text)  // print one article, by its path or its title
  | list(archive: cli.File)  // print each article's size, blocks and name
  | search(archive: cli.File, terms: TypedTerms, SearchOptions)  // find articles by their words
  | unpack(archive: cli.File, folder: cli.File)  // write every article to a new folder
  | check(archive: cli.File)  // read every article, to look for damage

data PackOptions {
  block_size: BlockSize = BlockSize { bytes: 64 * 1024 },  // the most that a block may unpack to
  effort: u16 = 16,  // how many moves and swaps to try for each block
}

type TypedTerms = List<Text> where it.size > 0

data SearchOptions {
  limit: Size = 20,  // how many articles to print, or 0 for all
  names: Bool,       // match names alone, and print only them
}

Command is cli.Cli
SearchOptions is cli.Cli { limit as "-n --limit N" }

PackOptions is cli.Cli {
  block_size as "-b --block-size SIZE", effort as "-e --effort N"
}

type BlockSize { bytes: PackLimit }

BlockSize is Shown {
  fn text(self) -> Text { "{@bytes}" }
}

BlockSize is FromText {
  misfit = "must be a size from 1 to 16M, such as 4096 or 64K"

  fn read(text: Str) -> BlockSize? {
    BlockSize { bytes: try PackLimit.of(try settings.SizeBase.binary.parse_size(text)) }
  }
}

fn run(command: Command) {
  match command {
    :pack(folder, archive, options) =>
      commands.pack(folder.path(), archive.path(), options.block_size.bytes, options.effort)
    :show(archive, name) => commands.show(archive.path(), name)
    :list(archive) => commands.list(archive.path())
    :search(archive, typed, options) =>
      commands.search(archive.path(), typed, options.limit, options.names)
    :unpack(archive, folder) => commands.unpack(archive.path(), folder.path())
    :check(archive) => commands.check(archive.path())
  }
}

fn run_arguments() -> u8 {
  // The general parser would take a twentieth of the time that it takes to show an article.
  if Env.args() is [word, archive, name]
      and word == "show"
      and is_operand(archive)
      and is_operand(name) {
    commands.show("{archive}", name)
    return 0
  }

  run(cli.read<Command>("together") catch e { return cli.report(e) })
  0
}

fn is_operand(argument: Str) -> Bool { not argument.is_empty() and not argument.starts_with("-") }

const since_reserved = "since part of its path starts with {reserved.prefix}"

fn main() -> u8 {
  run_arguments() catch failure {
    match failure {
      commands.NoSuchArticle(missing) => report(1, "no article is named \"{missing.name}\"")
      commands.NoMatch(_) => report(1, "no article matches")
      terms.NoWord(empty) => report(2, "the term \"{empty.term}\" has no word in it")
      commands.ArchiveInFolder(_) =>
        report(2, "the archive can't be inside the folder that it packs")
      commands.ArchiveNotAFile(_) => report(2, "the archive has to be a regular file, or /dev/null")
      Changed(changed) =>
        report_whole(2, ["{quoted(changed.path)} changed while it was being packed"])
      commands.ReservedName(refused) => report_whole(2, [
        "{quoted(refused.path)} can't be packed, {since_reserved}: remove or rename it",
      ])
      commands.PartlyUnpacked(partly) =>
        report_whole(2, partly.left_out.map(name => "left out {quoted(name)}, {since_reserved}"))
      packing.Unfaithful(_) => report(2, "the new archive doesn't read back, so it wasn't saved")
      io.Error(e) => report(2, "{e}")
      commands.CantUnpack(e) => report(2, "can't unpack into \"{e.folder}\": {e.reason}")
      commands.LeftOut(_) => 3  // The search has already said so.
      Damage(damage) => report(3, "can't read the archive: {damage.message}")
    }
  }
}

fn report(exit_code: u8, message: Str) -> u8 {
  io.report(exit_code, "together: {system.unquoted_line(message)}")
}

// Unlike `report`, this doesn't cut a long path short, and so lose the reason after it.
fn report_whole(exit_code: u8, messages: [Text]) -> u8 {
  for message in messages { io.print_error("together: {message}") }
  exit_code
}

fn quoted(path: Str) -> Text { "\"{printf.replace_control_chars(path)}\"" }
