// What each command does with files and streams.
import error
import file_changes { Writer }
import file_details
import file_trees
import io
import printf
import system
import ./archive
import ./checking
import ./collections { Collection }
import ./listing { Listing }
import ./packing
import ./pieces { PackLimit }
import ./reports { Report }
import ./reserved { is_reserved }
import ./search/searching { Results }
import ./search/terms { Terms }
import ./show/choosing { Choice }
import ./texts { Texts }

pub data NoSuchArticle { name: Text }
pub data NoMatch {}
pub data LeftOut {}
pub data ArchiveInFolder {}
pub data ArchiveNotAFile {}
pub data ReservedName { path: Text }
pub data PartlyUnpacked { left_out: List<Text> }
pub data CantUnpack { folder: Text, reason: Text }

pub fn pack(folder: Path, to: Path, limit: PackLimit, effort: u16) {
  // Every archive is saved by pack_to_file, which first reads it back from the finished file.
  claim never uses files except [files.read, packing.pack_to_file, Writer.add, Writer.rewrite]

  // It saves no article that unpack would leave out.
  claim before packing.pack_to_file(saved, _, _) {
    every article in saved.catalog.articles { not is_reserved(article.name) }
  }

  // It could replace an article, and the next run would take it for one. A save follows a link even
  // to a name that doesn't exist yet, which is_within wouldn't.
  if io.is_within(file_details.resolve_link(to), folder) { fail ArchiveInFolder {} }

  listed = Listing.of(folder)
  collection = Collection.in_folder(listed, limit)
  if collection.catalog.articles.first_where(article => is_reserved(article.name))
      is some(refused) {
    fail ReservedName { path: listed.top.name_of(refused.name) }
  }

  report = if is_null_device(to) {
    packing.pack_to_memory(collection, effort).1
  } else {
    packing.pack_to_file(collection, effort, to) catch io.Error { reason: :invalid, .. } {
      fail ArchiveNotAFile {}
    }
  }

  for name in listed.skipped() { Log.line("skipped {name}, which isn't a regular file") }
  print(report.text())
}

// Packing to /dev/null only measures. No other device will do, since it couldn't be read back.
fn is_null_device(path: Path) -> Bool {
  real_path = io.real_path(path) catch io.Error { reason: :missing, .. } { "" }
  real_path == "/dev/null"
}

pub fn show(from: Path, name: Str) {
  claim never panics

  // It reads just the article that was chosen, and first says which unless its path is the name.
  claim archive.Reader.read.calls.size <= 1
  claim before archive.Reader.read(entry: entry) {
    any choosing.choose(name: typed) returned some(chosen) {
      typed == name and chosen.entry == entry and (entry.name == name or announce(chosen) called)
    }
  }

  claim if fails NoSuchArticle(_) { choosing.choose(name: name) returned none }

  reader = open(from)
  choice = choosing.choose(reader, name) else fail NoSuchArticle { name }
  if choice.entry.name != name { announce(choice) }
  io.with_stdout(add => reader.read(choice.entry, add))
}

// Log.line would cut a long path short.
fn announce(choice: Choice) {
  others = if choice.among > 1 { ", the first of {choice.among} that fit" } else { "" }
  io.print_error("showing {printf.replace_control_chars(choice.entry.name)}{others}")
}

pub fn list(from: Path) {
  claim never panics

  entries = open(from).entries()
  io.with_stdout(
    add => for entry in entries {
      blocks = entry.places.map(place => "{place.block}").join(",")
      add("{entry.size}\t{blocks}\t{printf.replace_control_chars(entry.name)}\n")
    }
  )
}

// A limit of 0 prints every match.
pub fn search(from: Path, typed: [Text], limit: Size, names_only: Bool) {
  claim never panics
  claim never uses files except [files.read]

  // If articles are left out, it says how many, and doesn't end as if all was well.
  claim after searching.search returned results {
    if results.left_out > 0 { fails and warn_of_damage(results.left_out) called }
  }

  wanted = Terms.of(typed)
  reader = open(from)
  Results { hits, left_out } = if names_only {
    searching.search_names(reader, wanted)
  } else {
    searching.search(reader, wanted)
  }

  // This comes first, since a pipe that closes early, as with `| head`, ends the program.
  if left_out > 0 { warn_of_damage(left_out) }

  shown = if limit == 0 { hits[..] } else { hits.first_items(limit) }
  io.with_stdout(
    add => for hit in shown {
      add("{if names_only { hit.shown_name() } else { hit.line() }}\n")
    }
  )

  if shown.size < hits.size { Log.line("showing {shown.size} of {hits.size}") }
  if left_out > 0 { fail LeftOut {} }
  if hits.is_empty() { fail NoMatch {} }
}

fn warn_of_damage(left_out: Size) {
  articles = if left_out == 1 { "article" } else { "articles" }
  Log.line("together: the archive is damaged, so the search left out {left_out} {articles}")
}

// Whatever pack accepts has to come back, so the library's limits on sizes and names are lifted.
// It still refuses a name that leads out of the folder.
const tree_options = system.TreeOptions {
  max_total_bytes: Size.largest(),
  max_entries: Size.largest(),
  max_name_bytes: Size.largest(),
  max_depth: Size.largest(),
  allow_control_chars: true,
  mode: 0o666,
}

pub fn unpack(from: Path, folder: Path) {
  claim never panics

  reader = open(from)
  entries = reader.entries_by_block()
  var texts = Texts.new(reader)
  file_trees.save_tree_with(folder, tree_options, (edit tree) => {
    for entry in entries {
      if is_reserved(entry.name) { continue }
      tree.add_file(entry.name, add => texts.read_whole(entry, add))
    }
  }) catch error.Error(e) {
    fail CantUnpack { folder: "{folder}", reason: "{e}" }
  }

  left_out = entries.filter(entry => is_reserved(entry.name)).map(entry => copy entry.name)
  if not left_out.is_empty() { fail PartlyUnpacked { left_out: left_out.sorted() } }
}

pub fn check(from: Path) {
  claim never panics

  count = checking.check(open(from))
  print("no damage in {count.with_noun("article", "articles")}")
}

fn open(path: Path) -> archive.Reader { archive.Reader.open(:file(io.open(path))) }

// Unlike Console.print, this fails if the output is lost.
fn print(text: Str) { io.with_stdout(add => add("{text}\n")) }
