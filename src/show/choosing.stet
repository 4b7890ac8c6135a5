// Decides which article a name opens.
import cores
import system
import /src/archive { Reader }
import /src/lookup { Entry }
import ./titles { Title, name_fits }

// The article to open, and how many it's the first of.
pub data Choice { entry: Entry, among: Size }

pub fn choose(reader: Reader, name: Str) -> Choice? {
  claim Reader.unpack never called and Reader.unpack_if_sound never called
  claim if succeeds and result is some(choice) { may_open(reader, name, choice.entry) }

  // It says that there's none only if it has read every page.
  claim if succeeds and result is none and not name.is_empty() { has_read_every_page(reader) }

  // If it reads an entry that fits, it opens an article, and not one with a longer path.
  claim if succeeds {
    every Reader.entries_on returned entries {
      every entry in entries {
        if name_fits(name, entry.name) {
          result is some(choice) and path_size(choice.entry) <= path_size(entry)
        }
      }
    }
  }

  // An exact path wins, or no name could open mars.txt beside Mars.txt.
  claim if succeeds and result is some(choice) and choice.entry.name != name {
    Reader.find(wanted: name) returned none
  }

  title = try Title.of(name)
  if reader.find(name) is some(entry) { return Choice { entry, among: 1 } }
  shortest_of(fitting(reader, title))
}

spec fn may_open(reader: Reader, name: Str, entry: Entry) -> Bool {
  name_fits(name, entry.name) and entry.is_cut_by(reader.directory.limit)
}

spec fn path_size(entry: Entry) -> Int { system.raw_name_bytes(entry.name).size }

spec fn has_read_every_page(reader: Reader) -> Bool {
  every number in 0..reader.directory.page_count() { Reader.entries_on(page: number) returned _ }
}

// Whether all that's `found` fits, and it has all that fits on the pages that have been read.
spec fn are_the_fits(found: [Entry], reader: Reader, name: Str) -> Bool {
  found.all(entry => may_open(reader, name, entry))
    and every Reader.entries_on returned entries {
      every entry in entries { found.has(entry) or not name_fits(name, entry.name) }
    }
}

// Returns the entries that a title fits, in list's order.
fn fitting(reader: Reader, title: Title) -> List<Entry> {
  claim if succeeds {
    has_read_every_page(reader) and are_the_fits(result, reader, title.name)
  }

  pages = List<Size>.filled_by(reader.directory.page_count(), page => page)
  cores.map(pages, page => fitting_on(reader, page, title)).flat_map(part => part[..])
}

fn fitting_on(reader: Reader, page: Size, title: Title) -> List<Entry> {
  require page < reader.directory.page_count()
  claim if succeeds {
    Reader.entries_on(page: page) returned _ and are_the_fits(result, reader, title.name)
  }

  reader.entries_on(page).filter(entry => title.fits(entry.name))
}

fn shortest_of(entries: [Entry]) -> Choice? {
  claim (result is none) == entries.is_empty()
  claim if result is some(choice) {
    choice.among == entries.size and any at, chosen in entries {
      chosen == choice.entry and every other_at, other in entries {
        (path_size(chosen), at) <= (path_size(other), other_at)
      }
    }
  }

  shortest = try entries.min_by(entry => system.raw_name_bytes(entry.name).size)
  Choice { entry: shortest, among: entries.size }
}
