// Decides which article a name opens.
import cores
import system
import /src/archive { Reader }
import /src/lookup { Entry }
import ./titles { Title }

// The article to open, and how many it's the first of.
pub data Choice { entry: Entry, among: Size }

pub fn choose(reader: Reader, name: Str) -> Choice? {
  title = try Title.of(name)

  // An exact path wins, or no name could open mars.txt beside Mars.txt.
  if reader.find(name) is some(entry) { return Choice { entry, among: 1 } }

  pages = List<Size>.filled_by(reader.directory.page_count(), page => page)
  fitting = cores.map(pages, page => fitting_on(reader, page, title)).flat_map(part => part[..])
  shortest = try fitting.min_by(entry => system.raw_name_bytes(entry.name).size)
  Choice { entry: shortest, among: fitting.size }
}

fn fitting_on(reader: Reader, page: Size, title: Title) -> List<Entry> {
  reader.entries_on(page).filter(entry => title.fits(entry.name))
}
