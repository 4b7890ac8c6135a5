import io
import ./coder/coder
import ./listing { Changed, Listing }
import ./collections { Article }
import ./pieces { Limit }
import ./samples { articles_of, disk_with, interleaved, passage }

// Checks the rules on the file itself, and not on the layout that it came from.
fn expect_rules_hold(articles: [Article], limit: Limit) -> Report {
  (file, report) = pack_to_memory(Collection.of(articles, limit), 4)
  all = samples.cut_all(articles, limit)
  alphabetical = samples.in_order(all, limit)
  expect report.alphabetical.file_size == samples.write_archive(articles, alphabetical).size
  expect report.alphabetical.block_count == alphabetical.block_count()
  expect file.size == report.written.file_size
  expect file.size
    <= min(report.alphabetical.file_size, report.gathered.file_size) - report.trials.kept

  reader = archive.Reader.open(:memory(file))
  parts = frames.Reader.open(:memory(file))
  unpacked = List.filled_by(reader.block_count, number => {
    coder.unpack(parts.frame(number), coder.max_size)
  })

  expect unpacked.size == report.written.block_count
  expect unpacked.all(block => 1 <= block.size <= limit)

  entries = reader.entries()
  expect entries.map(entry => entry.name[..]) == articles.map(article => article.name[..])
  var uses = unpacked.map(block => List.filled(block.size, 0))
  for at, entry in entries {
    contents = articles[at].contents
    expect entry.size == contents.size and (entry.places.size > 1) == (contents.size > limit)
    for position, byte in contents {
      place = entry.places[position / limit]
      offset = place.offset + position % limit
      expect unpacked[place.block][offset] == byte
      uses[place.block][offset] += 1
    }
  }

  // Every byte that's stored belongs to exactly one article.
  expect uses.all(block => block.all(count => count == 1))
  report
}

type Topic = Int where 0 <= it < 4

test "the rules hold for any articles" (drawn: List<(Topic, Topic, u8)>, extra_room: u8) {
  texts = drawn.map(((one, other, size)) => passage(one, size / 2) + passage(other, size % 100))
  _ = expect_rules_hold(articles_of(texts), 64 + 2 * Int(extra_room))
}

test "the rules hold for sizes around the limit" {
  limit = each(1, 2, 64, 65)
  sizes = [limit + 1, 0, limit, limit - 1, 2 * limit, 1, limit, 2 * limit + 1]
  _ = expect_rules_hold(articles_of(sizes.map(size => passage(0, size))), limit)
}

test "related articles with scattered names take far less room together" {
  report = expect_rules_hold(interleaved(5, 4), 1600)
  expect 2 * report.written.file_size < report.alphabetical.file_size
}

test "moves improve on gathering when topics overlap" {
  texts = List.filled_by(40, at => passage(at % 5, 150) + passage(10 + at % 7, 100 + 3 * at))
  report = expect_rules_hold(articles_of(texts), 1500)
  expect report.written.file_size < report.gathered.file_size < report.alphabetical.file_size
}

test "the rules hold across several batches" {
  set_time_limit(120s)
  texts = List.filled_by(60, at => passage(at % 6, 4000) + passage(100 + at, 10 * at * (at % 4)))
  articles = articles_of(texts)
  expect plans.alphabetical(Collection.of(articles, 16_000).catalog).size > 1
  report = expect_rules_hold(articles, 16_000)
  expect report.gathered.file_size < report.alphabetical.file_size
}

fn short_and_long() -> List<Article> {
  articles_of([passage(0, 90), passage(1, 250), passage(0, 9)])
}

test "a folder packs to the same bytes as its articles in memory"
    with Fs, Disk, FileInfo, FileControl = disk_with(short_and_long()) {
  listed = Listing.of("in")
  articles = short_and_long()
  limit = each(7, 100, 1000)
  report = pack_to_file(Collection.in_folder(listed, limit), 4, "all")
  expect (io.read("all"), report) == pack_to_memory(Collection.of(articles, limit), 4)
}

test "an article that changes between its two readings is noticed"
    with Fs, Disk, FileInfo, FileControl = disk_with(short_and_long()) {
  listed = Listing.of("in")
  collection = Collection.in_folder(listed, 100)
  packer = Packer.new(collection, 4)
  article = collection.catalog.articles[each(0, 1)]
  path: Path = "in/{article.name}"
  io.save(path, passage(2, article.size + each(-1, 0, 1)))
  if each(false, true) { io.remove(path) }
  expect packer.write(:memory([])) fails Changed { path: "in/{article.name}" }
}

test "the folder has changed if the alphabetical blocks aren't as they were measured"
    with Fs, Disk, FileInfo, FileControl = disk_with(short_and_long()) {
  listed = Listing.of("in")
  collection = Collection.in_folder(listed, 100)
  var packer = Packer.new(collection, 4)
  packer.alphabetical.file_size = 1  // So gathering loses too.
  expect packer.try_plans(planned => planned.write(:memory([])).1) fails Changed { path: "in" }
}

test "an archive that doesn't read back from the disk isn't saved"
    with Fs, Disk, FileInfo, FileControl = disk_with(short_and_long()) {
  io.save("all", "the old archive")
  articles = short_and_long()
  Disk.write_at.answer_next(:done)  // This write is lost.
  expect pack_to_file(Collection.of(articles, 100), 4, "all") fails Unfaithful(_)
  expect io.read_text("all") == "the old archive" and io.list_names(".") == ["all", "in"]
}
