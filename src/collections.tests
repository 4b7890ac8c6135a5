import ./samples { articles_of, disk_with }

fn few_articles() -> List<Article> { articles_of(["abcdefghij", "", "klmn", "o"]) }

type Id = u32 where it < 5

test "any pieces can be read, in any order" (chosen: List<Id>)
    with Fs, Disk, FileInfo, FileControl = disk_with(few_articles()) {
  ids = chosen.map(id => u32(id))
  expected = ids.flat_map(id => ["abcd", "efgh", "ij", "klmn", "o"][id].bytes)
  listed = Listing.of("in")
  expect Collection.in_folder(listed, 4).read(ids) == expected
  expect Collection.of(few_articles(), 4).read(ids) == expected
}
