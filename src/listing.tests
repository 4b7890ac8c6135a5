import system { FakeDisk }

test "everything is listed once and in order, across several portions"
    with Fs, Disk, FileInfo, FileControl = FakeDisk.new() {
  var names = List.filled_by(2 * names_per_portion + 1, at => "large/{at}/text")
  names.extend(List.filled_by(folders_per_portion + 1, at => "{at}/text") + ["large.txt"])
  for name in names { Fs.write_file("in/{name}", name) }
  listed = Listing.of("in")
  expect listed.articles() == names.sorted().map(name => Listed { name, size: name.size })
  expect listed.confirm_unchanged() succeeds
}
