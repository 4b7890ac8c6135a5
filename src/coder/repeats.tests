test "repeats worked by hand" {
  expect find("") == [] and find("abcabc") == []
  expect find("the cat, the hat") == [Repeat { start: 9, length: 4, distance: 9 }]
  expect find("a".repeat(1000)) == [Repeat { start: 1, length: 999, distance: 1 }]
}

test "a short repeat gives way to a long one that starts a byte later" {
  expect find("abcd-bcdefghij+abcdefghij") == [Repeat { start: 16, length: 9, distance: 11 }]
}

test "every repeat is true, can't be made longer, and follows the last" (bits: List<Bool>) {
  block = bits.map(bit => if bit { "ab" } else { "a" }).join("").into_bytes()
  var covered = 0
  for repeat in find(block) {
    expect repeat.start >= covered and repeat.length >= min_length and repeat.distance >= 1
    covered = repeat.end()
    for at in Int(repeat.start)..covered { expect block[at] == block[at - repeat.distance] }
    expect block.get(covered) != block[covered - repeat.distance]
  }
}
