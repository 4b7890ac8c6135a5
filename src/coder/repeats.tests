import /src/samples { passage }

test "repeats worked by hand" {
  expect find("") == [] and find("-abcd+abcd") == []
  expect find("on the cat, the hat") == [Repeat { start: 11, length: 5, distance: 9 }]
  expect find("a".repeat(1000)) == [Repeat { start: 1, length: 999, distance: 1 }]
}

test "a short repeat gives way to a long one that starts a byte later" {
  expect find(".abcde-bcdefghij+abcdefghij") == [Repeat { start: 18, length: 9, distance: 11 }]
}

test "a repeat grows backward over one that it makes needless" {
  expect find(".abcdefghijk-abcde1abcde2abcdefghijk").last()
    == Repeat { start: 25, length: 11, distance: 24 }
}

fn expect_true_repeats(block: [u8]) {
  var covered = 0
  for repeat in find(block) {
    expect repeat.start >= covered and repeat.length >= min_length and repeat.distance >= 1
    covered = repeat.end()
    for at in Int(repeat.start)..covered { expect block[at] == block[at - repeat.distance] }
    expect block.get(covered) != block[covered - repeat.distance]
  }
}

test "every repeat is true, can't be made longer, and follows the last" (bits: List<Bool>) {
  expect_true_repeats(bits.map(bit => if bit { "ab" } else { "a" }).join(""))

  // Zeros look like the padding after the block.
  expect_true_repeats(bits.map(bit => u8(bit)) + List.filled(bits.size, u8(0)))
}

test "repeats cross the edges of stretches" {
  block = List.filled_by(400, at => passage(at % 7, 1 + at * at % 199)).join("")
  expect_true_repeats(block)
  expect find(block + block).last()?.length == u32(block.size)
}

test "far repeats and near ones fit together" {
  set_time_limit(120s)
  block = List.filled_by(300, at => passage(at * at % 101, 1 + at * at % 997)).join("")
  expect block.size > max_near_size and find(block) != find(block, :near)
  zeros = List.filled(each(0, 64, 200), u8(0))
  expect_true_repeats(zeros + block.bytes + zeros)
}
