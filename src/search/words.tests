fn folds_to(text: Str, expected: Str) -> Bool {
  folded(text) == expected.char_list().map(c => Int(c))
}

test "anything but a letter, a number or a mark separates words" {
  expect folds_to("", "") and folds_to(" _*\n\u{fffd}\u{10feff}", "")
  expect folds_to("of_mars/it's  3.5\r\n", "of mars it s 3 5 ")
  expect folds_to("x² Ⅷ ٣ ʰa—b€c\u{200d}d", "x² ⅷ ٣ ʰa b c d ")
  expect folds_to("火星是红色的。地球", "火星是红色的 地球 ")
}

test "a mark continues a word, but doesn't start one" {
  expect folds_to("हिन्दी a\u{20dd}b", "हिन्दी a\u{20dd}b ")
  expect folds_to("\u{93f}a \u{301}\u{20dd}b", "a b ")
}

test "case and accents don't count" {
  expect folds_to("CAFÉ cafe\u{301} İ Ệ \u{212a}\u{212b}", "cafe cafe i e ka ")
  expect folds_to("ΟΔΌΣ οδός ᾳ Йод", "οδοσ οδοσ α иод ")
  expect folds_to("a\u{300}\u{36f}\u{370}\u{2ee}", "a\u{371}\u{2ee} ")
}

test "decomposition is canonical, and folding is simple" {
  expect folds_to("ẞß ﬁ Ａ Ø", "ßß ﬁ ａ ø ")
  expect folds_to("한 が", "\u{1112}\u{1161}\u{11ab} か\u{3099} ")

  // Marks that come from different characters keep their order.
  expect folds_to("a\u{5b1}\u{5b0}", "a\u{5b1}\u{5b0} ")
}

test "each invalid byte is one character" {
  expect char_at([0xe2, 0x82, 0xac], 0) == ('€', 3)
  expect char_at([0xe2, 0x82, 'a'], each(0, 1)) == ('\u{fffd}', 1)
}

test "every character folds, and no word folds to nothing or has a gap in it" {
  var scratch = List<Int>()
  for number in 0..=0x10ffff {
    c = Char.of(u32(number)) else continue
    var count = 0
    folding.each_folded(c, edit scratch, code => {
      count += 1
      expect Char.of(u32(code)) is not none
      if code == gap { expect not is_in_word(c, true) }
    })

    if count == 0 { expect not is_in_word(c, false) }
  }
}
