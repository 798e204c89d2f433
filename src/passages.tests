test "letters, marks and digits are exactly the categories L, M and Nd" {
  for code in 0..=0x10_ffff {
    char = Char.of(u32(code)) else continue
    label = unicode.category(char).label
    expect is_letter_mark_or_digit(char)
      == (label.starts_with("L") or label.starts_with("M") or label == "Nd")
  }
}

test "other scripts have letters, marks and digits, and other kinds of number don't count" {
  expect "aZ7ßǅʰ字٣\u{301}\u{93e}\u{20dd}".chars.all(is_letter_mark_or_digit)
  expect not " _-'&€½²Ⅷ😀\u{a0}\u{200d}".chars.any(is_letter_mark_or_digit)
}
