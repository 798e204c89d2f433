test "letters, marks and digits are exactly the categories L, M and Nd" {
  for code in 0..=0x10_ffff {
    char = Char.of(u32(code)) else continue
    label = unicode.category(char).label
    expect is_letter_mark_or_digit(char)
      == (label.starts_with("L") or label.starts_with("M") or label == "Nd")
  }
}

test "other scripts have letters, marks and digits, and other kinds of number don't count" {
  expect "aZ7ßǅʰ字٣\u{301}\u{93e}\u{20dd}".chars.all(is_letter_mark_or_digit)
  expect not " _-'&€½²Ⅷ😀\u{a0}\u{200d}".chars.any(is_letter_mark_or_digit)
}

// What the middle one of three characters counts as.
fn middle(left: Char, char: Char, right: Char) -> Neighbour? {
  Passage { chars: [left, char, right] }.neighbour_at(1)
}

test "every code point counts as the rules say, alone and on each side of an apostrophe or a separator" {
  set_time_limit(120s)
  for code in 0..=0x10_ffff {
    char = Char.of(u32(code)) else continue
    is_plain = is_letter_mark_or_digit(char)
    alone: Neighbour = if unicode.category(char).label == "Nd" {
      :digit
    } else if is_plain or code is 0xad | 0x200c | 0x200d | 0x2060 {
      :word
    } else {
      :other
    }

    expect middle(' ', char, ' ') == alone
    expect middle('a', char, 'a') == if code is 0x27 | 0x2019 { :word } else { alone }
    expect middle('1', char, '1') == if code is 0x27 | 0x2019 | 0x2c | 0x2e { :word } else { alone }

    apostrophe: Neighbour = if is_plain { :word } else { :other }
    expect middle(char, '\'', 'a') == apostrophe and middle('a', '’', char) == apostrophe

    separator: Neighbour = if alone == :digit { :word } else { :other }
    expect middle(char, '.', '1') == separator and middle('1', ',', char) == separator
  }
}
