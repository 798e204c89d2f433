// Tables and texts at sizes that random tests don't reach.

import fitter { Alphabet, Fitted, Fitter, Piece, Scoped, Substitution }

const alphabet = Alphabet.new("ab ")

// A character that isn't allowed. There's one for each level of a chain.
fn symbol(level: Int) -> Text {
  Text.from_chars([Char.of(u32(0x1_0000 + level)) else panic("too many levels")])
}

// Each symbol becomes `copies` of the one below it, and the lowest becomes any of the endings.
fn chain(levels: Int, copies: Int, endings: [(Str, Int)]) -> List<Substitution> {
  var table = endings.map(((to, penalty)) => Substitution { from: symbol(0), to, penalty })
  for level in 1..=levels {
    table.push(Substitution {
      from: symbol(level),
      to: symbol(level - 1).repeat(copies),
      penalty: 0,
    })
  }

  table
}

test "a very long chain is followed to its end" {
  device = Fitter.new(alphabet, chain(50_000, 1, [("a", 1)]))
  expect device.fit(symbol(50_000), 1) == Fitted { text: "a", width: 1, penalty: 1 }
}

test "a long cycle is left at its only way out, however large the penalties are" {
  penalty = each(1, Int.max_value() - 1)
  back = Substitution { from: symbol(0), to: symbol(5000), penalty: 0 }
  device = Fitter.new(alphabet, [back] + chain(5000, 1, [("a", penalty)]))
  expect device.fit(symbol(2500), 1) == Fitted { text: "a", width: 1, penalty }
  expect device.fit(symbol(2500), 0) fails :too_long(1)
}

test "the smallest budget is found without writing the text" {
  device = Fitter.new(alphabet, chain(63, 2, [("a", 1), ("bb", 0)]))
  expect device.fit(symbol(62), 160) fails :too_long(smallest) and smallest == 1 << 62
  expect device.fit(symbol(63), each(160, Int.max_value())) fails :overflow
}

test "a chain that branches and then deletes everything is quick" {
  device = Fitter.new(alphabet, chain(60, 2, [("", 1), ("a", 0)]))
  expect device.fit(symbol(60), 3) == Fitted { text: "aaa", width: 3, penalty: (1 << 60) - 3 }
}

test "a choice that's too wide to count doesn't hide one that fits" {
  way_out = Substitution { from: symbol(80), to: "b", penalty: 5 }
  device = Fitter.new(alphabet, chain(80, 2, [("a", 0)]) + [way_out])
  expect device.fit(symbol(80), 9) == Fitted { text: "b", width: 1, penalty: 5 }
}

test "a total penalty is exact, or else it's reported as too large" {
  huge = Int.max_value() - 1
  device = Fitter.new(alphabet, chain(0, 1, [("a", huge), ("bb", 1)]))
  expect device.fit(symbol(0), 1) == Fitted { text: "a", width: 1, penalty: huge }
  expect device.fit(symbol(0).repeat(2), 2) fails :overflow
  expect device.fit(symbol(0).repeat(2), 4) == Fitted { text: "bbbb", width: 4, penalty: 2 }
}

test "a long text is quick when the budget forces no trade" {
  device = Fitter.new(alphabet, chain(0, 1, [("a", 2), ("bb", 1)]))
  text = "{symbol(0)} ".repeat(100_000)
  expect device.fit(text, 300_000).text == "bb ".repeat(100_000)
  expect device.fit(text, 199_999) fails :too_long(200_000)
}

test "a page of text is fitted when every word offers a trade" {
  device = Fitter.new(alphabet, chain(0, 1, [("a", 2), ("bb", 1)]))
  page = device.fit("{symbol(0)} ".repeat(1000), 2400)
  expect page.width == 2400 and page.penalty == 400 + 600 * 2 and page.text.count("bb") == 400
}

test "a very long chain keeps the neighbours of the text that it started from" {
  listed = chain(20_000, 1, [("bb", 1)]).map(each => Scoped.anywhere(each))
  short = Scoped.whole_word(Substitution { from: "bb", to: "b", penalty: 0 })
  device = Fitter.with_scopes(alphabet, listed + [short])
  top = symbol(20_000)
  expect device.fit("{top} a{top} {top}a a{top}a", 99).text == "b abb bba abba"
}

test "a long list of pieces is quick when the budget forces no trade" {
  device =
    Fitter.with_scopes(alphabet, [:whole_word(Substitution { from: "ab", to: "a", penalty: 0 })])
  pieces =
    List.filled(40_000, [Piece.free("ab abb "), Piece.protected("ab ")]).flat_map(pair => pair)
  expect device.fit_pieces(pieces, 360_000).text == "a abb ab ".repeat(40_000)
  expect device.fit_pieces(pieces, 359_999) fails :too_long(360_000)
}

test "a catch-all is quick on a long text whose stray characters all differ" {
  device = Fitter.new(alphabet, []).with_catch_all("b", 3)
  text = List.filled_by(100_000, level => "{symbol(level)} ").join("")
  expect device.fit(text, 200_000)
    == Fitted { text: "b ".repeat(100_000), width: 200_000, penalty: 300_000 }
  expect device.fit(text, 199_999) fails :too_long(200_000)
}

test "a long free cycle that runs through the catch-all ends" {
  into_chain = Substitution { from: "ab", to: symbol(5000), penalty: 0 }
  device = Fitter.new(alphabet, chain(5000, 1, []) + [into_chain]).with_catch_all("ab", 0)
  expect device.fit(symbol(5000), 2) == Fitted { text: "ab", width: 2, penalty: 0 }
  expect device.fit(symbol(5000), 1) fails :too_long(2)
}

test "a catch-all's total penalty is exact, or else it's reported as too large" {
  huge = Int.max_value() - 1
  device = Fitter.new(alphabet, []).with_catch_all("b", huge)
  expect device.fit("#", 1) == Fitted { text: "b", width: 1, penalty: huge }
  expect device.fit("##", 2) fails :overflow
}

test "a very long chain keeps a digit, a letter and a space apart as neighbours" {
  listed = chain(10_000, 1, [("bb", 5)]).map(each => Scoped.anywhere(each))
  short = Scoped.whole_word(Substitution { from: symbol(0), to: "b", penalty: 0 })
  device = Fitter.with_scopes(Alphabet.new("ab1 "), listed + [short]).with_catch_all("", 1)
  top = symbol(10_000)
  expect device.fit("{top} a{top} 1{top} {top}1", 99).text == "b a 1bb bb1"
}

test "an empty catch-all is quick on a long text, and names a stray beside a digit at its end" {
  device = Fitter.new(Alphabet.new("a1 "), []).with_catch_all("", 1)
  text = "a# 1 ".repeat(50_000)
  expect device.fit(text, 200_000).text == "a 1 ".repeat(50_000)
  expect device.fit(text + "1#", 999_999) fails :unwritable(found) and found.position == 250_001
}
