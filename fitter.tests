// Examples of each rule, through the package's own calls.

// The device takes these in one unit each, and the brackets in two.
const narrow = "abcdefghijklmnopqrstuvwxyzABCDEFGHIJKLMNOPQRSTUVWXYZ0123456789 .,+-/'?"
const brackets = "[]"

// A fitter from `Fitter.new`. Each row is a `from`, a `to` and a penalty.
fn device(rows: [(Str, Str, Int)], wide: Str = brackets) -> Fitter {
  substitutions = rows.map(((from, to, penalty)) => Substitution { from, to, penalty })
  Fitter.new(Alphabet.new(narrow, wide), substitutions)
}

// A fitter from `Fitter.with_scopes`.
fn scoped(listed: [Scoped]) -> Fitter { Fitter.with_scopes(Alphabet.new(narrow, brackets), listed) }

fn anywhere(from: Str, to: Str, penalty: Int) -> Scoped {
  :anywhere(Substitution { from, to, penalty })
}

fn word(from: Str, to: Str, penalty: Int) -> Scoped {
  :whole_word(Substitution { from, to, penalty })
}

fn fitted(text: Str, width: Int, penalty: Int) -> Fitted { Fitted { text, width, penalty } }

// Budgets and penalties

test "a tighter budget costs more, until nothing fits" {
  printer = device([("é", "e", 1), ("€", "EUR", 1), ("€", "E", 4), (" ", "", 2)])
  expect printer.fit("café 5€", Int.max_value()) == fitted("cafe 5EUR", 9, 2)
  expect printer.fit("café 5€", 9) == fitted("cafe 5EUR", 9, 2)
  expect printer.fit("café 5€", 8) == fitted("cafe5EUR", 8, 4)
  expect printer.fit("café 5€", 7) == fitted("cafe 5E", 7, 5)
  expect printer.fit("café 5€", 6) == fitted("cafe5E", 6, 7)
  expect printer.fit("café 5€", 5) fails :too_long(6)
}

test "text that's allowed and fits is unchanged, even if a substitution is free" {
  pager = device([("a", "", 0), ("€", "E", 0)], wide: "€")
  expect pager.fit("a€", each(3, 4, Int.max_value())) == fitted("a€", 3, 0)
}

test "a wide character takes two units, and may be replaced to save one" {
  pager = device([("€", "E", 3)], wide: "€")
  expect pager.fit("5€", 2) == fitted("5E", 2, 3)
  expect pager.fit("5€", 1) fails :too_long(2)
}

test "the choice is made across the whole text, where the best saving per unit would lose" {
  printer = device([("abcd", "a", 6), ("xyz", "x", 5), ("uvw", "u", 5), ("q", "", 9)])
  expect printer.fit("abcdxyzuvwq", 7) == fitted("abcdxuq", 7, 10)
}

test "a free substitution that saves space is used whenever the text has to change" {
  printer = device([("é", "e", 1), ("and", "n", 0)])
  expect printer.fit("sandy cafe", 99) == fitted("sandy cafe", 10, 0)
  expect printer.fit("sandy café", 99) == fitted("sny cafe", 8, 1)
}

test "empty text fits in no space, and nothing fits in less" {
  printer = device([("é", "", 1)])
  expect printer.fit("", 0) == fitted("", 0, 0)
  expect printer.fit("é", 0) == fitted("", 0, 1)
  expect printer.fit(each("", "é"), each(-1, Int.min_value())) fails :too_long(0)
}

// Chains and matches

test "a chain adds up its penalties, and can beat a direct substitution" {
  printer = device([("ǽ", "ae", 9), ("ǽ", "æ", 1), ("æ", "aé", 2), ("é", "e", 4)])
  expect printer.fit("ǽ", 2) == fitted("ae", 2, 7)
}

test "several characters can be replaced at once, but not across the edge of a replacement" {
  printer = device([("e\u{301}", "e", 1), ("…", "...", 0), ("..", ".", 1)])
  expect printer.fit("cafe\u{301}", 4) == fitted("cafe", 4, 1)
  expect printer.fit("…", 2) == fitted("..", 2, 1)
  expect printer.fit("….", 2) fails :too_long(3)
}

test "a word has to be listed as it's spelled in the text, and matches can't share a space" {
  rows = [("ß", "ss", 1), ("Strasse", "Str.", 1)]
  expect device(rows).fit("Straße", 4) fails :too_long(7)
  expect device(rows + [("Straße", "Str.", 2)]).fit("Straße", 4) == fitted("Str.", 4, 2)
  expect device([(" and ", " n ", 1), (" the ", " ", 1)]).fit("cat and the dog", 9) fails :too_long(
    11
  )
}

// Ties

test "a tie goes to the narrower version, then keeps the earlier text, then follows the list" {
  expect device([("é", "ee", 1), ("é", "e", 1)]).fit("é", 9) == fitted("e", 1, 1)
  expect device([(" ", "", 1)]).fit("a b c d", 6) == fitted("a b cd", 6, 1)
  expect device([("é", "E", 1), ("é", "e", 1)]).fit("é", 9) == fitted("E", 1, 1)
}

test "where the same substitution is used, a tie goes to the narrower replacement" {
  printer = device([("€", "EUR", 1), ("EUR", "E", 3)])
  expect printer.fit("5€ or 6€", 10) == fitted("5E or 6EUR", 10, 5)
}

test "a tie inside a replacement goes to the shorter chain, whatever else is in the text" {
  printer = device([("①", "②", 1), ("②", "③", 1), ("②", "a", 2), ("③", "b", 1)])
  expect printer.fit("①", 9) == fitted("a", 1, 3)
  expect printer.fit("①③", 9) == fitted("ab", 2, 4)
  expect printer.fit("③①", 9) == fitted("ba", 2, 4)

  // Outside a replacement, the list decides.
  expect printer.fit("②", 9) == fitted("b", 1, 2)
}

test "a tie between chains of one length keeps the earlier text, then follows the list" {
  expect device([("…", "a b c", 1), (" ", "", 1)]).fit("…", 4) == fitted("a bc", 4, 2)
  expect device([("ǽ", "é", 1), ("é", "E", 1), ("é", "e", 1)]).fit("ǽ", 9) == fitted("E", 1, 2)
}

test "a tie has a winner even if the substitutions that are listed first form a free cycle" {
  printer = device([("①", "②", 0), ("②", "①", 0), ("①", "a", 1), ("②", "b", 1)])
  expect printer.fit("①②", 9) == fitted("ba", 2, 2)
}

test "a tie between a whole-word substitution and an ordinary one follows the list" {
  whole = word("&", "+", 1)
  ordinary = anywhere("&", "n", 1)
  expect scoped([whole, ordinary]).fit("A & B&C", 140) == fitted("A + BnC", 7, 2)
  expect scoped([ordinary, whole]).fit("A & B&C", 140) == fitted("A n BnC", 7, 2)
}

// Failures

test "text that can't be written names the first character in the way" {
  printer = device([("é", "e", 1), ("☃", "❄", 1), ("\r\n", " ", 0)])
  expect printer.fit("é☃ß", each(0, 99)) fails :unwritable(Obstacle { char: '☃', position: 1 })
  expect printer.fit("\r\n\n", 99) fails :unwritable(Obstacle { char: '\n', position: 2 })
}

test "the largest Int as a penalty is too large to count, even at the smallest budget" {
  printer = device([("☃", "x", Int.max_value())])
  expect printer.fit("☃", 0) fails :too_long(1)
  expect printer.fit("☃", 1) fails :overflow
}

test "a failure says what to do about it" {
  expect "{FitError.too_long(6)}" == "the text needs a budget of at least 6"
  expect "{FitError.unwritable(Obstacle { char: 'ß', position: 2 })}"
    == "U+00DF at position 2 can't be written in the alphabet"
  expect "{FitError.overflow}" == "the text's penalty or width is too large to count"
}

test "a substitution has to replace something" {
  expect device([("a", "", 1), ("", "", 1)]) fails :empty_from(1)
  expect "{InvalidSubstitution.empty_from(1)}" == "substitution 1 has nothing to replace"
}

test "a penalty can be zero, but not negative" {
  expect device([("a", "", 0), ("b", "", -1)]) fails :negative_penalty(1)
  expect "{InvalidSubstitution.negative_penalty(1)}" == "substitution 1 has a negative penalty"
}

test "the first bad substitution is the one that's reported" {
  expect device([("a", "", -1), ("", "", 1)]) fails :negative_penalty(0)
  expect device([("", "", -1), ("", "", 1)]) fails :empty_from(0)
}

test "a bad substitution is named by its place in the list, whatever its scope" {
  expect scoped([anywhere("a", "", 1), word("", "a", 1)]) fails :empty_from(1)
  expect scoped([word("a", "", 1), anywhere("a", "", -1)]) fails :negative_penalty(1)
}

// Pieces

test "a protected piece comes out as it went in, and counts toward the budget" {
  bank = device([("Rechnung", "Rg.", 3), (" ", "", 5), ("ü", "ue", 1), ("ü", "u", 2)])
  pieces: List<Piece> = [:free("Rechnung "), :protected("2027 114"), :free(" Müller")]
  expect bank.fit_pieces(pieces, 25) == fitted("Rechnung 2027 114 Mueller", 25, 1)
  expect bank.fit_pieces(pieces, 19) == fitted("Rg. 2027 114 Muller", 19, 5)
  expect bank.fit_pieces(pieces, 17) == fitted("Rg.2027 114Muller", 17, 15)
  expect bank.fit_pieces(pieces, 16) fails :too_long(17)
}

test "a wide character is dropped from a free piece, and kept in a protected one" {
  printer = device([("[", "", 1), ("]", "", 1)])
  pieces: List<Piece> = [:free("[a] "), :protected("[7]")]
  expect printer.fit_pieces(pieces, 11) == fitted("[a] [7]", 11, 0)
  expect printer.fit_pieces(pieces, 10) == fitted("[a [7]", 9, 1)
  expect printer.fit_pieces(pieces, 7) == fitted("a [7]", 7, 2)
  expect printer.fit_pieces(pieces, 6) fails :too_long(7)
}

test "a match runs across free and empty pieces, but includes no protected character" {
  printer = device([("and", "+", 2)])
  expect printer.fit_pieces([:free("a"), :protected(""), :free(""), :free("nd")], 2)
    == fitted("+", 1, 2)
  expect printer.fit_pieces([:protected("a"), :free("nd")], 2) fails :too_long(3)
  expect printer.fit_pieces([:free("a"), :protected("n"), :free("d")], 2) fails :too_long(3)
  expect printer.fit_pieces([:free("an"), :protected("d")], 2) fails :too_long(3)
}

test "an empty list of pieces is the empty text" {
  expect device([]).fit_pieces([], 0) == fitted("", 0, 0)
  expect device([]).fit_pieces([], -1) fails :too_long(0)
}

test "a protected character that isn't allowed can't be written, though it has a substitution" {
  expect device([("é", "e", 1)])
    .fit_pieces([:free("café "), :protected("René")], each(0, 9, 99)) fails :unwritable(Obstacle {
      char: 'é',
      position: 8,
    })
}

// Whole words

test "a whole-word substitution leaves names alone" {
  printer = scoped([word("and", "+", 2)])
  expect printer.fit("Sandra and Roland", 17) == fitted("Sandra and Roland", 17, 0)
  expect printer.fit("Sandra and Roland", 15) == fitted("Sandra + Roland", 15, 2)
  expect printer.fit("Sandra and Roland", 14) fails :too_long(15)

  ordinary = each(device([("and", "+", 2)]), scoped([anywhere("and", "+", 2)]))
  expect ordinary.fit("Sandra and Roland", 15) == fitted("Sandra and Rol+", 15, 2)
}

test "the test for a whole word is the same whatever the match holds" {
  printer = scoped([word("&", "+", 1)])
  expect printer.fit("A & B", 9) == fitted("A + B", 5, 1)
  expect printer.fit("AT&T", 9) fails :unwritable(Obstacle { char: '&', position: 2 })
}

test "dropping a space neither makes nor spoils a whole word" {
  printer = scoped([word("and", "+", 2), anywhere(" ", "", 5)])
  expect printer.fit("up and go", 6) == fitted("up +go", 6, 7)
  expect printer.fit("up and go", 5) == fitted("up+go", 5, 12)
  expect printer.fit("a nd", 2) fails :too_long(3)
}

test "a replacement has the neighbours of the text that it replaced" {
  printer = scoped([anywhere("€", "EUR", 1), word("EUR", "E", 3)])
  expect printer.fit("5€ or 6 €", 13) == fitted("5EUR or 6 EUR", 13, 2)
  expect printer.fit("5€ or 6 €", 11) == fitted("5EUR or 6 E", 11, 5)
  expect printer.fit("5€ or 6 €", 10) fails :too_long(11)
}

test "neighbours pass down a chain, but only at the ends of each replacement" {
  printer = scoped([anywhere("①", "②", 0), anywhere("②", "ab ab ab", 0), word("ab", "+", 0)])
  expect printer.fit("①", 99) == fitted("+ + +", 5, 0)
  expect printer.fit("x①", 99) == fitted("xab + +", 7, 0)
  expect printer.fit("①x", 99) == fitted("+ + abx", 7, 0)
}

test "a replacement can make a whole word of the character that it replaced" {
  printer = scoped([anywhere("é", " é ", 1), word("é", "e", 1)])
  expect printer.fit("cafés", each(7, 8, Int.max_value())) == fitted("caf e s", 7, 2)
  expect printer.fit("cafés", 6) fails :too_long(7)
}

test "a protected character is a neighbour like any other" {
  printer = scoped([word("and", "+", 2)])
  pieces: List<Piece> = [
    :free("a"),
    :protected(""),
    :free("nd "),
    :protected("and"),
    :free(" and"),
    :protected("7"),
  ]
  expect printer.fit_pieces(pieces, 12) == fitted("and and and7", 12, 0)
  expect printer.fit_pieces(pieces, 10) == fitted("+ and and7", 10, 2)
  expect printer.fit_pieces(pieces, 9) fails :too_long(10)
}

test "each start of unwritable text is judged with its neighbours in the whole text" {
  expect scoped([word("é", "e", 1)]).fit("é éa", each(0, 99)) fails :unwritable(Obstacle {
    char: 'é',
    position: 2,
  })
}

test "a start of unwritable text that ends in an apostrophe is judged by what follows it" {
  bank = scoped([word("é", "e", 1)])
  expect bank.fit("é'ß", 99) fails :unwritable(Obstacle { char: 'é', position: 0 })
  expect bank.fit("é'#", 99) fails :unwritable(Obstacle { char: '#', position: 2 })
}

// Which characters are part of a word

test "letters, marks and digits are word characters, whether or not the device allows them" {
  printer = scoped([
    word("and", "+", 2),
    anywhere("é", "e", 1),
    anywhere("\u{301}", "", 1),
    anywhere("_", " ", 1),
  ])
  text = "andé and\u{301} and2 and_and"
  expect printer.fit(text, 17) == fitted("ande and and2 + +", 17, 7)
  expect printer.fit(text, 16) fails :too_long(17)
}

test "a soft hyphen or a joiner doesn't end a word, though a hyphen does" {
  hidden = each("\u{ad}", "\u{200c}", "\u{200d}", "\u{2060}")
  bank = scoped([word("and", "+", 2), anywhere(hidden, "", 0)])
  expect bank.fit("Rol{hidden}and", 6) == fitted("Roland", 6, 0)
  expect bank.fit("Rol{hidden}and", 5) fails :too_long(6)
  expect bank.fit(each("and{hidden}", "{hidden}and"), 2) fails :too_long(3)
  expect bank.fit("a-and-b", 5) == fitted("a-+-b", 5, 2)
}

test "an apostrophe inside a name doesn't end a word, though a quotation mark does" {
  bank = scoped([word("or", "/", 2), anywhere("’", "'", 0)])
  mark = each("'", "’")
  expect bank.fit("Cote d{mark}or or Lyon", 16) == fitted("Cote d'or / Lyon", 16, 2)
  expect bank.fit("Cote d{mark}or or Lyon", 15) fails :too_long(16)
  expect bank.fit("say {mark}or{mark}", 7) == fitted("say '/'", 7, 2)
}

test "an apostrophe joins letters, marks and digits, even protected ones, and nothing else" {
  bank = scoped([word("or", "/", 2), anywhere("\u{301}", "", 0), anywhere("\u{ad}", "", 0)])
  expect bank.fit(each("or's", "e\u{301}'or", "5'or"), 3) fails :too_long(4)
  expect bank.fit_pieces([:protected("d"), :free("'"), :free("or")], 3) fails :too_long(4)
  expect bank.fit("d\u{ad}'or", 3) == fitted("d'/", 3, 2)
  expect bank.fit("d''or", 4) == fitted("d''/", 4, 2)
}

test "both sides of an apostrophe have to be in the text, or both in one replacement" {
  bank = scoped([
    word("or", "/", 2),
    anywhere("①", "d'or", 0),
    anywhere("②", "'or", 0),
    anywhere("③", "or", 0),
    anywhere("é", "or", 0),
  ])
  expect bank.fit("①", 3) fails :too_long(4)
  expect bank.fit("d'é", 3) fails :too_long(4)
  expect bank.fit(each("d②", "d'③"), 3) == fitted("d'/", 3, 2)
}

test "a full stop or a comma inside a number doesn't end a word, though one after it does" {
  bank = scoped([word("000", "k", 1)])
  expect bank.fit("0.000 or 5,000.50", 13) fails :too_long(17)
  expect bank.fit("5 000.", 4) == fitted("5 k.", 4, 1)
  expect bank.fit(each("5,000", "000.5"), 4) fails :too_long(5)
  expect bank.fit("a.000,b", 5) == fitted("a.k,b", 5, 1)
}

test "a separator joins digits of any script, in the text or in one replacement" {
  bank = scoped([
    word("000", "k", 1),
    anywhere("٣", "3", 0),
    anywhere("①", "1,000", 0),
    anywhere("②", ",000", 0),
    anywhere("③", "000", 0),
  ])
  expect bank.fit(each("٣,000", "①"), 4) fails :too_long(5)
  expect bank.fit_pieces([:protected("5"), :free(","), :free("000")], 4) fails :too_long(5)
  expect bank.fit(each("5②", "5,③"), 3) == fitted("5,k", 3, 1)
}

// The catch-all

test "a catch-all replaces a character that would have stopped the text" {
  strict = device([("ü", "ue", 1)])
  text = "Danke 🙏 für alles"
  expect strict.with_catch_all("?", 100).fit(text, 140) == fitted("Danke ? fuer alles", 18, 101)
  expect strict.fit(text, 140) fails :unwritable(Obstacle { char: '🙏', position: 6 })
}

test "a catch-all is one more choice for a character that has a substitution" {
  bank = scoped([anywhere("ü", "ue", 1)]).with_catch_all("?", 100)
  expect bank.fit("Müller", 7) == fitted("Mueller", 7, 1)
  expect bank.fit("Müller", 6) == fitted("M?ller", 6, 100)
  expect bank.fit("Müller", 5) fails :too_long(6)
}

test "an empty catch-all deletes stray characters, and no others" {
  bank = scoped([]).with_catch_all("", 10)
  expect bank.fit("a#b;c", 3) == fitted("abc", 3, 20)
  expect bank.fit(each("a#b;c", "abc"), 2) fails :too_long(3)
}

test "a catch-all leaves a wide character alone, even in a replacement" {
  bank = scoped([anywhere("(", "[", 0)]).with_catch_all("?", 0)
  expect bank.fit("[", 1) fails :too_long(2)
  expect scoped([anywhere("abc", "[", 1)]).with_catch_all("?", 5).fit("abc", 1) fails :too_long(2)
  expect bank.fit("[(", 3) == fitted("[?", 3, 0)
}

test "a catch-all's replacement can be rewritten" {
  bank = scoped([anywhere("[?]", "?", 3)]).with_catch_all("[?]", 10)
  expect bank.fit("a#", 6) == fitted("a[?]", 6, 10)
  expect bank.fit("a#", 5) == fitted("a?", 2, 13)
  expect bank.fit("a#", 1) fails :too_long(2)
}

test "a catch-all loses a tie, and replaces one code point at a time" {
  bank = scoped([anywhere("#", "+", 5), anywhere(";", ".", 6)]).with_catch_all("?", 5)
  expect bank.fit("#;", 2) == fitted("+?", 2, 10)
  expect bank.fit("\u{1F44D}\u{1F3FD}", 2) == fitted("??", 2, 10)
}

test "a catch-all replaces a character that a replacement brings in" {
  bank = scoped([anywhere("Nummer", "№", 1)]).with_catch_all("?", 100)
  expect bank.fit("Nummer 5", 8) == fitted("Nummer 5", 8, 0)
  expect bank.fit("Nummer 5", 7) == fitted("? 5", 3, 101)
  expect bank.fit("Nummer 5", 2) fails :too_long(3)
}

test "a catch-all works with pieces, and makes no whole word" {
  bank = scoped([word("and", "+", 2)]).with_catch_all("?", 100)
  pieces: List<Piece> = [:free("Łand and "), :protected("2027 114"), :free(" #")]
  expect bank.fit_pieces(pieces, 19) == fitted("?and and 2027 114 ?", 19, 200)
  expect bank.fit_pieces(pieces, 17) == fitted("?and + 2027 114 ?", 17, 202)
  expect bank.fit_pieces(pieces, 16) fails :too_long(17)
}

test "with a free catch-all and a free whole word, only text that has to change does" {
  bank = scoped([word("and", "+", 0)]).with_catch_all("?", 0)
  pieces: List<Piece> = [:free("up and "), :protected("go")]
  expect bank.fit_pieces(pieces, 9) == fitted("up and go", 9, 0)
  expect bank.fit_pieces(pieces, 8) == fitted("up + go", 7, 0)
  expect bank.fit("up and go #", 140) == fitted("up + go ?", 9, 0)
}

test "a catch-all's replacement has the neighbours of the character that it replaced" {
  bank = scoped([word("[?]", "?", 0)]).with_catch_all("[?]", 1)
  expect bank.fit("# a# #a", 99) == fitted("? a[?] [?]a", 15, 3)
}

test "a catch-all doesn't touch a protected piece" {
  bank = scoped([]).with_catch_all(each("?", ""), 1)
  pieces: List<Piece> = [:free("# "), :protected("20#7")]
  expect bank.fit_pieces(pieces, each(0, 99)) fails :unwritable(Obstacle { char: '#', position: 4 })
}

test "a catch-all's penalties overflow across pieces, unless the text is too long anyway" {
  bank = scoped([]).with_catch_all("?", 1 << 62)
  expect bank.fit_pieces([:free("#"), :protected("7")], 2) == fitted("?7", 2, 1 << 62)

  pieces: List<Piece> = [:free("#"), :protected("7"), :free("#")]
  expect bank.fit_pieces(pieces, 3) fails :overflow
  expect bank.fit_pieces(pieces, 2) fails :too_long(3)
}

test "a second catch-all takes the place of the first" {
  bank = scoped([anywhere("ü", "ue", 1)]).with_catch_all("?", 1).with_catch_all("..", 7)
  expect bank.fit("ü#", 9) == fitted("ue..", 4, 8)
  expect bank.fit("ü#", 3) fails :too_long(4)
}

test "a bad catch-all is refused, with the reason" {
  expect scoped([]).with_catch_all("*", 1) fails :not_allowed('*')
  expect scoped([anywhere("*", "+", 1)]).with_catch_all("?*#", 1) fails :not_allowed('*')
  expect scoped([]).with_catch_all(each("?", "*"), -1) fails InvalidCatchAll.negative_penalty
  expect "{InvalidCatchAll.negative_penalty}" == "the catch-all has a negative penalty"
  expect "{InvalidCatchAll.not_allowed('*')}"
    == "the catch-all has U+002A, which isn't in the alphabet"
}

// The catch-all next to digits

test "an empty catch-all doesn't join a reference to the amount after it" {
  pieces: List<Piece> = [:free("Invoice "), :protected("2027114"), :free("\n50 EUR")]
  bank = scoped([]).with_catch_all("", 10)
  expect bank.fit_pieces(pieces, 140) fails :unwritable(Obstacle { char: '\n', position: 15 })

  spaced = scoped([anywhere("\n", " ", 1)]).with_catch_all("", 10)
  expect spaced.fit_pieces(pieces, 22) == fitted("Invoice 2027114 50 EUR", 22, 1)
  expect spaced.fit_pieces(pieces, 21) fails :too_long(22)
  expect scoped([]).with_catch_all("?", 100).fit_pieces(pieces, 140)
    == fitted("Invoice 2027114?50 EUR", 22, 100)
}

test "an empty catch-all deletes nothing next to a digit, though a listed substitution may" {
  bank = scoped([]).with_catch_all("", 10)
  expect bank.fit("Refund −50", 140) fails :unwritable(Obstacle { char: '−', position: 7 })
  expect bank.fit("3×4", 140) fails :unwritable(Obstacle { char: '×', position: 1 })
  expect bank.fit("1½ h", 140) fails :unwritable(Obstacle { char: '½', position: 1 })
  expect bank.fit("a#b 5 🙏", 140) == fitted("ab 5 ", 5, 20)

  listing = scoped([anywhere("#", "", 20)]).with_catch_all("", 10)
  expect listing.fit("No #12", 140) == fitted("No 12", 5, 20)
}

test "an empty catch-all saves no space next to a digit" {
  bank = scoped([anywhere("€", "EUR", 1)]).with_catch_all("", 10)
  expect bank.fit("50€", 5) == fitted("50EUR", 5, 1)
  expect bank.fit("50€", 4) fails :too_long(5)
  expect bank.fit("50 €", 4) == fitted("50 ", 3, 10)
}

test "a digit stops an empty catch-all further down a chain, and from inside a replacement" {
  bank = scoped([anywhere("No", "№", 1)]).with_catch_all("", 10)
  expect bank.fit("No5", 2) fails :too_long(3)
  expect bank.fit("No 5", 2) == fitted(" 5", 2, 11)

  fraction = scoped([anywhere("half", "1\u{2044}2", 1)]).with_catch_all("", 10)
  expect fraction.fit("half", 3) fails :too_long(4)
}

test "a digit of any script stops an empty catch-all, whatever becomes of that digit" {
  bank = scoped([anywhere("٣", each("3", ""), 1)]).with_catch_all("", 10)
  expect bank.fit("٣#", 140) fails :unwritable(Obstacle { char: '#', position: 1 })
  expect bank.fit("#٣", 140) fails :unwritable(Obstacle { char: '#', position: 0 })
}

test "an empty catch-all deletes a lone digit that the device lacks, but not one of a pair" {
  bank = scoped([]).with_catch_all("", 10)
  expect bank.fit("a ٣ b", 140) == fitted("a  b", 4, 10)
  expect bank.fit("a ٣٣ b", 140) fails :unwritable(Obstacle { char: '٣', position: 2 })
}

test "on a device that allows nothing, an empty catch-all deletes all but a digit's neighbours" {
  mute = Fitter.new(Alphabet.new(""), []).with_catch_all("", 10)
  expect mute.fit("abc", 0) == fitted("", 0, 30)
  expect mute.fit("ab1", 0) fails :unwritable(Obstacle { char: 'b', position: 1 })
}

test "a separator inside a number isn't a digit, so it doesn't stop an empty catch-all" {
  bank = scoped([anywhere("5", "#", 1), word("5", "", 0)]).with_catch_all("", 10)
  expect bank.fit("1.5", 2) == fitted("1.", 2, 11)
}

test "a catch-all that isn't empty is used next to a digit, even if it's then deleted" {
  bank = scoped([anywhere("?", "", 1)]).with_catch_all("", 10).with_catch_all("?", 100)
  expect bank.fit("3×4", 3) == fitted("3?4", 3, 100)
  expect bank.fit("3×4", 2) == fitted("34", 2, 101)
  expect bank.with_catch_all("", 10).fit("3×4", 3) fails :unwritable(Obstacle {
    char: '×',
    position: 1,
  })
}

test "only the latest catch-all decides whether digits matter, and whole words stay as they were" {
  strict = scoped([word("and", "+", 2)])
  marking = strict.with_catch_all("", 10).with_catch_all("?", 1)
  expect marking.fit("and #and 5#", 7) == fitted("+ ?+ 5?", 7, 6)
  expect marking.fit("and #and 5#", 6) fails :too_long(7)

  deleting = strict.with_catch_all("?", 1).with_catch_all("", 10)
  expect deleting.fit("and #and 5#", 140) fails :unwritable(Obstacle { char: '#', position: 10 })
}

// What can still change a meaning

test "a replacement can run into a number, as it was listed" {
  expect scoped([anywhere("½", "1/2", 1)]).fit("1½ kg", 140) == fitted("11/2 kg", 7, 1)
}

test "a space keeps a fraction apart from its number, until a tight budget drops it" {
  halves = [word("½", "1/2", 1), anywhere("½", " 1/2", 2)]
  expect scoped(halves).fit("1½ kg or ½ kg", 140) == fitted("1 1/2 kg or 1/2 kg", 18, 3)
  expect scoped(halves).fit("1½ kg", 6) fails :too_long(8)
  expect scoped(halves + [anywhere(" ", "", 5)]).fit("1½ kg", 6) == fitted("11/2kg", 6, 12)
}

test "that space doesn't keep a fraction apart from a number after it" {
  printer = scoped([word("½", "1/2", 1), anywhere("½", " 1/2", 2)])
  expect printer.fit("½5", 140) == fitted(" 1/25", 5, 2)
  expect printer.fit("½5", 4) fails :too_long(5)
}

test "the rules don't guess what a sign, a mark, a name or a web address means" {
  deleting = scoped([]).with_catch_all("", 10)
  expect deleting.fit("− 50 €", 140) == fitted(" 50 ", 4, 20)
  expect deleting.fit("u\u{308}", 140) == fitted("u", 1, 10)
  expect scoped([]).with_catch_all("?", 10).fit("u\u{308}", 140) == fitted("u?", 2, 10)
  expect deleting.fit("Иван", 140) == fitted("", 0, 40)

  bank = scoped([word("and", "+", 2)])
  expect bank.fit("smith-and-sons.com", 16) == fitted("smith-+-sons.com", 16, 2)
  expect bank.fit_pieces([:protected("smith-and-sons.com")], 16) fails :too_long(18)
}
