const device = Alphabet.new("ab1 ")

fn rule(from: Str, to: Str = "", is_whole_word: Bool = false) -> Rule {
  Rule { from: :exactly(from.char_list()), to: to.char_list(), penalty: 1, is_whole_word }
}

fn plain(rule: Int) -> Use { Use { rule, edges: Edges {} } }

test "every rule that matches is found, in the order of the list" {
  book = Rulebook.new(["éa", "a", "é", "éab", "é"].map(from => rule(from)))
  chars = "éaxé".char_list()
  text = Passage { chars }
  expect book.matches_at(device, text, 0) == [0, 2, 4]
  expect book.matches_at(device, text, 1) == [1]
  expect book.matches_at(device, text, 2) == []
  expect book.matches_at(device, text, 3) == [2, 4]
}

test "the reachable rules are those on a chain from the text, even one that's a cycle" {
  pairs = [("c", "a"), ("x", "a"), ("b", "cc"), ("a", "b")]
  book = Rulebook.new(pairs.map(((from, to)) => rule(from, to)))
  expect book.reachable_from(device, Passage { chars: "-a-".char_list() }) == [3, 2, 0].map(plain)
  expect book.reachable_from(device, Passage { chars: "--".char_list() }) == []
}

test "a rule's users are those in whose replacement it matches" {
  pairs = [("a", "bc"), ("b", ""), ("bc", "b"), ("x", "b")]
  book = Rulebook.new(pairs.map(((from, to)) => rule(from, to)))
  users = book.users_among(device, [0, 1, 2].map(plain))
  expect users.size == 2 and users[plain(1)] == [0, 2].map(plain) and users[plain(2)] == [plain(0)]
}

test "uses are told apart by their neighbours only where some rule minds the difference" {
  ordinary: List<Rule> = [rule("a"), rule("x")]
  with_a_word: List<Rule> = [rule("a"), rule("x", is_whole_word: true)]
  chars = "a ab ba a1".char_list()
  expect Rulebook.new(ordinary).reachable_from(device, Passage { chars }) == [plain(0)]
  expect Rulebook.new(with_a_word).reachable_from(device, Passage { chars }) == [
    plain(0),
    Use { rule: 0, edges: Edges { after: :word } },
    Use { rule: 0, edges: Edges { before: :word } },
  ]

  var book = Rulebook.new(ordinary)
  book.set_catch_all(Rule.catch_all(device, "", 1))
  expect book.reachable_from(device, Passage { chars })
    == [plain(0), Use { rule: 0, edges: Edges { after: :digit } }]
  book.set_catch_all(Rule.catch_all(device, "b", 1))
  expect book.reachable_from(device, Passage { chars }) == [plain(0)]
}
