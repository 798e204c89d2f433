import ./helpers { rule }
import ./passages { Edges }

const device = Alphabet.new("ab1 ")

fn plain(rule: Int) -> Use { Use { rule, edges: Edges {} } }

test "the reachable rules are those on a chain from the text, even one that's a cycle" {
  pairs = [("c", "a"), ("x", "a"), ("b", "cc"), ("a", "b")]
  book = Rulebook.new(pairs.map(((from, to)) => rule(from, to)))
  expect reachable_from(device, book, Passage { chars: "-a-".char_list() }) == [3, 2, 0].map(plain)
  expect reachable_from(device, book, Passage { chars: "--".char_list() }) == []
}

test "a rule's users are those in whose replacement it matches" {
  pairs = [("a", "bc"), ("b", ""), ("bc", "b"), ("x", "b")]
  book = Rulebook.new(pairs.map(((from, to)) => rule(from, to)))
  users = users_among(device, book, [0, 1, 2].map(plain))
  expect users.size == 2 and users[plain(1)] == [0, 2].map(plain) and users[plain(2)] == [plain(0)]
}

test "uses are told apart by their neighbours only where some rule minds the difference" {
  ordinary: List<Rule> = [rule("a"), rule("x")]
  with_a_word: List<Rule> = [rule("a"), rule("x", is_whole_word: true)]
  chars = "a ab ba a1".char_list()
  expect reachable_from(device, Rulebook.new(ordinary), Passage { chars }) == [plain(0)]
  expect reachable_from(device, Rulebook.new(with_a_word), Passage { chars }) == [
    plain(0),
    Use { rule: 0, edges: Edges { after: :word } },
    Use { rule: 0, edges: Edges { before: :word } },
  ]

  var book = Rulebook.new(ordinary)
  book.set_catch_all(Rule.catch_all(device, "", 1))
  expect reachable_from(device, book, Passage { chars })
    == [plain(0), Use { rule: 0, edges: Edges { after: :digit } }]
  book.set_catch_all(Rule.catch_all(device, "b", 1))
  expect reachable_from(device, book, Passage { chars }) == [plain(0)]
}
