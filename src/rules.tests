fn deletion(from: Str, penalty: Int = 1) -> Substitution { Substitution { from, to: "", penalty } }

fn plain(rule: Int) -> Use { Use { rule, edges: Edges {} } }

test "every rule that matches is found, in the order of the list" {
  book = Rulebook.new(["éa", "a", "é", "éab", "é"].map(from => deletion(from)))
  chars = "éaxé".char_list()
  text = Passage { chars }
  expect book.matches_at(text, 0) == [0, 2, 4]
  expect book.matches_at(text, 1) == [1]
  expect book.matches_at(text, 2) == []
  expect book.matches_at(text, 3) == [2, 4]
}

test "a substitution has to replace something" {
  expect Rulebook.new([deletion("a"), deletion("")]) fails :empty_from(1)
  expect "{InvalidSubstitution.empty_from(1)}" == "substitution 1 has nothing to replace"
}

test "a penalty can be zero, but not negative" {
  expect Rulebook.new([deletion("a", 0), deletion("b", -1)]) fails :negative_penalty(1)
  expect "{InvalidSubstitution.negative_penalty(1)}" == "substitution 1 has a negative penalty"
}

test "the first bad substitution is the one that's reported" {
  expect Rulebook.new([deletion("a", -1), deletion("")]) fails :negative_penalty(0)
  expect Rulebook.new([deletion("", -1), deletion("")]) fails :empty_from(0)
}

test "the reachable rules are those on a chain from the text, even one that's a cycle" {
  pairs = [("c", "a"), ("x", "a"), ("b", "cc"), ("a", "b")]
  book = Rulebook.new(pairs.map(((from, to)) => Substitution { from, to, penalty: 0 }))
  expect book.reachable_from(Passage { chars: "-a-".char_list() }) == [3, 2, 0].map(plain)
  expect book.reachable_from(Passage { chars: "--".char_list() }) == []
}

test "a rule's users are those in whose replacement it matches" {
  pairs = [("a", "bc"), ("b", ""), ("bc", "b"), ("x", "b")]
  book = Rulebook.new(pairs.map(((from, to)) => Substitution { from, to, penalty: 0 }))
  users = book.users_among([0, 1, 2].map(plain))
  expect users.size == 2 and users[plain(1)] == [0, 2].map(plain) and users[plain(2)] == [plain(0)]
}

test "uses are told apart by their neighbours only where some rule minds the difference" {
  substitutions = [deletion("a"), deletion("x")]
  chars = "a ab ba a1".char_list()
  expect Rulebook.new(substitutions).reachable_from(Passage { chars }) == [plain(0)]
  expect Rulebook.new(substitutions, [false, true]).reachable_from(Passage { chars }) == [
    plain(0),
    Use { rule: 0, edges: Edges { after: :word } },
    Use { rule: 0, edges: Edges { before: :word } },
  ]

  var book = Rulebook.new(substitutions)
  book.set_catch_all(Alphabet.new("ab1 "), "", 1)
  expect book.reachable_from(Passage { chars })
    == [plain(0), Use { rule: 0, edges: Edges { after: :digit } }]
  book.set_catch_all(Alphabet.new("ab1 "), "b", 1)
  expect book.reachable_from(Passage { chars }) == [plain(0)]
}
