import ./plans
import ./substitutions { Substitution }

// Returns each version in the frontier, with its width and its penalty.
fn versions(goal: Goal, text: Str, rows: [(Str, Str, Int)]) -> List<(Text, Int, Int)> {
  alphabet = Alphabet.new("abEUR", wide: "€")
  listed = rows.map(((from, to, penalty)) => Substitution { from, to, penalty })
  book = Rulebook.new(List.filled_by(listed.size, index => Rule.new(index, listed[index])))
  chars = text.char_list()
  search(alphabet, book, goal, Passage { chars }).map(found => {
    written = Text.from_chars(plans.apply(book.rules, chars, found.plan))
    (written, Int(found.cost.width), Int(found.cost.penalty))
  })
}

test "each goal gets its own part of the frontier" {
  rows = [("₠", "€", 3), ("₠", "EUR", 1), ("€", "E", 4)]
  expect versions(:cheapest, "₠", rows) == [("EUR", 3, 1)]
  expect versions(:narrowest, "₠", rows) == [("E", 1, 7)]
  expect versions(:within(3), "₠", rows) == [("E", 1, 7), ("€", 2, 3), ("EUR", 3, 1)]
  expect versions(:within(2), "₠", rows) == [("E", 1, 7), ("€", 2, 3)]
}

test "a chain is followed against the order in which its rules were found" {
  rows = [("x", "a", 1), ("y", "x", 1), ("z", "y", 1), ("z", "b", 4)]
  expect versions(:cheapest, "xyz", rows) == [("aaa", 3, 6)]
}

test "cycles end, even those that are free or that grow" {
  rows = [("x", "y", 0), ("y", "x", 0), ("y", "xx", 0), ("a", "a", 0)]
  goal = each(Goal.cheapest, Goal.narrowest, Goal.within(9))
  expect versions(goal, "x", rows) == []
  expect versions(goal, "x", rows + [("y", "a", 2)]) == [("a", 1, 2)]
}

test "matches that overlap are both considered" {
  rows = [("xy", "a", 1), ("yz", "b", 1), ("x", "", 1), ("z", "", 5)]
  expect versions(:cheapest, "xyz", rows) == [("b", 1, 2)]
}
