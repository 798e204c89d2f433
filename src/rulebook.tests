import ./helpers { rule }

const device = Alphabet.new("ab1 ")

test "every rule that matches is found, in the order of the list" {
  book = Rulebook.new(["éa", "a", "é", "éab", "é"].map(from => rule(from)))
  chars = "éaxé".char_list()
  text = Passage { chars }
  expect book.matches_at(device, text, 0) == [0, 2, 4]
  expect book.matches_at(device, text, 1) == [1]
  expect book.matches_at(device, text, 2) == []
  expect book.matches_at(device, text, 3) == [2, 4]
}
