test "a character takes one unit or two, however many bytes it has" {
  alphabet = Alphabet.new("aé😀", wide: "€[")
  expect alphabet.measure("") == 0
  expect alphabet.measure("aé😀") == 3
  expect alphabet.measure("[€a") == 5
}

test "text with a character that isn't allowed has no width" {
  expect Alphabet.new("ab").measure("abc") is none
  expect Alphabet.new("").width_of('a') is none
}

test "a character that's listed as narrow and as wide is wide" {
  expect Alphabet.new("a€", wide: "€").width_of('€') == 2
}
