// The characters that a device accepts, and the space that each one takes.

type Width = Int where 1 <= it <= 2

pub type Alphabet { widths: Map<Char, Width> }

// Each character of `narrow` takes one unit, and each of `wide` takes two. One that's in both takes
// two, so `narrow` can be the device's whole character set.
pub fn Alphabet.new(narrow: Str, wide: Str = "") -> Alphabet {
  var widths = Map<Char, Width>()
  for char in narrow.char_list() { widths[char] = 1 }
  for char in wide.char_list() { widths[char] = 2 }
  Alphabet { widths }
}

// Returns the units that a character takes, or none if it isn't allowed.
pub fn Alphabet.width_of(self, char: Char) -> Width? { @widths.get(char) }

// Returns the units that a text takes as it is, or none if any of its characters isn't allowed.
pub fn Alphabet.measure(self, text: Str) -> Int? {
  var total = 0
  for char in text.char_list() { total += try @width_of(char) }
  total
}
