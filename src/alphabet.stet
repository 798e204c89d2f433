// The characters that a device accepts, and the space that each one takes.

type Width = Int where 1 <= it <= 2

pub type Alphabet { widths: Map<Char, Width> }

// Each character of `narrow` takes one unit, and each of `wide` takes two. One that's in both takes
// two, so `narrow` can be the device's whole character set.
pub fn Alphabet.new(narrow: Str, wide: Str = "") -> Alphabet {
  claim every char: Char {
    if wide.char_list().has(char) {
      result.width_of(char) == 2
    } else if narrow.char_list().has(char) {
      result.width_of(char) == 1
    } else {
      result.width_of(char) is none
    }
  }

  claim never panics
  claim terminates

  var widths = Map<Char, Width>()
  for char in narrow.char_list() { widths[char] = 1 }
  for char in wide.char_list() { widths[char] = 2 }
  Alphabet { widths }
}

// Returns the units that a character takes, or none if it isn't allowed.
pub fn Alphabet.width_of(self, char: Char) -> Width? { @widths.get(char) }

// Returns the units that a text takes as it is, or none if any of its characters isn't allowed.
pub fn Alphabet.measure(self, text: Str) -> Int? {
  claim (result is not none) == @allows(text.char_list())
  claim if result is some(units) { units == @width(text.char_list()) }
  claim never panics
  claim terminates

  var total = 0
  for char in text.char_list() { total += try @width_of(char) }
  total
}

pub spec fn Alphabet.allows(self, text: [Char]) -> Bool {
  every char in text { @width_of(char) is not none }
}

// The units that a text takes, if it's allowed.
pub spec fn Alphabet.width(self, text: [Char]) -> Int {
  claim result >= 0
  claim if @allows(text) { result >= text.size }

  text.sum(char => @width_of(char) else 0)
}
