// A text as the search sees it: its characters, and where substitutions may apply to them.

import unicode

// Part of a text. No substitution touches a protected one.
pub type Piece = free(Text) | protected(Text)

pub fn Piece.text(self) -> Str {
  match self {
    :free(text) | :protected(text) => text
  }
}

pub fn is_letter_mark_or_digit(char: Char) -> Bool {
  unicode.is_letter(char)
    or unicode.is_digit(char)
    or unicode.category(char) is :nonspacing_mark | :spacing_mark | :enclosing_mark
}

// What a character is to a match that's next to it. A digit is a word character too.
pub type Neighbour = other | word | digit

// The neighbours of some characters.
pub data Edges { before: Neighbour = :other, after: Neighbour = :other }

pub fn Edges.touch_a_word(self) -> Bool { @before != :other or @after != :other }
pub fn Edges.touch_a_digit(self) -> Bool { @before == :digit or @after == :digit }

// The user's text, or a rule's replacement.
pub data Passage {
  chars: [Char],

  // A flag for each character. Those past its end are free, so plain text needs none.
  protected: [Bool] = [],

  // A replacement has the neighbours of the text that it replaced.
  edges: Edges = Edges {},

  // If this is just the start of a text, the character that comes next. It decides whether the last
  // one is inside a word. A replacement has none, since nothing outside it counts for that.
  following: Char? = none,
}

// Returns the neighbours of the characters in this range.
pub fn Passage.edges_of(self, start: Size, end: Int) -> Edges {
  Edges {
    before: @neighbour_at(start - 1) else @edges.before,
    after: @neighbour_at(end) else @edges.after,
  }
}

// Returns what the character at this position counts as, or none if it's outside the passage.
fn Passage.neighbour_at(self, at: Int) -> Neighbour? {
  char = try @chars.get(at)
  if unicode.is_digit(char) { return :digit }
  is_word = match char {
    // A soft hyphen, and the joiners that have no width.
    '\u{ad}' | '\u{200c}' | '\u{200d}' | '\u{2060}' => true
    '\'' | '’' => @is_between(at, is_letter_mark_or_digit)
    '.' | ',' => @is_between(at, unicode.is_digit)
    else => is_letter_mark_or_digit(char)
  }

  if is_word { :word } else { :other }
}

// Whether the character at this position has one that passes the test directly on each side.
fn Passage.is_between(self, at: Size, passes: pure fn(Char) -> Bool) -> Bool {
  left = @chars.get(at - 1) else return false
  right = (@chars.get(at + 1) else @following) else return false
  passes(left) and passes(right)
}

// Whether none of the characters in this range is protected.
pub fn Passage.is_free(self, start: Size, end: Int) -> Bool {
  claim result == every at in start..end { @protected.get(at) != true }

  for at in start..min(end, @protected.size) {
    if @protected[at] { return false }
  }

  true
}

// The characters before `end`, as they stand in the whole passage.
pub spec fn Passage.up_to(self, end: Int) -> Passage {
  if not (0 <= end <= @chars.size) { return self }
  Passage {
    chars: @chars[..end],
    protected: @protected,
    edges: @edges_of(0, end),
    following: @chars.get(end) else @following,
  }
}

pub spec fn chars_of(pieces: [Piece]) -> [Char] {
  pieces.flat_map(piece => piece.text().char_list())
}

pub spec fn flags_of(pieces: [Piece]) -> [Bool] {
  pieces.flat_map(piece => piece.text().char_list().map(_ => piece is :protected(_)))
}

// Returns the text of all the pieces, and whether each of its characters is protected.
pub fn join(pieces: [Piece]) -> (Text, List<Bool>) {
  claim result.0.char_list() == chars_of(pieces) and result.1 == flags_of(pieces)
  claim never panics
  claim terminates

  var text = "", protected = List<Bool>()
  for piece in pieces {
    text.add(piece.text())
    protected.grow_by(piece.text().char_count(), piece is :protected(_))
  }

  (text, protected)
}
