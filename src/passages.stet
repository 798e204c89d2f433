// A text as the search sees it: its characters, and where substitutions may apply to them.

// Part of a text. No substitution touches a protected one.
pub type Piece = free(Text) | protected(Text)

pub fn Piece.text(self) -> Str {
  match self {
    :free(text) | :protected(text) => text
  }
}

// The user's text, or a rule's replacement.
pub data Passage {
  chars: [Char],

  // A flag for each character. Those past its end are free, so plain text needs none.
  protected: [Bool] = [],
}

// Whether none of the characters in this range is protected.
pub fn Passage.is_free(self, start: Size, end: Size) -> Bool {
  for at in start..min(end, @protected.size) {
    if @protected[at] { return false }
  }

  true
}

// The characters before `end`, as they stand in the whole passage.
pub spec fn Passage.up_to(self, end: Int) -> Passage {
  if not (0 <= end <= @chars.size) { return self }
  Passage { chars: @chars[..end], protected: @protected }
}

// Returns the characters of all the pieces, and whether each is protected.
pub fn join(pieces: [Piece]) -> (List<Char>, List<Bool>) {
  var chars = List<Char>(), protected = List<Bool>()
  for piece in pieces {
    added = piece.text().char_list()
    chars.extend(added)
    protected.grow_by(added.size, piece is :protected(_))
  }

  (chars, protected)
}
