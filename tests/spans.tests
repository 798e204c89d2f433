// Where a substitution may apply, as README.md words it. Both models use this.

import fitter { Piece, Substitution }

// What a character counts as. The start and the end of the whole text are neither.
pub data Role { is_word: Bool = false, is_digit: Bool = false }

// Some text, its neighbours, each character's role, and which characters are protected.
pub data Span {
  before: Role = Role {},
  text: Text,
  after: Role = Role {},
  roles: List<Role>,
  protected: List<Bool> = [],
}

// A substitution that a chain has used, and the neighbours that it had.
pub data Link { index: Int, before: Role, after: Role }

// A substitution, and the neighbours that rule it out.
pub data Entry {
  substitution: Substitution,
  avoids_words: Bool = false,
  avoids_digits: Bool = false,
}

// These are all the digits, letters and marks among the models' symbols.
fn is_digit(char: Char) -> Bool { char is '1' | '٣' }

fn is_letter_mark_or_digit(char: Char) -> Bool {
  char is 'a'..='z' | 'é' | '\u{301}' or is_digit(char)
}

// The roles in the whole text, or in one replacement as it's listed.
fn roles_in(text: Str) -> List<Role> {
  chars = text.char_list()
  var roles = chars.map(char => Role {
    is_word: is_letter_mark_or_digit(char) or char == '\u{ad}',
    is_digit: is_digit(char),
  })

  for at in 1..chars.size - 1 {
    sides = [chars[at - 1], chars[at + 1]]
    if chars[at] is '\'' | '’' and sides.all(is_letter_mark_or_digit) { roles[at].is_word = true }
    if chars[at] is '.' | ',' and sides.all(is_digit) { roles[at].is_word = true }
  }

  roles
}

fn Entry.avoids(self, neighbour: Role) -> Bool {
  (@avoids_words and neighbour.is_word) or (@avoids_digits and neighbour.is_digit)
}

pub fn Span.new(text: Str) -> Span { Span { text, roles: roles_in(text) } }

pub fn Span.of(pieces: [Piece]) -> Span {
  var joined = "", protected = List<Bool>()
  for piece in pieces {
    (text, is_protected) = match piece {
      :free(text) => (text, false)
      :protected(text) => (text, true)
    }

    joined.add(text)
    protected.grow_by(text.char_count(), is_protected)
  }

  Span { ..Span.new(joined), protected }
}

// The characters before this one, with the roles that they have in the whole span.
pub fn Span.up_to(self, position: Int) -> Span {
  Span {
    ..self,
    text: Text.from_chars(@text.char_list()[..position]),
    roles: @roles[..position],
    after: @roles[position],
  }
}

// What's left of the span, if it starts with this.
pub fn Span.without(self, start: Str) -> Span? {
  text = try @text.strip_prefix(start)
  size = start.char_count()
  protected = @protected[min(size, @protected.size)..]
  Span { before: @roles[size - 1], text, after: @after, roles: @roles[size..], protected }
}

// The replacement and what's left of the span, if the substitution may be used at its start.
pub fn Span.replaced(self, entry: Entry) -> (Span, Span)? {
  Substitution { from, to, penalty: _ } = entry.substitution
  rest = try @without(from)
  after = rest.roles.first() else @after
  if @protected.first_items(from.char_count()).has(true) { return none }
  if entry.avoids(@before) or entry.avoids(after) { return none }
  (Span { before: @before, text: to, after, roles: roles_in(to) }, rest)
}

// Whether the chain has used this substitution already, with neighbours that ruled out no more.
// All that this use can lead to was open to that one, so the cycle between them can be left out.
pub fn Link.repeats(self, chain: [Link], listed: [Entry]) -> Bool {
  chain.any(earlier => {
    earlier.index == @index and listed.all(entry => {
      (entry.avoids(@before) or not entry.avoids(earlier.before))
        and (entry.avoids(@after) or not entry.avoids(earlier.after))
    })
  })
}
