// Proves that a valid and permitted plan keeps the promises. Nothing here has to be trusted.

part of fitter

// Whether the search sees a neighbour as the promises do, as far as any rule minds.
spec fn agree(minded: Minded, neighbour: Neighbour, side: Side) -> Bool {
  (not minded.words or (neighbour != :other) == side.is_word)
    and (not minded.digits or (neighbour == :digit) == side.is_digit)
}

// A plan is permitted exactly if it follows these four rules, so the search leaves out no other.
// `outer` is for the induction, and is `Sides {}` for the user's text.
proof fn permitted_exactly(
  alphabet: Alphabet,
  rules: [Rule],
  text: Passage,
  outer: Sides,
  plan: Plan,
) {
  require text.following is none
  require agree(minded_by(rules), text.edges.before, outer.before)
  require agree(minded_by(rules), text.edges.after, outer.after)
  claim plan.is_permitted(alphabet, rules, text)
    == (keeps_words_whole(rules, text.chars, outer, plan)
      and keeps_clear_of_digits(rules, text.chars, outer, plan)
      and catches_only_strays(alphabet, rules, text.chars, plan)
      and spares(rules, text.protected, plan))

  if plan is :changed(change) and matches(rules, change.rule, text.chars, change.at) {
    sides = sides_of(text.chars, outer, change.at, change.at + rules[change.rule].from.size())
    replacement = change.use_in(rules, text).replacement(rules)
    permitted_exactly(alphabet, rules, replacement, sides, change.inner)
    permitted_exactly(alphabet, rules, text, outer, change.rest)
    nothing_to_spare(rules, change.inner)
  }
}

// A replacement has no protected characters, so any plan spares them.
proof fn nothing_to_spare(rules: [Rule], plan: Plan) { claim spares(rules, [], plan) }

// No change overlaps a run of protected characters, so each is before it or after it. This is by
// induction on the plan.
proof fn splitting(
  rules: [Rule],
  text: [Char],
  protected: [Bool],
  start: Int,
  at: Int,
  end: Int,
  plan: Plan,
) {
  require 0 <= start <= at < end <= text.size
  require every i in at..end { protected.get(i) == true }
  require plan.is_valid(rules, text, start), spares(rules, protected, plan)
  claim keeps_at(rules, text, start, at, text[at..end], plan)

  if plan is :changed(change) and change.at < at {
    next = change.at + rules[change.rule].from.size()
    splitting(rules, text, protected, next, at, end, change.rest)
  }
}

proof fn keeping_a_piece(rules: [Rule], pieces: [Piece], index: Int, plan: Plan) {
  require 0 <= index < pieces.size
  require plan.is_valid(rules, chars_of(pieces), 0), spares(rules, flags_of(pieces), plan)
  claim keeps_piece(rules, pieces, index, plan)

  if pieces[index] is :protected(piece) and piece.char_list().size > 0 {
    at = chars_of(pieces[..index]).size
    end = at + piece.char_list().size
    prove pieces == pieces[..index] + [pieces[index]] + pieces[index + 1..]
    a_flag_each(pieces[..index])
    splitting(rules, chars_of(pieces), flags_of(pieces), 0, at, end, plan)
  }
}

proof fn a_flag_each(pieces: [Piece]) { claim flags_of(pieces).size == chars_of(pieces).size }

// A plan that's permitted for the joined pieces keeps the protected ones.
proof fn pieces_are_kept(
  alphabet: Alphabet,
  rules: [Rule],
  pieces: [Piece],
  text: Passage,
  plan: Plan,
) {
  require text.chars == chars_of(pieces), text.protected == flags_of(pieces), text.edges == Edges {}
  require text.following is none
  require plan.is_valid(rules, text.chars, 0), plan.is_permitted(alphabet, rules, text)
  claim keeps_pieces(rules, pieces, plan)

  permitted_exactly(alphabet, rules, text, Sides {}, plan)
  prove every index in 0..pieces.size { keeps_piece(rules, pieces, index, plan) } by {
    keeping_a_piece(rules, pieces, index, plan)
  }
}
