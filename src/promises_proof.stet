// Proves that a valid and permitted plan keeps the promises. Nothing here has to be trusted.

part of promises

// A plan is permitted exactly if it follows those four rules, so the search leaves out no other.
pub proof fn permitted_exactly(
  alphabet: Alphabet,
  rules: [Rule],
  before: Char?,
  word_before: Bool,
  text: Passage,
  after: Char?,
  word_after: Bool,
  plan: Plan,
) {
  require text.following is none
  require if minded_by(rules).words {
    (text.edges.before != :other) == word_before and (text.edges.after != :other) == word_after
  }

  require if minded_by(rules).digits {
    (text.edges.before == :digit) == is_digit(before)
      and (text.edges.after == :digit) == is_digit(after)
  }

  claim plan.is_permitted(alphabet, rules, text)
    == (keeps_words_whole(rules, word_before, text.chars, word_after, plan)
      and keeps_clear_of_digits(rules, before, text.chars, after, plan)
      and catches_only_strays(alphabet, rules, text.chars, plan)
      and spares(rules, text.protected, plan))

  if plan is :changed(change) and matches(rules, change.rule, text.chars, change.at) {
    end = change.at + rules[change.rule].from.size()
    left = text.chars.get(change.at - 1) else before
    right = text.chars.get(end) else after
    word_left = is_word(text.chars, change.at - 1, word_before)
    word_right = is_word(text.chars, end, word_after)
    replacement = change.use_in(rules, text).replacement(rules)
    permitted_exactly(
      alphabet, rules, left, word_left, replacement, right, word_right, change.inner,
    )
    permitted_exactly(alphabet, rules, before, word_before, text, after, word_after, change.rest)
    nothing_to_spare(rules, left, replacement.chars, right, change.inner)
  }
}

proof fn nothing_to_spare(rules: [Rule], before: Char?, text: [Char], after: Char?, plan: Plan) {
  claim if keeps_clear_of_digits(rules, before, text, after, plan) { spares(rules, [], plan) }
}

// No change overlaps a run of protected characters, so each is before it or after it. This is by
// induction on the plan.
proof fn splitting(
  rules: [Rule],
  text: [Char],
  protected: [Bool],
  start: Int,
  at: Int,
  end: Int,
  plan: Plan,
) {
  require 0 <= start <= at < end <= text.size
  require every i in at..end { protected.get(i) == true }
  require plan.is_valid(rules, text, start), spares(rules, protected, plan)
  claim keeps_at(rules, text, start, at, text[at..end], plan)

  if plan is :changed(change) and change.at < at {
    next = change.at + rules[change.rule].from.size()
    splitting(rules, text, protected, next, at, end, change.rest)
  }
}

proof fn keeping_a_piece(rules: [Rule], pieces: [Piece], index: Int, plan: Plan) {
  require 0 <= index < pieces.size
  require plan.is_valid(rules, chars_of(pieces), 0), spares(rules, flags_of(pieces), plan)
  claim keeps_piece(rules, pieces, index, plan)

  if pieces[index] is :protected(piece) and piece.char_list().size > 0 {
    at = chars_of(pieces[..index]).size
    end = at + piece.char_list().size
    prove pieces == pieces[..index] + [pieces[index]] + pieces[index + 1..]
    a_flag_each(pieces[..index])
    splitting(rules, chars_of(pieces), flags_of(pieces), 0, at, end, plan)
  }
}

proof fn a_flag_each(pieces: [Piece]) { claim flags_of(pieces).size == chars_of(pieces).size }

// A plan that's permitted for the joined pieces keeps the protected ones.
pub proof fn pieces_are_kept(
  alphabet: Alphabet,
  rules: [Rule],
  pieces: [Piece],
  text: Passage,
  plan: Plan,
) {
  require text.chars == chars_of(pieces), text.protected == flags_of(pieces), text.edges == Edges {}
  require text.following is none
  require plan.is_valid(rules, text.chars, 0), plan.is_permitted(alphabet, rules, text)
  claim keeps_pieces(rules, pieces, plan)

  permitted_exactly(alphabet, rules, none, false, text, none, false, plan)
  prove every index in 0..pieces.size { keeps_piece(rules, pieces, index, plan) } by {
    keeping_a_piece(rules, pieces, index, plan)
  }
}
