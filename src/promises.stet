// Says what whole words, protected pieces and the catch-all promise, in terms of the characters
// themselves. It shares no test of a match's place with the search, so a slip there makes the
// proofs fail.

part promises_proof

import unicode
import ./alphabet { Alphabet }
import ./passages { Edges, Neighbour, Passage, Piece, chars_of, flags_of }
import ./plans { Change, Plan }
import ./rules { Rule, matches }
import ./uses { Minded, minded_by }

spec fn is_letter_mark_or_digit(text: [Char], at: Int) -> Bool {
  text.get(at) is some(char) and passages.is_letter_mark_or_digit(char)
}

pub spec fn is_digit(text: [Char], at: Int) -> Bool {
  text.get(at) is some(char) and unicode.is_digit(char)
}

// What a neighbour counts as. The start and the end of the whole text are neither.
pub spec data Side { is_word: Bool = false, is_digit: Bool = false }

// The neighbours of a match. Its replacement has the same ones.
pub spec data Sides { before: Side = Side {}, after: Side = Side {} }

// What the character at this position of a text or a replacement counts as, if there is one.
spec fn side_at(text: [Char], at: Int) -> Side? {
  char = try text.get(at)
  is_word = is_letter_mark_or_digit(text, at)
    or char is '\u{ad}' | '\u{200c}' | '\u{200d}' | '\u{2060}'
    or (char is '\'' | '’'
      and is_letter_mark_or_digit(text, at - 1)
      and is_letter_mark_or_digit(text, at + 1))
    or (char is '.' | ',' and is_digit(text, at - 1) and is_digit(text, at + 1))
  Side { is_word, is_digit: is_digit(text, at) }
}

// The neighbours of a range of the text. `outer` is the text's own, which count at its ends.
spec fn sides_of(text: [Char], outer: Sides, start: Int, end: Int) -> Sides {
  Sides {
    before: side_at(text, start - 1) else outer.before,
    after: side_at(text, end) else outer.after,
  }
}

// Whether no whole-word rule is used next to a word character, at any step of a chain.
pub spec fn keeps_words_whole(rules: [Rule], text: [Char], outer: Sides, plan: Plan) -> Bool {
  :changed(change) = plan else return true
  if not matches(rules, change.rule, text, change.at) { return false }
  rule = rules[change.rule]
  sides = sides_of(text, outer, change.at, change.at + rule.from.size())
  not (rule.is_whole_word and (sides.before.is_word or sides.after.is_word))
    and keeps_words_whole(rules, rule.to, sides, change.inner)
    and keeps_words_whole(rules, text, outer, change.rest)
}

// Whether an empty catch-all deletes no character next to a digit, at any step of a chain.
pub spec fn keeps_clear_of_digits(rules: [Rule], text: [Char], outer: Sides, plan: Plan) -> Bool {
  :changed(change) = plan else return true
  if not matches(rules, change.rule, text, change.at) { return false }
  rule = rules[change.rule]
  sides = sides_of(text, outer, change.at, change.at + rule.from.size())
  is_empty_catch_all = rule.from is :any_char and rule.to.size == 0
  not (is_empty_catch_all and (sides.before.is_digit or sides.after.is_digit))
    and keeps_clear_of_digits(rules, rule.to, sides, change.inner)
    and keeps_clear_of_digits(rules, text, outer, change.rest)
}

// Whether the catch-all only ever replaces one character, which the alphabet doesn't allow, at any
// step of a chain.
pub spec fn catches_only_strays(
  alphabet: Alphabet,
  rules: [Rule],
  text: [Char],
  plan: Plan,
) -> Bool {
  :changed(change) = plan else return true
  rule = rules.get(change.rule) else return false
  char = text.get(change.at) else return false
  (rule.from is :exactly(_) or (rule.from.size() == 1 and alphabet.width_of(char) is none))
    and catches_only_strays(alphabet, rules, rule.to, change.inner)
    and catches_only_strays(alphabet, rules, text, change.rest)
}

// Whether no match in the text includes a protected character. A change with no rule has no match.
spec fn spares(rules: [Rule], protected: [Bool], plan: Plan) -> Bool {
  :changed(change) = plan else return true
  rule = rules.get(change.rule) else return true
  (every at in change.at..change.at + rule.from.size() { protected.get(at) != true })
    and spares(rules, protected, change.rest)
}

// Whether each protected piece is in the output as it was given, between what the plan makes of the
// text before it and what it makes of the text after it. An empty piece has no place.
pub spec fn keeps_pieces(rules: [Rule], pieces: [Piece], plan: Plan) -> Bool {
  every index in 0..pieces.size { keeps_piece(rules, pieces, index, plan) }
}

spec fn keeps_piece(rules: [Rule], pieces: [Piece], index: Int, plan: Plan) -> Bool {
  if not (0 <= index < pieces.size) { return false }
  :protected(piece) = pieces[index] else return true
  piece.char_list().size == 0
    or keeps_at(rules, chars_of(pieces), 0, chars_of(pieces[..index]).size, piece.char_list(), plan)
}

// The same for one piece at `at`, in the output for the text from `start` on.
spec fn keeps_at(
  rules: [Rule],
  text: [Char],
  start: Int,
  at: Int,
  piece: [Char],
  plan: Plan,
) -> Bool {
  head = changes_before(plan, at)
  tail = changes_from(plan, at)
  0 <= at <= text.size
    and head.is_valid(rules, text[..at], start)
    and tail.is_valid(rules, text, at + piece.size)
    and plan.output(rules, text, start)
      == head.output(rules, text[..at], start) + piece + tail.output(rules, text, at + piece.size)
}

spec fn changes_before(plan: Plan, at: Int) -> Plan {
  :changed(change) = plan else return :unchanged
  if change.at >= at { return :unchanged }
  :changed(Frozen.of(Change {
    at: change.at,
    rule: change.rule,
    inner: change.inner,
    leaves_nothing: change.leaves_nothing,
    rest: changes_before(change.rest, at),
  }))
}

spec fn changes_from(plan: Plan, at: Int) -> Plan {
  if plan is :changed(change) and change.at < at { changes_from(change.rest, at) } else { plan }
}
