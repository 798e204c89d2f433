// What `fit` and `fit_pieces` promise. The first two functions list the promises, and the rest
// define their terms. A Plan is any choice of substitutions, as src/plans.stet defines it.

part of fitter

// What they promise of an answer.
spec fn Fitter.is_best_fit(self, text: Passage, budget: Int, fitted: Fitted) -> Bool {
  // It uses only allowed characters, and never exceeds the budget.
  is_within_budget = @alphabet.measure(fitted.text) == fitted.width and fitted.width <= budget

  // It comes from the text by listed substitutions, and its penalty is the sum of theirs.
  is_a_version = any plan: Plan { @gives(text, plan, fitted) }

  // No other choice fits with a lower total penalty.
  is_least_damaged = @costs_at_least(text, budget, fitted.penalty)

  // Text that's already allowed and within the budget comes back unchanged. Of any other, no
  // version with so low a penalty is narrower.
  is_unchanged_or_narrowest = if @fits_as_it_is(text, budget) {
    fitted.text.char_list() == text.chars and fitted.penalty == 0
  } else {
    @is_narrowest(text, fitted.penalty, fitted.width)
  }

  is_within_budget and is_a_version and is_least_damaged and is_unchanged_or_narrowest
}

// What they promise of a failure: it tells the truth, and the text didn't fit as it was.
spec fn Fitter.is_true_refusal(self, text: Passage, budget: Int, problem: FitError) -> Bool {
  not @fits_as_it_is(text, budget) and match problem {
    :too_long(smallest) => smallest > budget and @needs_exactly(text, smallest)
    :unwritable(found) =>
      @is_unwritable(text) and @is_stopped_by(text, found) and @is_beyond_catch_all(text, found)
    :overflow => not @is_unwritable(text) and @is_too_large_to_count(text, budget)
  }
}

// Versions of a text

// Whether the plan turns the text into this answer. No step of it may use a whole-word substitution
// next to a word character, the catch-all on a character that's allowed, or an empty catch-all next
// to a digit.
spec fn Fitter.gives(self, text: Passage, plan: Plan, fitted: Fitted) -> Bool {
  @can_write(text, plan)
    and keeps_words_whole(@book.rules, text.chars, Sides {}, plan)
    and catches_only_strays(@alphabet, @book.rules, text.chars, plan)
    and keeps_clear_of_digits(@book.rules, text.chars, Sides {}, plan)
    and fitted.text.char_list() == plan.output(@book.rules, text.chars, 0)
    and fitted.penalty == plan.penalty(@book.rules)
}

spec fn Fitter.fits_as_it_is(self, text: Passage, budget: Int) -> Bool {
  @alphabet.allows(text.chars) and @alphabet.width(text.chars) <= budget
}

spec fn Fitter.can_write(self, text: Passage, plan: Plan) -> Bool {
  plan.writes(@alphabet, @book.rules, text, 0)
}

spec fn Fitter.width(self, text: Passage, plan: Plan) -> Int {
  @alphabet.width(plan.output(@book.rules, text.chars, 0))
}

// Whether every version that fits has at least this penalty. One that's 2^63 - 1 units wide doesn't
// count as fitting.
spec fn Fitter.costs_at_least(self, text: Passage, budget: Int, penalty: Int) -> Bool {
  every plan: Plan {
    if @can_write(text, plan) and @width(text, plan) <= min(budget, too_large - 1) {
      plan.penalty(@book.rules) >= penalty
    }
  }
}

// Whether every version with at most this penalty takes at least this many units.
spec fn Fitter.is_narrowest(self, text: Passage, penalty: Int, units: Int) -> Bool {
  every plan: Plan {
    if @can_write(text, plan) and plan.penalty(@book.rules) <= penalty {
      @width(text, plan) >= units
    }
  }
}

// Failures

spec fn Fitter.is_unwritable(self, text: Passage) -> Bool {
  not plans.is_writable(@alphabet, @book.rules, text)
}

// Whether this is the character after the longest start of the text that can be written.
spec fn Fitter.is_stopped_by(self, text: Passage, found: Obstacle) -> Bool {
  0 <= found.position < text.chars.size
    and text.chars[found.position] == found.char
    and not @is_unwritable(text.up_to(found.position))
    and every end in found.position + 1..=text.chars.size { @is_unwritable(text.up_to(end)) }
}

// With a catch-all, a character stops the text only if it isn't allowed, and either it's protected
// or deleting it might change a number.
spec fn Fitter.is_beyond_catch_all(self, text: Passage, found: Obstacle) -> Bool {
  index = @book.catch_all() else return true
  is_protected = text.protected.get(found.position) == true
  is_empty = @book.rules[index].to.is_empty()
  is_by_digit = is_digit(text.chars, found.position - 1) or is_digit(text.chars, found.position + 1)
  @alphabet.width_of(found.char) is none and (is_protected or (is_empty and is_by_digit))
}

// Whether every version is too wide to count, or else some fit, but all have too much penalty.
spec fn Fitter.is_too_large_to_count(self, text: Passage, budget: Int) -> Bool {
  @needs_at_least(text, too_large)
    or (not @needs_at_least(text, budget + 1) and @costs_at_least(text, budget, too_large))
}

spec fn Fitter.needs_at_least(self, text: Passage, units: Int) -> Bool {
  every plan: Plan {
    if @can_write(text, plan) { @width(text, plan) >= units }
  }
}

spec fn Fitter.needs_exactly(self, text: Passage, units: Int) -> Bool {
  @needs_at_least(text, units)
    and any plan: Plan { @can_write(text, plan) and @width(text, plan) == units }
}

// Neighbours and the catch-all
//
// These and the terms for pieces go by the characters themselves. They share no test of a match's
// place with the search, so a slip there makes the proofs fail.

spec fn is_letter_mark_or_digit(text: [Char], at: Int) -> Bool {
  text.get(at) is some(char) and passages.is_letter_mark_or_digit(char)
}

spec fn is_digit(text: [Char], at: Int) -> Bool {
  text.get(at) is some(char) and unicode.is_digit(char)
}

// What a neighbour counts as. The start and the end of the whole text are neither.
spec data Side { is_word: Bool = false, is_digit: Bool = false }

// The neighbours of a match. Its replacement has the same ones.
spec data Sides { before: Side = Side {}, after: Side = Side {} }

// What the character at this position of a text or a replacement counts as, if there is one.
spec fn side_at(text: [Char], at: Int) -> Side? {
  char = try text.get(at)
  is_word = is_letter_mark_or_digit(text, at)
    or char is '\u{ad}' | '\u{200c}' | '\u{200d}' | '\u{2060}'
    or (char is '\'' | '’'
      and is_letter_mark_or_digit(text, at - 1)
      and is_letter_mark_or_digit(text, at + 1))
    or (char is '.' | ',' and is_digit(text, at - 1) and is_digit(text, at + 1))
  Side { is_word, is_digit: is_digit(text, at) }
}

// The neighbours of a range of the text. `outer` is the text's own, which count at its ends.
spec fn sides_of(text: [Char], outer: Sides, start: Int, end: Int) -> Sides {
  Sides {
    before: side_at(text, start - 1) else outer.before,
    after: side_at(text, end) else outer.after,
  }
}

// Whether no whole-word rule is used next to a word character, at any step of a chain.
spec fn keeps_words_whole(rules: [Rule], text: [Char], outer: Sides, plan: Plan) -> Bool {
  :changed(change) = plan else return true
  if not matches(rules, change.rule, text, change.at) { return false }
  rule = rules[change.rule]
  sides = sides_of(text, outer, change.at, change.at + rule.from.size())
  not (rule.is_whole_word and (sides.before.is_word or sides.after.is_word))
    and keeps_words_whole(rules, rule.to, sides, change.inner)
    and keeps_words_whole(rules, text, outer, change.rest)
}

// Whether an empty catch-all deletes no character next to a digit, at any step of a chain.
spec fn keeps_clear_of_digits(rules: [Rule], text: [Char], outer: Sides, plan: Plan) -> Bool {
  :changed(change) = plan else return true
  if not matches(rules, change.rule, text, change.at) { return false }
  rule = rules[change.rule]
  sides = sides_of(text, outer, change.at, change.at + rule.from.size())
  is_empty_catch_all = rule.from is :any_char and rule.to.size == 0
  not (is_empty_catch_all and (sides.before.is_digit or sides.after.is_digit))
    and keeps_clear_of_digits(rules, rule.to, sides, change.inner)
    and keeps_clear_of_digits(rules, text, outer, change.rest)
}

// Whether the catch-all only ever replaces one character, which the alphabet doesn't allow, at any
// step of a chain.
spec fn catches_only_strays(alphabet: Alphabet, rules: [Rule], text: [Char], plan: Plan) -> Bool {
  :changed(change) = plan else return true
  rule = rules.get(change.rule) else return false
  char = text.get(change.at) else return false
  (rule.from is :exactly(_) or (rule.from.size() == 1 and alphabet.width_of(char) is none))
    and catches_only_strays(alphabet, rules, rule.to, change.inner)
    and catches_only_strays(alphabet, rules, text, change.rest)
}

// Protected pieces

// Whether no match in the text includes a protected character. A change with no rule has no match.
spec fn spares(rules: [Rule], protected: [Bool], plan: Plan) -> Bool {
  :changed(change) = plan else return true
  rule = rules.get(change.rule) else return true
  (every at in change.at..change.at + rule.from.size() { protected.get(at) != true })
    and spares(rules, protected, change.rest)
}

// Whether each protected piece is in the output as it was given, between what the plan makes of the
// text before it and what it makes of the text after it. An empty piece has no place.
spec fn keeps_pieces(rules: [Rule], pieces: [Piece], plan: Plan) -> Bool {
  every index in 0..pieces.size { keeps_piece(rules, pieces, index, plan) }
}

spec fn keeps_piece(rules: [Rule], pieces: [Piece], index: Int, plan: Plan) -> Bool {
  if not (0 <= index < pieces.size) { return false }
  :protected(piece) = pieces[index] else return true
  piece.char_list().size == 0
    or keeps_at(rules, chars_of(pieces), 0, chars_of(pieces[..index]).size, piece.char_list(), plan)
}

// The same for one piece at `at`, in the output for the text from `start` on.
spec fn keeps_at(
  rules: [Rule],
  text: [Char],
  start: Int,
  at: Int,
  piece: [Char],
  plan: Plan,
) -> Bool {
  head = changes_before(plan, at)
  tail = changes_from(plan, at)
  0 <= at <= text.size
    and head.is_valid(rules, text[..at], start)
    and tail.is_valid(rules, text, at + piece.size)
    and plan.output(rules, text, start)
      == head.output(rules, text[..at], start) + piece + tail.output(rules, text, at + piece.size)
}

spec fn changes_before(plan: Plan, at: Int) -> Plan {
  :changed(change) = plan else return :unchanged
  if change.at >= at { return :unchanged }
  :changed(Frozen.of(Change {
    at: change.at,
    rule: change.rule,
    inner: change.inner,
    leaves_nothing: change.leaves_nothing,
    rest: changes_before(change.rest, at),
  }))
}

spec fn changes_from(plan: Plan, at: Int) -> Plan {
  if plan is :changed(change) and change.at < at { changes_from(change.rest, at) } else { plan }
}
