// Rewrites text for a device with a limited character set, choosing the least damaging
// substitutions that fit a length budget.

pub module

import ./src/alphabet as alphabets
import ./src/frontiers { Candidate, too_large }
import ./src/obstacle { catch_all_gets_past, find_obstacle }
import ./src/passages { Passage, chars_of, flags_of }
import ./src/plans { Plan }
import ./src/promises {
  Sides, catches_only_strays, is_digit, keeps_clear_of_digits, keeps_pieces, keeps_words_whole,
  permitted_exactly, pieces_are_kept,
}
import ./src/rulebook { Rulebook }
import ./src/rules { Rule }
import ./src/search { search }
import ./src/substitutions as listing { is_bad }

pub type Alphabet = alphabets.Alphabet
pub type Substitution = listing.Substitution
pub type Scoped = listing.Scoped
pub type Piece = passages.Piece
pub type InvalidSubstitution = listing.InvalidSubstitution
pub type InvalidCatchAll = listing.InvalidCatchAll

// A device's alphabet and substitutions. Make it once, and use it for any number of texts.
pub type Fitter { alphabet: Alphabet, book: Rulebook }
  claim if @book.catch_all() is some(index) { @alphabet.allows(@book.rules[index].to) }

// A version of a text, the units that it takes, and the total penalty of its substitutions.
pub data Fitted { text: Text, width: Int, penalty: Int }

pub type FitError =
  // The text can be written, but not within the budget. This is the smallest that would work.
  | too_long(Int)
  // No budget would work.
  | unwritable(Obstacle)
  // The least penalty or the smallest budget is Int.max_value() or more.
  | overflow

// The first character that no choice of substitutions gets past. The position counts characters
// from 0, and not bytes.
pub data Obstacle { char: Char, position: Int }

FitError is Shown {
  fn text(self) -> Text {
    match self {
      :too_long(smallest) => "the text needs a budget of at least {smallest}"
      :unwritable(Obstacle { char, position }) => {
        "U+{Int(char).hex(4).upper_ascii()} at position {position} can't be written in the alphabet"
      }
      :overflow => "the text's penalty or width is too large to count"
    }
  }
}

pub fn Fitter.new(take alphabet: Alphabet, substitutions: [Substitution]) -> Fitter
    fails InvalidSubstitution {
  claim fails == substitutions.any(each => is_bad(each))
  claim if fails problem { problem.is_first_in(substitutions) }
  claim if succeeds { identical(result.alphabet, old alphabet) }
  claim if succeeds {
    result.book.rules.size == substitutions.size
      and every index, rule in result.book.rules { rule.is_for(substitutions[index]) }
  }

  claim if succeeds {
    every rule in result.book.rules { not rule.is_whole_word }
  }

  claim never panics
  claim terminates

  checked = List.filled_by(substitutions.size, index => Rule.new(index, substitutions[index]))
  Fitter { alphabet, book: Rulebook.new(checked) }
}

// Like `Fitter.new`, for a list in which some substitutions apply only to whole words.
pub fn Fitter.with_scopes(take alphabet: Alphabet, listed: [Scoped]) -> Fitter
    fails InvalidSubstitution {
  spec given = listed.map(each => each.substitution())

  claim fails == given.any(each => is_bad(each))
  claim if fails problem { problem.is_first_in(given) }
  claim if succeeds { identical(result.alphabet, old alphabet) }
  claim if succeeds {
    result.book.rules.size == listed.size and every index, rule in result.book.rules {
      rule.is_for(given[index]) and rule.is_whole_word == (listed[index] is :whole_word(_))
    }
  }

  claim never panics
  claim terminates

  checked = List.filled_by(listed.size, index => match listed[index] {
    :anywhere(substitution) => Rule.new(index, substitution)
    :whole_word(substitution) => Rule.new(index, substitution, is_whole_word: true)
  })

  Fitter { alphabet, book: Rulebook.new(checked) }
}

// Returns the fitter with a catch-all, in place of any that it had. That's one more substitution,
// listed last, which replaces any one character that the device doesn't allow with `to`. If `to` is
// empty, it isn't used next to a digit.
pub fn Fitter.with_catch_all(take self, to: Str, penalty: Int) -> Fitter fails InvalidCatchAll {
  claim fails == (penalty < 0 or not (old @alphabet).allows(to.char_list()))
  claim if fails problem { problem.describes(old @alphabet, to.char_list(), penalty) }
  claim if succeeds {
    identical(result.alphabet, old @alphabet)
      and identical(result.book.listed(), (old @book).listed())
  }

  claim if succeeds {
    result.book.catch_all() is some(index)
      and result.book.rules[index].to == to.char_list()
      and result.book.rules[index].penalty == penalty
  }

  claim never panics
  claim terminates

  @book.set_catch_all(Rule.catch_all(@alphabet, to, penalty))
  self
}

// Returns the version of the text with the least total penalty, of those that use only the alphabet
// and take at most `budget` units. Text that already does comes back unchanged.
pub fn Fitter.fit(self, text: Str, budget: Int) -> Fitted fails FitError {
  spec original = Passage { chars: text.char_list() }

  claim if succeeds { @is_best_fit(original, budget, result) }
  claim if fails problem { @is_true_refusal(original, budget, problem) }
  claim never panics
  claim terminates

  @fit_around(text, [], budget)
}

// Like `fit`, for the text that the pieces make when they're joined. Each protected piece comes out
// exactly as it went in.
pub fn Fitter.fit_pieces(self, pieces: [Piece], budget: Int) -> Fitted fails FitError {
  spec original = Passage { chars: chars_of(pieces), protected: flags_of(pieces) }

  claim if succeeds { @is_best_fit(original, budget, result) }
  claim if fails problem { @is_true_refusal(original, budget, problem) }

  // Each protected piece comes out as it was given, in its place.
  claim if succeeds {
    any plan: Plan {
      @gives(original, plan, result) and keeps_pieces(@book.rules, pieces, plan)
    }
  }

  claim never panics
  claim terminates

  (text, protected) = passages.join(pieces)
  prove every plan: Plan {
    if @can_write(original, plan) { keeps_pieces(@book.rules, pieces, plan) }
  } by {
    pieces_are_kept(@alphabet, @book.rules, pieces, original, plan)
  }

  @fit_around(text, protected, budget)
}

// Does the work of `fit` and `fit_pieces`: fits the text, and leaves alone each character whose
// flag in `protected` is set. Plain text needs no flags.
fn Fitter.fit_around(self, text: Str, protected: [Bool], budget: Int) -> Fitted fails FitError {
  spec original = Passage { chars: text.char_list(), protected }

  // The search might trade this for a narrower version, if a substitution has no penalty.
  if @alphabet.measure(text) is some(width) and width <= budget {
    prove @can_write(original, :unchanged)
      and Plan.unchanged.output(@book.rules, original.chars, 0) == original.chars
    return Fitted { text, width, penalty: 0 }
  }

  chars = text.char_list()
  best = @choose(Passage { chars, protected }, min(budget, too_large - 1))
  if best.cost.penalty == too_large { fail :overflow }

  proof permitted_exactly(@alphabet, @book.rules, original, Sides {}, best.plan)
  output = Text.from_chars(plans.apply(@book.rules, chars, best.plan))
  Fitted { text: output, width: best.cost.width, penalty: best.cost.penalty }
}

// The first two searches take linear time, and settle the matter unless the budget forces a trade.
fn Fitter.choose(self, text: Passage, budget: Int) -> Candidate fails FitError {
  proved require budget < too_large and not text.edges.touch_a_digit()
  claim if succeeds {
    @can_write(text, result.plan)
      and result.cost.width == @width(text, result.plan)
      and result.cost.width <= budget
      and result.cost.penalty == min(result.plan.penalty(@book.rules), too_large)
      and @costs_at_least(text, budget, result.cost.penalty)
  }

  claim if succeeds and result.cost.penalty < too_large {
    @is_narrowest(text, result.cost.penalty, result.cost.width)
  }

  claim if fails :too_long(smallest) {
    budget < smallest < too_large and @needs_exactly(text, smallest)
  }

  claim if fails :unwritable(found) { @is_unwritable(text) and @is_stopped_by(text, found) }
  claim if fails :unwritable(found) { @is_beyond_catch_all(text, found) }
  claim if fails :overflow {
    not @is_unwritable(text) and @needs_at_least(text, too_large)
  }

  cheapest = least_damaged(search(@alphabet, @book, :cheapest, text)) else {
    position = find_obstacle(@alphabet, @book, text)
    proof if @book.catch_all() is some(index) {
      catch_all_gets_past(@alphabet, @book.rules, index, text, position)
    }

    fail :unwritable(Obstacle { char: text.chars[position], position })
  }

  if cheapest.cost.width <= budget { return cheapest }

  narrowest = search(@alphabet, @book, :narrowest, text).min_by(each => each.cost.width)
    else panic("the text can be written")
  if narrowest.cost.width == too_large { fail :overflow }
  if narrowest.cost.width > budget { fail :too_long(narrowest.cost.width) }

  trades = search(@alphabet, @book, :within(budget), text)
  least_damaged(trades) else panic("the narrowest version fits")
}

fn least_damaged(frontier: [Candidate]) -> read Candidate? {
  frontier.min_by(each => (each.cost.penalty, each.cost.width))
}

// What `fit` and `fit_pieces` promise of an answer.
spec fn Fitter.is_best_fit(self, text: Passage, budget: Int, fitted: Fitted) -> Bool {
  // It uses only allowed characters, and never exceeds the budget.
  is_within_budget = @alphabet.measure(fitted.text) == fitted.width and fitted.width <= budget

  // It comes from the text by listed substitutions, and its penalty is the sum of theirs.
  is_a_version = any plan: Plan { @gives(text, plan, fitted) }

  // No other choice fits with a lower total penalty.
  is_least_damaged = @costs_at_least(text, budget, fitted.penalty)

  // Text that's already allowed and within the budget comes back unchanged. Of any other, no
  // version with so low a penalty is narrower.
  is_unchanged_or_narrowest = if @fits_as_it_is(text, budget) {
    fitted.text.char_list() == text.chars and fitted.penalty == 0
  } else {
    @is_narrowest(text, fitted.penalty, fitted.width)
  }

  is_within_budget and is_a_version and is_least_damaged and is_unchanged_or_narrowest
}

// What they promise of a failure: it tells the truth, and the text didn't fit as it was.
spec fn Fitter.is_true_refusal(self, text: Passage, budget: Int, problem: FitError) -> Bool {
  not @fits_as_it_is(text, budget) and match problem {
    :too_long(smallest) => smallest > budget and @needs_exactly(text, smallest)
    :unwritable(found) =>
      @is_unwritable(text) and @is_stopped_by(text, found) and @is_beyond_catch_all(text, found)
    :overflow => not @is_unwritable(text) and @is_too_large_to_count(text, budget)
  }
}

// The promises are written in these terms. A Plan is any choice of substitutions.

// Whether the plan turns the text into this answer. No step of it may use a whole-word substitution
// next to a word character, the catch-all on a character that's allowed, or an empty catch-all next
// to a digit.
spec fn Fitter.gives(self, text: Passage, plan: Plan, fitted: Fitted) -> Bool {
  @can_write(text, plan)
    and keeps_words_whole(@book.rules, text.chars, Sides {}, plan)
    and catches_only_strays(@alphabet, @book.rules, text.chars, plan)
    and keeps_clear_of_digits(@book.rules, text.chars, Sides {}, plan)
    and fitted.text.char_list() == plan.output(@book.rules, text.chars, 0)
    and fitted.penalty == plan.penalty(@book.rules)
}

spec fn Fitter.fits_as_it_is(self, text: Passage, budget: Int) -> Bool {
  @alphabet.allows(text.chars) and @alphabet.width(text.chars) <= budget
}

spec fn Fitter.can_write(self, text: Passage, plan: Plan) -> Bool {
  plan.writes(@alphabet, @book.rules, text, 0)
}

spec fn Fitter.width(self, text: Passage, plan: Plan) -> Int {
  @alphabet.width(plan.output(@book.rules, text.chars, 0))
}

spec fn Fitter.is_unwritable(self, text: Passage) -> Bool {
  not plans.is_writable(@alphabet, @book.rules, text)
}

// Whether this is the character after the longest start of the text that can be written.
spec fn Fitter.is_stopped_by(self, text: Passage, found: Obstacle) -> Bool {
  0 <= found.position < text.chars.size
    and text.chars[found.position] == found.char
    and not @is_unwritable(text.up_to(found.position))
    and every end in found.position + 1..=text.chars.size { @is_unwritable(text.up_to(end)) }
}

// With a catch-all, a character stops the text only if it isn't allowed, and either it's protected
// or deleting it might change a number.
spec fn Fitter.is_beyond_catch_all(self, text: Passage, found: Obstacle) -> Bool {
  index = @book.catch_all() else return true
  is_protected = text.protected.get(found.position) == true
  is_empty = @book.rules[index].to.is_empty()
  is_by_digit = is_digit(text.chars, found.position - 1) or is_digit(text.chars, found.position + 1)
  @alphabet.width_of(found.char) is none and (is_protected or (is_empty and is_by_digit))
}

// Whether every version is too wide to count, or else some fit, but all have too much penalty.
spec fn Fitter.is_too_large_to_count(self, text: Passage, budget: Int) -> Bool {
  @needs_at_least(text, too_large)
    or (not @needs_at_least(text, budget + 1) and @costs_at_least(text, budget, too_large))
}

spec fn Fitter.needs_at_least(self, text: Passage, units: Int) -> Bool {
  every plan: Plan {
    if @can_write(text, plan) { @width(text, plan) >= units }
  }
}

spec fn Fitter.needs_exactly(self, text: Passage, units: Int) -> Bool {
  @needs_at_least(text, units)
    and any plan: Plan { @can_write(text, plan) and @width(text, plan) == units }
}

// Whether every version that fits has at least this penalty. One that's 2^63 - 1 units wide doesn't
// count as fitting.
spec fn Fitter.costs_at_least(self, text: Passage, budget: Int, penalty: Int) -> Bool {
  every plan: Plan {
    if @can_write(text, plan) and @width(text, plan) <= min(budget, too_large - 1) {
      plan.penalty(@book.rules) >= penalty
    }
  }
}

// Whether every version with at most this penalty takes at least this many units.
spec fn Fitter.is_narrowest(self, text: Passage, penalty: Int, units: Int) -> Bool {
  every plan: Plan {
    if @can_write(text, plan) and plan.penalty(@book.rules) <= penalty {
      @width(text, plan) >= units
    }
  }
}
