// Rewrites text for a device with a limited character set, choosing the least damaging
// substitutions that fit a length budget. What it promises is in src/promises.stet.

pub module

part src/promises, src/promises_proof

import unicode
import ./src/alphabet as alphabets
import ./src/frontiers { Candidate, too_large }
import ./src/obstacle { catch_all_gets_past, find_obstacle }
import ./src/passages { Edges, Neighbour, Passage, chars_of, flags_of }
import ./src/plans { Change, Plan }
import ./src/rulebook { Rulebook }
import ./src/rules { Rule, matches }
import ./src/search { search }
import ./src/substitutions as listing { is_bad }
import ./src/uses { Minded, minded_by }

pub type Alphabet = alphabets.Alphabet
pub type Substitution = listing.Substitution
pub type Scoped = listing.Scoped
pub type Piece = passages.Piece
pub type InvalidSubstitution = listing.InvalidSubstitution
pub type InvalidCatchAll = listing.InvalidCatchAll

// A device's alphabet and substitutions. Make it once, and use it for any number of texts.
pub type Fitter { alphabet: Alphabet, book: Rulebook }
  claim if @book.catch_all() is some(index) { @alphabet.allows(@book.rules[index].to) }

// A version of a text, the units that it takes, and the total penalty of its substitutions.
pub data Fitted { text: Text, width: Int, penalty: Int }

pub type FitError =
  // The text can be written, but not within the budget. This is the smallest that would work.
  | too_long(Int)
  // No budget would work.
  | unwritable(Obstacle)
  // The least penalty or the smallest budget is Int.max_value() or more.
  | overflow

// The first character that no choice of substitutions gets past. The position counts characters
// from 0, and not bytes.
pub data Obstacle { char: Char, position: Int }

FitError is Shown {
  fn text(self) -> Text {
    match self {
      :too_long(smallest) => "the text needs a budget of at least {smallest}"
      :unwritable(Obstacle { char, position }) => {
        "U+{Int(char).hex(4).upper_ascii()} at position {position} can't be written in the alphabet"
      }
      :overflow => "the text's penalty or width is too large to count"
    }
  }
}

pub fn Fitter.new(take alphabet: Alphabet, substitutions: [Substitution]) -> Fitter
    fails InvalidSubstitution {
  claim fails == substitutions.any(each => is_bad(each))
  claim if fails problem { problem.is_first_in(substitutions) }
  claim if succeeds { identical(result.alphabet, old alphabet) }
  claim if succeeds {
    result.book.rules.size == substitutions.size
      and every index, rule in result.book.rules { rule.is_for(substitutions[index]) }
  }

  claim if succeeds {
    every rule in result.book.rules { not rule.is_whole_word }
  }

  claim never panics
  claim terminates

  checked = List.filled_by(substitutions.size, index => Rule.new(index, substitutions[index]))
  Fitter { alphabet, book: Rulebook.new(checked) }
}

// Like `Fitter.new`, for a list in which some substitutions apply only to whole words.
pub fn Fitter.with_scopes(take alphabet: Alphabet, listed: [Scoped]) -> Fitter
    fails InvalidSubstitution {
  spec given = listed.map(each => each.substitution())

  claim fails == given.any(each => is_bad(each))
  claim if fails problem { problem.is_first_in(given) }
  claim if succeeds { identical(result.alphabet, old alphabet) }
  claim if succeeds {
    result.book.rules.size == listed.size and every index, rule in result.book.rules {
      rule.is_for(given[index]) and rule.is_whole_word == (listed[index] is :whole_word(_))
    }
  }

  claim never panics
  claim terminates

  checked = List.filled_by(listed.size, index => match listed[index] {
    :anywhere(substitution) => Rule.new(index, substitution)
    :whole_word(substitution) => Rule.new(index, substitution, is_whole_word: true)
  })

  Fitter { alphabet, book: Rulebook.new(checked) }
}

// Returns the fitter with a catch-all, in place of any that it had. That's one more substitution,
// listed last, which replaces any one character that the device doesn't allow with `to`. If `to` is
// empty, it isn't used next to a digit.
pub fn Fitter.with_catch_all(take self, to: Str, penalty: Int) -> Fitter fails InvalidCatchAll {
  claim fails == (penalty < 0 or not (old @alphabet).allows(to.char_list()))
  claim if fails problem { problem.describes(old @alphabet, to.char_list(), penalty) }
  claim if succeeds {
    identical(result.alphabet, old @alphabet)
      and identical(result.book.listed(), (old @book).listed())
  }

  claim if succeeds {
    result.book.catch_all() is some(index)
      and result.book.rules[index].to == to.char_list()
      and result.book.rules[index].penalty == penalty
  }

  claim never panics
  claim terminates

  @book.set_catch_all(Rule.catch_all(@alphabet, to, penalty))
  self
}

// Returns the version of the text with the least total penalty, of those that use only the alphabet
// and take at most `budget` units. Text that already does comes back unchanged.
pub fn Fitter.fit(self, text: Str, budget: Int) -> Fitted fails FitError {
  spec original = Passage { chars: text.char_list() }

  claim if succeeds { @is_best_fit(original, budget, result) }
  claim if fails problem { @is_true_refusal(original, budget, problem) }
  claim never panics
  claim terminates

  @fit_around(text, [], budget)
}

// Like `fit`, for the text that the pieces make when they're joined. Each protected piece comes out
// exactly as it went in.
pub fn Fitter.fit_pieces(self, pieces: [Piece], budget: Int) -> Fitted fails FitError {
  spec original = Passage { chars: chars_of(pieces), protected: flags_of(pieces) }

  claim if succeeds { @is_best_fit(original, budget, result) }
  claim if fails problem { @is_true_refusal(original, budget, problem) }

  // Each protected piece comes out as it was given, in its place.
  claim if succeeds {
    any plan: Plan {
      @gives(original, plan, result) and keeps_pieces(@book.rules, pieces, plan)
    }
  }

  claim never panics
  claim terminates

  (text, protected) = passages.join(pieces)
  prove every plan: Plan {
    if @can_write(original, plan) { keeps_pieces(@book.rules, pieces, plan) }
  } by {
    pieces_are_kept(@alphabet, @book.rules, pieces, original, plan)
  }

  @fit_around(text, protected, budget)
}

// Does the work of `fit` and `fit_pieces`: fits the text, and leaves alone each character whose
// flag in `protected` is set. Plain text needs no flags.
fn Fitter.fit_around(self, text: Str, protected: [Bool], budget: Int) -> Fitted fails FitError {
  spec original = Passage { chars: text.char_list(), protected }

  // The search might trade this for a narrower version, if a substitution has no penalty.
  if @alphabet.measure(text) is some(width) and width <= budget {
    prove @can_write(original, :unchanged)
      and Plan.unchanged.output(@book.rules, original.chars, 0) == original.chars
    return Fitted { text, width, penalty: 0 }
  }

  chars = text.char_list()
  best = @choose(Passage { chars, protected }, min(budget, too_large - 1))
  if best.cost.penalty == too_large { fail :overflow }

  proof permitted_exactly(@alphabet, @book.rules, original, Sides {}, best.plan)
  output = Text.from_chars(plans.apply(@book.rules, chars, best.plan))
  Fitted { text: output, width: best.cost.width, penalty: best.cost.penalty }
}

// The first two searches take linear time, and settle the matter unless the budget forces a trade.
fn Fitter.choose(self, text: Passage, budget: Int) -> Candidate fails FitError {
  proved require budget < too_large and not text.edges.touch_a_digit()
  claim if succeeds {
    @can_write(text, result.plan)
      and result.cost.width == @width(text, result.plan)
      and result.cost.width <= budget
      and result.cost.penalty == min(result.plan.penalty(@book.rules), too_large)
      and @costs_at_least(text, budget, result.cost.penalty)
  }

  claim if succeeds and result.cost.penalty < too_large {
    @is_narrowest(text, result.cost.penalty, result.cost.width)
  }

  claim if fails :too_long(smallest) {
    budget < smallest < too_large and @needs_exactly(text, smallest)
  }

  claim if fails :unwritable(found) { @is_unwritable(text) and @is_stopped_by(text, found) }
  claim if fails :unwritable(found) { @is_beyond_catch_all(text, found) }
  claim if fails :overflow {
    not @is_unwritable(text) and @needs_at_least(text, too_large)
  }

  cheapest = least_damaged(search(@alphabet, @book, :cheapest, text)) else {
    position = find_obstacle(@alphabet, @book, text)
    proof if @book.catch_all() is some(index) {
      catch_all_gets_past(@alphabet, @book.rules, index, text, position)
    }

    fail :unwritable(Obstacle { char: text.chars[position], position })
  }

  if cheapest.cost.width <= budget { return cheapest }

  narrowest = search(@alphabet, @book, :narrowest, text).min_by(each => each.cost.width)
    else panic("the text can be written")
  if narrowest.cost.width == too_large { fail :overflow }
  if narrowest.cost.width > budget { fail :too_long(narrowest.cost.width) }

  trades = search(@alphabet, @book, :within(budget), text)
  least_damaged(trades) else panic("the narrowest version fits")
}

fn least_damaged(frontier: [Candidate]) -> read Candidate? {
  frontier.min_by(each => (each.cost.penalty, each.cost.width))
}
