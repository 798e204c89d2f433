// Rewrites text for a device with a limited character set, choosing the least damaging
// substitutions that fit a length budget.

pub module

import ./src/alphabet as alphabets
import ./src/frontiers { Candidate, too_large }
import ./src/plans
import ./src/rules { Rulebook }
import ./src/search { obstacle, search }

pub type Alphabet = alphabets.Alphabet
pub type Substitution = rules.Substitution
pub type InvalidSubstitution = rules.InvalidSubstitution

// A device's alphabet and substitutions. Make it once, and use it for any number of texts.
pub type Fitter { alphabet: Alphabet, book: Rulebook }

// A version of a text, the units that it takes, and the total penalty of its substitutions.
pub data Fitted { text: Text, width: Int, penalty: Int }

pub type FitError =
  // The text can be written, but not within the budget. This is the smallest that would work.
  | too_long(Int)
  // No budget would work.
  | unwritable(Obstacle)
  // The least penalty or the smallest budget is too large for an Int.
  | overflow

// The first character that no choice of substitutions gets past. The position counts characters
// from 0, and not bytes.
pub data Obstacle { char: Char, position: Int }

FitError is Shown {
  fn text(self) -> Text {
    match self {
      :too_long(smallest) => "the text needs a budget of at least {smallest}"
      :unwritable(Obstacle { char, position }) => {
        "U+{Int(char).hex(4).upper_ascii()} at position {position} can't be written in the alphabet"
      }
      :overflow => "the text's penalty or width is too large to count"
    }
  }
}

pub fn Fitter.new(take alphabet: Alphabet, substitutions: [Substitution]) -> Fitter
    fails InvalidSubstitution {
  Fitter { alphabet, book: Rulebook.new(substitutions) }
}

// Returns the version of the text with the least total penalty, of those that use only the alphabet
// and take at most `budget` units. Text that already does comes back unchanged.
pub fn Fitter.fit(self, text: Str, budget: Int) -> Fitted fails FitError {
  // The search might trade this for a narrower version, if a substitution has no penalty.
  if @alphabet.measure(text) is some(width) and width <= budget {
    return Fitted { text, width, penalty: 0 }
  }

  chars = text.char_list()
  best = @choose(chars, min(budget, too_large - 1))
  if best.cost.penalty == too_large { fail :overflow }

  Fitted {
    text: Text.from_chars(plans.apply(@book.rules, chars, best.plan)),
    width: best.cost.width,
    penalty: best.cost.penalty,
  }
}

// The first two searches take linear time, and settle the matter unless the budget forces a trade.
fn Fitter.choose(self, text: [Char], budget: Int) -> Candidate fails FitError {
  [cheapest] = search(@alphabet, @book, :cheapest, text) else {
    position = obstacle(@alphabet, @book, text)
    fail :unwritable(Obstacle { char: text[position], position })
  }

  if cheapest.cost.width <= budget { return cheapest }

  [narrowest] = search(@alphabet, @book, :narrowest, text) else panic("the text can be written")
  if narrowest.cost.width == too_large { fail :overflow }
  if narrowest.cost.width > budget { fail :too_long(narrowest.cost.width) }

  trades = search(@alphabet, @book, :within(budget), text)
  trades.min_by(trade => trade.cost.penalty) else panic("the narrowest version fits")
}
