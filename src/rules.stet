// A rule is a substitution or a catch-all that has been checked. This says where one may apply.

import ./alphabet { Alphabet }
import ./passages { Passage }
import ./substitutions { InvalidCatchAll, InvalidSubstitution, Substitution }

pub type Amount = Int where it >= 0

// What a rule replaces: these characters, or for the catch-all, any one. `applies` then keeps
// the catch-all to those that the device doesn't allow.
pub type Pattern = exactly(List<Char>) | any_char

// The number of characters in a match.
pub fn Pattern.size(self) -> Size {
  match self {
    :exactly(chars) => chars.size
    :any_char => 1
  }
}

// Only a substitution can be whole-word.
pub data Rule { from: Pattern, to: List<Char>, penalty: Amount, is_whole_word: Bool = false }
  where from.size() > 0 and not (from is :any_char and is_whole_word)

// Checks the substitution that's at this index in the user's list.
pub fn Rule.new(index: Size, substitution: Substitution, is_whole_word: Bool = false) -> Rule
    fails InvalidSubstitution {
  from = substitution.from.char_list()

  // This would match everywhere, and could only add text.
  if from.is_empty() { fail :empty_from(index) }

  // A cycle with a negative penalty would have no least damaged version.
  penalty = Amount.of(substitution.penalty) else fail :negative_penalty(index)

  Rule { from: :exactly(from), to: substitution.to.char_list(), penalty, is_whole_word }
}

// Whether this is the rule that's made from the substitution.
pub spec fn Rule.is_for(self, substitution: Substitution) -> Bool {
  @from is :exactly(chars)
    and chars == substitution.from.char_list()
    and @to == substitution.to.char_list()
    and @penalty == substitution.penalty
}

// Checks a catch-all.
pub fn Rule.catch_all(alphabet: Alphabet, to: Str, penalty: Int) -> Rule fails InvalidCatchAll {
  amount = Amount.of(penalty) else fail :negative_penalty
  chars = to.char_list()
  if chars.first_where(char => alphabet.width_of(char) is none) is some(char) {
    fail :not_allowed(char)
  }

  Rule { from: :any_char, to: chars, penalty: amount }
}

pub fn Rule.is_catch_all(self) -> Bool { @from is :any_char }
pub fn Rule.is_empty_catch_all(self) -> Bool { @is_catch_all() and @to.is_empty() }

// Whether there's a rule with this index, and its `from` is in the text at this position.
pub spec fn matches(rules: [Rule], index: Int, text: [Char], at: Int) -> Bool {
  0 <= index < rules.size
    and 0 <= at <= text.size - rules[index].from.size()
    and match rules[index].from {
      :exactly(chars) => text[at..at + chars.size] == chars
      :any_char => true
    }
}

// Whether the rule matches at this position, and may be used there.
pub spec fn applies(alphabet: Alphabet, rules: [Rule], index: Int, text: Passage, at: Int) -> Bool {
  matches(rules, index, text.chars, at)
    and (not rules[index].is_catch_all() or alphabet.width_of(text.chars[at]) is none)
    and rules[index].may_replace(text, at)
}

// Whether a match at this position is free, and has no neighbour that rules it out.
pub fn Rule.may_replace(self, text: Passage, at: Size) -> Bool {
  end = at + @from.size()
  text.is_free(at, end)
    and not (@is_whole_word and text.edges_of(at, end).touch_a_word())
    and not (@is_empty_catch_all() and text.edges_of(at, end).touch_a_digit())
}
