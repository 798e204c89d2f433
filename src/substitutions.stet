// Substitutions as the user lists them, and what can be wrong with one or with a catch-all.

import ./alphabet { Alphabet }

// Replacing `from` with `to` adds `penalty` to the damage. An empty `to` deletes it.
// A new field would break callers' patterns, even if it had a default.
pub data Substitution { from: Text, to: Text, penalty: Int }

// A substitution, and where it may apply. A whole word has no word character next to it, such as a
// letter, or an apostrophe inside a name. README.md lists them.
pub type Scoped = anywhere(Substitution) | whole_word(Substitution)

pub fn Scoped.substitution(self) -> Substitution {
  match self {
    :anywhere(substitution) | :whole_word(substitution) => substitution
  }
}

// Each case holds the position of the substitution in its list.
pub type InvalidSubstitution = empty_from(Int) | negative_penalty(Int)

InvalidSubstitution is Shown {
  fn text(self) -> Text {
    match self {
      :empty_from(index) => "substitution {index} has nothing to replace"
      :negative_penalty(index) => "substitution {index} has a negative penalty"
    }
  }
}

// Whether a list that has this substitution is refused.
pub spec fn is_bad(substitution: Substitution) -> Bool {
  substitution.from.is_empty() or substitution.penalty < 0
}

// Whether this names the first bad substitution, and its fault. An empty `from` is reported first.
pub spec fn InvalidSubstitution.is_first_in(self, substitutions: [Substitution]) -> Bool {
  index = substitutions.find_where(each => is_bad(each)) else return false
  match self {
    :empty_from(named) => named == index and substitutions[index].from.is_empty()
    :negative_penalty(named) => named == index and not substitutions[index].from.is_empty()
  }
}

pub type InvalidCatchAll =
  | negative_penalty
  // The first character of its replacement that the device doesn't allow.
  | not_allowed(Char)

InvalidCatchAll is Shown {
  fn text(self) -> Text {
    match self {
      :negative_penalty => "the catch-all has a negative penalty"
      :not_allowed(char) => {
        "the catch-all has U+{Int(char).hex(4).upper_ascii()}, which isn't in the alphabet"
      }
    }
  }
}

// Whether this names the catch-all's fault. A negative penalty is reported first.
pub spec fn InvalidCatchAll.describes(self, alphabet: Alphabet, to: [Char], penalty: Int) -> Bool {
  match self {
    :negative_penalty => penalty < 0
    :not_allowed(char) => penalty >= 0
      and to.find_where(each => alphabet.width_of(each) is none) is some(at)
      and to[at] == char
  }
}
