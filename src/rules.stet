// The user's substitutions, checked and indexed for the search.

// Replacing `from` with `to` adds `penalty` to the damage. An empty `to` deletes it.
pub data Substitution { from: Text, to: Text, penalty: Int }

// Each case holds the position of the substitution in its list.
pub type InvalidSubstitution = empty_from(Int) | negative_penalty(Int)

InvalidSubstitution is Shown {
  fn text(self) -> Text {
    match self {
      :empty_from(index) => "substitution {index} has nothing to replace"
      :negative_penalty(index) => "substitution {index} has a negative penalty"
    }
  }
}

pub type Amount = Int where it >= 0

// A substitution that has been checked, and split into characters.
pub data Rule { from: List<Char>, to: List<Char>, penalty: Amount } where from.size > 0

// A rule is known by its index in `rules`, which is its substitution's position in the user's list.
pub type Rulebook {
  pub readonly rules: List<Rule>,
  by_first_char: Map<Char, List<Size>>,

  // The most characters that one step uses up. It's at least 1, for a character that's kept.
  pub readonly longest_step: Size,
}

pub fn Rulebook.new(substitutions: [Substitution]) -> Rulebook fails InvalidSubstitution {
  var rules = List<Rule>(), by_first_char = Map<Char, List<Size>>(), longest_step: Size = 1
  for index, substitution in substitutions {
    from = substitution.from.char_list()

    // This would match everywhere, and could only add text.
    if from.is_empty() { fail :empty_from(index) }

    // A cycle with a negative penalty would have no least damaged version.
    penalty = Amount.of(substitution.penalty) else fail :negative_penalty(index)

    longest_step = max(longest_step, from.size)
    by_first_char.get_or_insert(from[0], []).push(index)
    rules.push(Rule { from, to: substitution.to.char_list(), penalty })
  }

  Rulebook { rules, by_first_char, longest_step }
}

// Returns the rules whose `from` is in the text at this position, in the order they were listed.
pub fn Rulebook.matches_at(self, text: [Char], at: Size) -> List<Size> {
  require at < text.size

  candidates = @by_first_char.get(text[at]) else return []
  candidates.filter(index => text[at..].starts_with(@rules[index].from))
}

// Returns the rules that match in the text, then those that match in their replacements, and so on.
// A search looks at no others, so a large table costs a short text nothing.
pub fn Rulebook.reachable_from(self, text: [Char]) -> List<Size> {
  var found = Set<Size>(), done: Size = 0
  @add_matches(text, edit found)
  while done < found.size {
    @add_matches(@rules[found.key_at(done)].to, edit found)
    done += 1
  }

  found.keys()
}

fn Rulebook.add_matches(self, text: [Char], edit found: Set<Size>) {
  for at in 0..text.size {
    for index in @matches_at(text, at) { found.add(index) }
  }
}
