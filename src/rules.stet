// The user's substitutions, checked and indexed for the search.

import ./passages { Passage }

// Replacing `from` with `to` adds `penalty` to the damage. An empty `to` deletes it.
pub data Substitution { from: Text, to: Text, penalty: Int }

// Each case holds the position of the substitution in its list.
pub type InvalidSubstitution = empty_from(Int) | negative_penalty(Int)

InvalidSubstitution is Shown {
  fn text(self) -> Text {
    match self {
      :empty_from(index) => "substitution {index} has nothing to replace"
      :negative_penalty(index) => "substitution {index} has a negative penalty"
    }
  }
}

// Whether this names the first bad substitution, and its fault. An empty `from` is reported first.
pub spec fn InvalidSubstitution.is_first_in(self, substitutions: [Substitution]) -> Bool {
  index =
    substitutions.find_where(each => each.from.is_empty() or each.penalty < 0) else return false
  match self {
    :empty_from(named) => named == index and substitutions[index].from.is_empty()
    :negative_penalty(named) => named == index and not substitutions[index].from.is_empty()
  }
}

pub type Amount = Int where it >= 0

// A substitution that has been checked, and split into characters.
pub data Rule { from: List<Char>, to: List<Char>, penalty: Amount } where from.size > 0

pub fn Rule.replacement(self) -> Passage { Passage { chars: @to } }

// A rule is known by its index in `rules`, which is its substitution's position in the user's list.
pub type Rulebook {
  pub readonly rules: List<Rule>,
  by_first_char: Map<Char, List<Size>>,

  // The most characters that one step uses up. It's at least 1, for a character that's kept.
  pub readonly longest_step: Size,
}
  claim @longest_step >= 1 and every rule in @rules { rule.from.size <= @longest_step }
  claim is_indexed(@rules, @by_first_char)

spec fn is_indexed(rules: [Rule], by_first_char: Map<Char, List<Size>>) -> Bool {
  (every index, rule in rules {
    by_first_char.get(rule.from[0]) is some(indexes) and indexes.has(index)
  })
    and every _, indexes in by_first_char {
      every index in indexes { index < rules.size }
    }
}

pub spec fn Rule.is_for(self, substitution: Substitution) -> Bool {
  @from == substitution.from.char_list()
    and @to == substitution.to.char_list()
    and @penalty == substitution.penalty
}

// Whether there's a rule with this index, and its `from` is in the text at this position.
pub spec fn matches(rules: [Rule], index: Int, text: [Char], at: Int) -> Bool {
  0 <= index < rules.size
    and 0 <= at <= text.size - rules[index].from.size
    and text[at..at + rules[index].from.size] == rules[index].from
}

// Whether the rule matches at this position, and may be used there.
pub spec fn applies(rules: [Rule], index: Int, text: Passage, at: Int) -> Bool {
  matches(rules, index, text.chars, at) and text.is_free(at, at + rules[index].from.size)
}

// Whether the list has every rule that matches anywhere in the text.
pub spec fn has_matches(indexes: [Size], rules: [Rule], text: Passage) -> Bool {
  every at in 0..text.chars.size {
    every index in 0..rules.size {
      if applies(rules, index, text, at) { indexes.has(index) }
    }
  }
}

// Whether the list has every rule that a chain can go on to, from one that's in it.
pub spec fn is_closed(indexes: [Size], rules: [Rule]) -> Bool {
  every index in indexes {
    index < rules.size and has_matches(indexes, rules, rules[index].replacement())
  }
}

// Whether the map lists this rule under every rule that matches in its replacement.
pub spec fn is_listed_as_user(users: Map<Size, List<Size>>, rules: [Rule], user: Size) -> Bool {
  user < rules.size and every at in 0..rules[user].to.size {
    every index in 0..rules.size {
      if applies(rules, index, rules[user].replacement(), at) {
        users.get(index) is some(listed) and listed.has(user)
      }
    }
  }
}

pub fn Rulebook.new(substitutions: [Substitution]) -> Rulebook fails InvalidSubstitution {
  claim fails == substitutions.any(each => each.from.is_empty() or each.penalty < 0)
  claim if fails problem { problem.is_first_in(substitutions) }
  claim if succeeds {
    result.rules.size == substitutions.size
      and every index, rule in result.rules { rule.is_for(substitutions[index]) }
  }

  var rules = List<Rule>(), by_first_char = Map<Char, List<Size>>(), longest_step: Size = 1
  for index, substitution in substitutions {
    invariant rules.size == index and every i, rule in rules { rule.is_for(substitutions[i]) }

    from = substitution.from.char_list()

    // This would match everywhere, and could only add text.
    if from.is_empty() { fail :empty_from(index) }

    // A cycle with a negative penalty would have no least damaged version.
    penalty = Amount.of(substitution.penalty) else fail :negative_penalty(index)

    longest_step = max(longest_step, from.size)
    by_first_char.get_or_insert(from[0], []).push(index)
    rules.push(Rule { from, to: substitution.to.char_list(), penalty })
  }

  Rulebook { rules, by_first_char, longest_step }
}

// Returns the rules that apply at this position, in the order they were listed.
pub fn Rulebook.matches_at(self, text: Passage, at: Size) -> List<Size> {
  require at < text.chars.size
  claim every index in result { applies(@rules, index, text, at) }
  claim every index in 0..@rules.size {
    if applies(@rules, index, text, at) { result.has(index) }
  }

  candidates = @by_first_char.get(text.chars[at]) else return []
  candidates.filter(index => {
    from = @rules[index].from
    text.chars[at..].starts_with(from) and text.is_free(at, at + from.size)
  })
}

// Returns the rules that match in the text, then those that match in their replacements, and so on.
// A search scans the replacements of no others.
pub fn Rulebook.reachable_from(self, text: Passage) -> List<Size> {
  claim has_matches(result, @rules, text) and is_closed(result, @rules)

  var found = Set<Size>(), done: Size = 0
  @add_matches(text, edit found)
  while done < found.size {
    decreases @rules.size - done
    invariant every index in found.keys() { index < @rules.size }
    invariant every i in 0..done {
      has_matches(found.keys(), @rules, @rules[found.keys()[i]].replacement())
    }

    proof pigeonhole_in_range(found.keys(), index => index, 0, @rules.size)
    @add_matches(@rules[found.key_at(done)].replacement(), edit found)
    done += 1
  }

  found.keys()
}

// For each rule, returns those of the given rules in whose replacement it matches.
pub fn Rulebook.users_among(self, indexes: [Size]) -> Map<Size, List<Size>> {
  proved require every index in indexes { index < @rules.size }
  claim every user in indexes { is_listed_as_user(result, @rules, user) }
  claim every _, listed in result {
    every user in listed { indexes.has(user) }
  }

  var users = Map<Size, List<Size>>()
  for done, user in indexes {
    invariant every i in 0..done { is_listed_as_user(users, @rules, indexes[i]) }
    invariant every _, listed in users {
      every each in listed { indexes.has(each) }
    }

    var used = Set<Size>()
    @add_matches(@rules[user].replacement(), edit used)
    for at, index in used.keys() {
      invariant every i in 0..done { is_listed_as_user(users, @rules, indexes[i]) }
      invariant every _, listed in users {
        every each in listed { indexes.has(each) }
      }

      invariant every i in 0..at {
        users.get(used.keys()[i]) is some(listed) and listed.has(user)
      }

      users.get_or_insert(index, []).push(user)
    }
  }

  users
}

fn Rulebook.add_matches(self, text: Passage, edit found: Set<Size>) {
  claim (old found).keys().is_prefix_of(found.keys())
  claim every index in found.keys() { (old found).has(index) or index < @rules.size }
  claim has_matches(found.keys(), @rules, text)

  for at in 0..text.chars.size {
    invariant every earlier in 0..at {
      every index in 0..@rules.size {
        if applies(@rules, index, text, earlier) { found.has(index) }
      }
    }

    found.extend(@matches_at(text, at))
  }
}
