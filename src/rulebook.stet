// A fitter's rules, indexed so that the search can find those that apply at a position.

import ./alphabet { Alphabet }
import ./passages { Edges, Passage }
import ./rules { Rule, applies, matches }
import ./uses { Minded, Use, minded_by, use_at }

// A rule is known by its index in `rules`, which is its substitution's position in the user's list.
// Any catch-all comes after those.
pub type Rulebook {
  pub readonly rules: List<Rule>,
  by_first_char: Map<Char, List<Size>>,

  // The most characters that one step uses up. It's at least 1, for a character that's kept.
  pub readonly longest_step: Size,

  minded: Minded,
}
  claim @minded == minded_by(@rules)
  claim @longest_step >= 1 and every rule in @rules { rule.from.size() <= @longest_step }
  claim is_indexed(@rules, @by_first_char)
  claim every index, rule in @rules {
    if rule.is_catch_all() { index == @rules.size - 1 }
  }

spec fn is_indexed(rules: [Rule], by_first_char: Map<Char, List<Size>>) -> Bool {
  (every index, rule in rules {
    if rule.from is :exactly(chars) {
      by_first_char.get(chars[0]) is some(indexes) and indexes.has(index)
    }
  })
    and every _, indexes in by_first_char {
      every index in indexes { index < rules.size }
    }
}

// Takes the rules of the substitutions, in the user's order.
pub fn Rulebook.new(take rules: List<Rule>) -> Rulebook {
  proved require every rule in rules { not rule.is_catch_all() }
  claim identical(result.rules, old rules)

  var by_first_char = Map<Char, List<Size>>(), longest_step: Size = 1
  for index, rule in rules {
    longest_step = max(longest_step, rule.from.size())
    if rule.from is :exactly(chars) { by_first_char.get_or_insert(chars[0], []).push(index) }
  }

  minded = Minded { words: rules.any(rule => rule.is_whole_word), digits: false }
  Rulebook { rules, by_first_char, longest_step, minded }
}

// Returns the index of the catch-all's rule, if there is one.
pub fn Rulebook.catch_all(self) -> Size? {
  claim every index, rule in @rules { rule.is_catch_all() == (result == index) }
  claim if result is some(index) { index < @rules.size }

  last = try @rules.last()
  if last.is_catch_all() { @rules.size - 1 } else { none }
}

// The rules of the substitutions, without any catch-all.
pub spec fn Rulebook.listed(self) -> [Rule] { @rules[..(@catch_all() else @rules.size)] }

// Lists a catch-all last, in place of any that's there.
pub fn Rulebook.set_catch_all(edit self, take rule: Rule) {
  proved require rule.is_catch_all()

  is_empty = rule.is_empty_catch_all()
  if @catch_all() is some(index) { @rules[index] = rule } else { @rules.push(rule) }
  @minded.digits = is_empty
}

// Returns the rules that apply at this position, in the order they were listed. It's `inline`
// because every search calls it for every character.
pub inline fn Rulebook.matches_at(self, alphabet: Alphabet, text: Passage, at: Size) -> List<Size> {
  require at < text.chars.size
  claim every index in result { applies(alphabet, @rules, index, text, at) }
  claim every index in 0..@rules.size {
    if applies(alphabet, @rules, index, text, at) { result.has(index) }
  }

  var found = @listed_matches_at(text, at)
  if @catch_all() is some(index)
      and alphabet.width_of(text.chars[at]) is none
      and @rules[index].may_replace(text, at) {
    found.push(index)
  }

  found
}

// The same for the substitutions alone, which are looked up by their first character.
fn Rulebook.listed_matches_at(self, text: Passage, at: Size) -> List<Size> {
  candidates = @by_first_char.get(text.chars[at]) else return []
  rest = text.chars[at..]
  candidates.filter(index => {
    @rules[index].from is :exactly(chars)
      and rest.starts_with(chars)
      and @rules[index].may_replace(text, at)
  })
}

// Returns the use of a rule that matches here. It reads the neighbours only if some rule minds
// them.
pub fn Rulebook.use_of(self, index: Size, text: Passage, at: Size) -> Use {
  proved require matches(@rules, index, text.chars, at)
  claim result == use_at(@rules, index, text, at)

  edges = if @minded.words or @minded.digits {
    @minded.reduce(text.edges_of(at, at + @rules[index].from.size()))
  } else {
    Edges {}
  }

  Use { rule: index, edges }
}
