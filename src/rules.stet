// The user's substitutions, checked and indexed for the search.

import ./alphabet { Alphabet }
import ./passages { Edges, Neighbour, Passage }
import ./substitutions { InvalidCatchAll, InvalidSubstitution, Substitution }

pub type Amount = Int where it >= 0

// What a rule replaces: these characters, or for the catch-all, any one. `applies` then keeps
// the catch-all to those that the device doesn't allow.
pub type Pattern = exactly(List<Char>) | any_char

// The number of characters in a match.
pub fn Pattern.size(self) -> Size {
  match self {
    :exactly(chars) => chars.size
    :any_char => 1
  }
}

// A substitution or a catch-all that has been checked, and split into characters.
pub data Rule { from: Pattern, to: List<Char>, penalty: Amount, is_whole_word: Bool = false }
  where from.size() > 0 and not (from is :any_char and is_whole_word)

// Checks the substitution that's at this index in the user's list.
pub fn Rule.new(index: Size, substitution: Substitution, is_whole_word: Bool = false) -> Rule
    fails InvalidSubstitution {
  from = substitution.from.char_list()

  // This would match everywhere, and could only add text.
  if from.is_empty() { fail :empty_from(index) }

  // A cycle with a negative penalty would have no least damaged version.
  penalty = Amount.of(substitution.penalty) else fail :negative_penalty(index)

  Rule { from: :exactly(from), to: substitution.to.char_list(), penalty, is_whole_word }
}

// Checks a catch-all.
pub fn Rule.catch_all(alphabet: Alphabet, to: Str, penalty: Int) -> Rule fails InvalidCatchAll {
  amount = Amount.of(penalty) else fail :negative_penalty
  chars = to.char_list()
  if chars.first_where(char => alphabet.width_of(char) is none) is some(char) {
    fail :not_allowed(char)
  }

  Rule { from: :any_char, to: chars, penalty: amount }
}

pub fn Rule.is_catch_all(self) -> Bool { @from is :any_char }
fn Rule.is_empty_catch_all(self) -> Bool { @is_catch_all() and @to.is_empty() }

// The kinds of neighbour that rule out some rule in a table.
pub data Minded { words: Bool, digits: Bool }

pub spec fn minded_by(rules: [Rule]) -> Minded {
  Minded {
    words: rules.any(rule => rule.is_whole_word),
    digits: rules.any(rule => rule.is_empty_catch_all()),
  }
}

// Keeps only what the table can tell apart, so that no replacement is searched twice for neighbours
// that make no difference to it.
fn Minded.reduce(self, edges: Edges) -> Edges {
  Edges { before: @reduce_one(edges.before), after: @reduce_one(edges.after) }
}

fn Minded.reduce_one(self, neighbour: Neighbour) -> Neighbour {
  match neighbour {
    :digit if @digits => :digit
    :digit | :word if @words => :word
    else => :other
  }
}

// A rule, and the neighbours of its match. Together they decide what its replacement can become.
pub data Use { rule: Size, edges: Edges }

pub fn Use.replacement(self, rules: [Rule]) -> Passage {
  proved require @rule < rules.size

  Passage { chars: rules[@rule].to, edges: @edges }
}

// A rule is known by its index in `rules`, which is its substitution's position in the user's list.
// Any catch-all comes after those.
pub type Rulebook {
  pub readonly rules: List<Rule>,
  by_first_char: Map<Char, List<Size>>,

  // The most characters that one step uses up. It's at least 1, for a character that's kept.
  pub readonly longest_step: Size,

  minded: Minded,
}
  claim @minded == minded_by(@rules)
  claim @longest_step >= 1 and every rule in @rules { rule.from.size() <= @longest_step }
  claim is_indexed(@rules, @by_first_char)
  claim every index, rule in @rules {
    if rule.is_catch_all() { index == @rules.size - 1 }
  }

// Returns the index of the catch-all's rule, if there is one.
pub fn Rulebook.catch_all(self) -> Size? {
  last = try @rules.last()
  if last.is_catch_all() { @rules.size - 1 } else { none }
}

spec fn is_indexed(rules: [Rule], by_first_char: Map<Char, List<Size>>) -> Bool {
  (every index, rule in rules {
    if rule.from is :exactly(chars) {
      by_first_char.get(chars[0]) is some(indexes) and indexes.has(index)
    }
  })
    and every _, indexes in by_first_char {
      every index in indexes { index < rules.size }
    }
}

pub spec fn Rule.is_for(self, substitution: Substitution) -> Bool {
  @from is :exactly(chars)
    and chars == substitution.from.char_list()
    and @to == substitution.to.char_list()
    and @penalty == substitution.penalty
}

// The rules of the substitutions, without any catch-all.
pub spec fn Rulebook.listed(self) -> [Rule] { @rules[..(@catch_all() else @rules.size)] }

// Whether there's a rule with this index, and its `from` is in the text at this position.
pub spec fn matches(rules: [Rule], index: Int, text: [Char], at: Int) -> Bool {
  0 <= index < rules.size
    and 0 <= at <= text.size - rules[index].from.size()
    and match rules[index].from {
      :exactly(chars) => text[at..at + chars.size] == chars
      :any_char => true
    }
}

// Whether the rule matches at this position, and may be used there.
pub spec fn applies(alphabet: Alphabet, rules: [Rule], index: Int, text: Passage, at: Int) -> Bool {
  matches(rules, index, text.chars, at)
    and (not rules[index].is_catch_all() or alphabet.width_of(text.chars[at]) is none)
    and rules[index].may_replace(text, at)
}

// Whether a match at this position is free, and has no neighbour that rules it out.
fn Rule.may_replace(self, text: Passage, at: Size) -> Bool {
  end = at + @from.size()
  text.is_free(at, end)
    and not (@is_whole_word and text.edges_of(at, end).touch_a_word())
    and not (@is_empty_catch_all() and text.edges_of(at, end).touch_a_digit())
}

// The use of a rule that matches at this position.
pub spec fn use_at(rules: [Rule], index: Size, text: Passage, at: Size) -> Use {
  if not matches(rules, index, text.chars, at) { return Use { rule: index, edges: Edges {} } }

  edges = text.edges_of(at, at + rules[index].from.size())
  Use { rule: index, edges: minded_by(rules).reduce(edges) }
}

pub fn Rulebook.new(take rules: List<Rule>) -> Rulebook {
  proved require every rule in rules { not rule.is_catch_all() }
  claim identical(result.rules, old rules)

  var by_first_char = Map<Char, List<Size>>(), longest_step: Size = 1
  for index, rule in rules {
    longest_step = max(longest_step, rule.from.size())
    if rule.from is :exactly(chars) { by_first_char.get_or_insert(chars[0], []).push(index) }
  }

  minded = Minded { words: rules.any(rule => rule.is_whole_word), digits: false }
  Rulebook { rules, by_first_char, longest_step, minded }
}

// Lists a catch-all last, in place of any that's there.
pub fn Rulebook.set_catch_all(edit self, take rule: Rule) {
  proved require rule.is_catch_all()

  is_empty = rule.is_empty_catch_all()
  if @catch_all() is some(index) { @rules[index] = rule } else { @rules.push(rule) }
  @minded.digits = is_empty
}

// Returns the rules that apply at this position, in the order they were listed. It's `inline`
// because every search calls it for every character.
pub inline fn Rulebook.matches_at(self, alphabet: Alphabet, text: Passage, at: Size) -> List<Size> {
  require at < text.chars.size
  claim every index in result { applies(alphabet, @rules, index, text, at) }
  claim every index in 0..@rules.size {
    if applies(alphabet, @rules, index, text, at) { result.has(index) }
  }

  var found = @listed_matches_at(text, at)
  if @catch_all() is some(index)
      and alphabet.width_of(text.chars[at]) is none
      and @rules[index].may_replace(text, at) {
    found.push(index)
  }

  found
}

// The same for the substitutions alone, which are looked up by their first character.
fn Rulebook.listed_matches_at(self, text: Passage, at: Size) -> List<Size> {
  candidates = @by_first_char.get(text.chars[at]) else return []
  rest = text.chars[at..]
  candidates.filter(index => {
    @rules[index].from is :exactly(chars)
      and rest.starts_with(chars)
      and @rules[index].may_replace(text, at)
  })
}

pub fn Rulebook.use_of(self, index: Size, text: Passage, at: Size) -> Use {
  proved require matches(@rules, index, text.chars, at)
  claim result == use_at(@rules, index, text, at)

  edges = if @minded.words or @minded.digits {
    @minded.reduce(text.edges_of(at, at + @rules[index].from.size()))
  } else {
    Edges {}
  }

  Use { rule: index, edges }
}
