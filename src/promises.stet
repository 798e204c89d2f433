// Says what whole words and protected pieces promise, in terms of the characters themselves, and
// proves that `Plan.is_permitted` keeps those promises. It shares no test of a match's place with
// the search, so a slip there makes these proofs fail.

import ./passages { Passage, is_word_char }
import ./plans { Plan }
import ./rules { Rule, matches, minds_neighbours }

spec fn is_word(neighbour: Char?) -> Bool { neighbour is some(char) and is_word_char(char) }

// Whether no whole-word rule is used next to a word character, at any step of a chain. `before` and
// `after` are the text's own neighbours, if it's a replacement that has any.
pub spec fn keeps_words_whole(
  rules: [Rule],
  before: Char?,
  text: [Char],
  after: Char?,
  plan: Plan,
) -> Bool {
  :changed(change) = plan else return true
  if not matches(rules, change.rule, text, change.at) { return false }
  rule = rules[change.rule]
  left = text.get(change.at - 1) else before
  right = text.get(change.at + rule.from.size) else after
  not (rule.is_whole_word and (is_word(left) or is_word(right)))
    and keeps_words_whole(rules, left, rule.to, right, change.inner)
    and keeps_words_whole(rules, before, text, after, change.rest)
}

// Whether no match in the text includes a protected character.
spec fn spares(rules: [Rule], protected: [Bool], plan: Plan) -> Bool {
  :changed(change) = plan else return true
  change.rule < rules.size
    and (every at in change.at..change.at + rules[change.rule].from.size {
      protected.get(at) != true
    })
    and spares(rules, protected, change.rest)
}

// A plan is permitted exactly if it follows those two rules, so the search leaves out no other.
pub proof fn permitted_exactly(
  rules: [Rule],
  before: Char?,
  text: Passage,
  after: Char?,
  plan: Plan,
) {
  require if minds_neighbours(rules) {
    text.edges.word_before == is_word(before) and text.edges.word_after == is_word(after)
  }

  claim plan.is_permitted(rules, text)
    == (keeps_words_whole(rules, before, text.chars, after, plan)
      and spares(rules, text.protected, plan))

  if plan is :changed(change) and matches(rules, change.rule, text.chars, change.at) {
    left = text.chars.get(change.at - 1) else before
    right = text.chars.get(change.at + rules[change.rule].from.size) else after
    replacement = change.use_in(rules, text).replacement(rules)
    permitted_exactly(rules, left, replacement, right, change.inner)
    permitted_exactly(rules, before, text, after, change.rest)
    nothing_to_spare(rules, left, replacement.chars, right, change.inner)
  }
}

proof fn nothing_to_spare(rules: [Rule], before: Char?, text: [Char], after: Char?, plan: Plan) {
  claim if keeps_words_whole(rules, before, text, after, plan) { spares(rules, [], plan) }
}
