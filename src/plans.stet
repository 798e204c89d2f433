// A plan is one choice of substitutions for a text, from some position to its end.

import ./alphabet { Alphabet }
import ./passages { Passage }
import ./rules { Rule, applies, matches }
import ./uses { Use, use_at }

// The search holds many plans that end alike, so they share their changes.
pub type Plan = unchanged | changed(Frozen<Change>)

// The first substitution that a plan makes. The text before it is kept.
pub data Change {
  at: Size,
  rule: Size,

  // What becomes of the rule's `to`. This is how substitutions form chains.
  inner: Plan,

  // True only if `inner` deletes everything. It's then skipped, since chains that branch can take
  // exponentially many steps to write nothing.
  leaves_nothing: Bool = false,

  // What becomes of the text after the rule's `from`.
  rest: Plan,
}

pub spec fn Change.use_in(self, rules: [Rule], text: Passage) -> Use {
  use_at(rules, @rule, text, @at)
}

// The next four functions say what a plan means, and the package's claims rest on them.

// Whether each change uses a listed rule where it matches, and they're in order and don't overlap.
pub spec fn Plan.is_valid(self, rules: [Rule], text: [Char], start: Int) -> Bool {
  :changed(change) = self else return 0 <= start <= text.size
  if not (0 <= start <= change.at and matches(rules, change.rule, text, change.at)) { return false }
  rule = rules[change.rule]
  change.inner.is_valid(rules, rule.to, 0)
    and change.rest.is_valid(rules, text, change.at + rule.from.size())
    and (not change.leaves_nothing or change.inner.output(rules, rule.to, 0).size == 0)
}

// Whether each change is made where its rule may be used.
pub spec fn Plan.is_permitted(self, alphabet: Alphabet, rules: [Rule], text: Passage) -> Bool {
  :changed(change) = self else return true
  applies(alphabet, rules, change.rule, text, change.at)
    and change.inner.is_permitted(alphabet, rules, change.use_in(rules, text).replacement(rules))
    and change.rest.is_permitted(alphabet, rules, text)
}

// What a valid plan makes of the text from `start` on.
pub spec fn Plan.output(self, rules: [Rule], text: [Char], start: Int) -> [Char] {
  if not (0 <= start <= text.size) { return [] }
  :changed(change) = self else return text[start..]
  if not (start <= change.at and matches(rules, change.rule, text, change.at)) { return [] }
  rule = rules[change.rule]
  text[start..change.at]
    + change.inner.output(rules, rule.to, 0)
    + change.rest.output(rules, text, change.at + rule.from.size())
}

// The sum of the penalties of every rule that a valid plan uses, each time that it uses it.
pub spec fn Plan.penalty(self, rules: [Rule]) -> Int {
  claim result >= 0

  :changed(change) = self else return 0
  if change.rule >= rules.size { return 0 }
  rules[change.rule].penalty + change.inner.penalty(rules) + change.rest.penalty(rules)
}

// Whether the plan is valid and permitted, and leaves only characters that the device accepts.
pub spec fn Plan.writes(
  self,
  alphabet: Alphabet,
  rules: [Rule],
  text: Passage,
  start: Int,
) -> Bool {
  @is_valid(rules, text.chars, start)
    and @is_permitted(alphabet, rules, text)
    and alphabet.allows(@output(rules, text.chars, start))
}

pub spec fn is_writable(alphabet: Alphabet, rules: [Rule], text: Passage) -> Bool {
  any plan: Plan { plan.writes(alphabet, rules, text, 0) }
}

// The end of a text or of a replacement, which has yet to be written.
type Part { text: [Char], start: Size, plan: Plan }

// Returns the text with the plan's changes made. It keeps its own stack, so that a chain can be of
// any length.
pub fn apply(rules: [Rule], text: [Char], plan: Plan) -> List<Char> {
  proved require plan.is_valid(rules, text, 0)
  claim result == plan.output(rules, text, 0)

  var written = List<Char>()
  var pending: List<Part> = [Part { text, start: 0, plan }]
  while pending.pop() is some(part) {
    decreases pending.sum(each => each.plan.part_count())
    invariant every each in pending { each.plan.is_valid(rules, each.text, each.start) }
    invariant written + unwritten(rules, pending) == plan.output(rules, text, 0)

    match part.plan {
      :unchanged => written.extend(part.text[part.start..])
      :changed(change) => {
        rule = rules[change.rule]
        written.extend(part.text[part.start..change.at])
        pending.push(Part {
          text: part.text,
          start: change.at + rule.from.size(),
          plan: change.rest,
        })

        if not change.leaves_nothing {
          pending.push(Part { text: rule.to, start: 0, plan: change.inner })
        }
      }
    }
  }

  written
}

spec fn unwritten(rules: [Rule], pending: [Part]) -> [Char] {
  top = pending.last() else return []
  top.plan.output(rules, top.text, top.start) + unwritten(rules, pending[..pending.size - 1])
}

// The most parts that `apply` takes from its stack to carry out a plan.
spec fn Plan.part_count(self) -> Int {
  claim result >= 1

  :changed(change) = self else return 1
  1 + change.inner.part_count() + change.rest.part_count()
}
