// A plan is one choice of substitutions for a text, from some position to its end.

import ./rules { Rule }

// The search holds many plans that end alike, so they share their changes.
pub type Plan = unchanged | changed(Frozen<Change>)

// The first substitution that a plan makes. The text before it is kept.
pub data Change {
  at: Size,
  rule: Size,

  // What becomes of the rule's `to`. This is how substitutions form chains.
  inner: Plan,

  // True only if `inner` deletes everything. It's then skipped, since chains that branch can take
  // exponentially many steps to write nothing.
  leaves_nothing: Bool = false,

  // What becomes of the text after the rule's `from`.
  rest: Plan,
}

// The end of a text or of a replacement, which has yet to be written.
type Part { text: [Char], start: Size, plan: Plan }

// Returns the text with the plan's changes made. It keeps its own stack, so that a chain can be of
// any length.
pub fn apply(rules: [Rule], text: [Char], plan: Plan) -> List<Char> {
  var written = List<Char>()
  var pending: List<Part> = [Part { text, start: 0, plan }]
  while pending.pop() is some(part) {
    match part.plan {
      :unchanged => written.extend(part.text[part.start..])
      :changed(change) => {
        rule = rules[change.rule]
        written.extend(part.text[part.start..change.at])
        pending.push(Part { text: part.text, start: change.at + rule.from.size, plan: change.rest })
        if not change.leaves_nothing {
          pending.push(Part { text: rule.to, start: 0, plan: change.inner })
        }
      }
    }
  }

  written
}
