// The terms and lemmas that the search's proofs use.

part of search

pub spec fn are_sound(
  alphabet: Alphabet,
  rules: [Rule],
  goal: Goal,
  expansions: Expansions,
) -> Bool {
  every use, frontier in expansions {
    use.rule < rules.size
      and frontier.size > 0
      and is_sound(alphabet, rules, goal, use.replacement(rules), 0, frontier)
  }
}

spec fn known_for(expansions: Expansions, use: Use) -> [Candidate] {
  if expansions.get(use) is some(frontier) { frontier } else { [] }
}

// Whether, for each rule that the plan uses on the text itself, the expansions have as good a way
// to write its replacement as the plan has.
spec fn needs_only(
  alphabet: Alphabet,
  rules: [Rule],
  goal: Goal,
  expansions: Expansions,
  text: Passage,
  plan: Plan,
) -> Bool {
  :changed(change) = plan else return true
  if change.rule >= rules.size { return false }
  use = change.use_in(rules, text)
  inner = cost_of(alphabet, rules, use.replacement(rules), 0, change.inner)
  goal.is_met(known_for(expansions, use), inner)
    and needs_only(alphabet, rules, goal, expansions, text, change.rest)
}

// Whether the frontier is as good as every plan that needs only these expansions.
spec fn is_complete(
  alphabet: Alphabet,
  rules: [Rule],
  goal: Goal,
  expansions: Expansions,
  text: Passage,
  start: Int,
  frontier: [Candidate],
) -> Bool {
  every plan: Plan {
    if plan.writes(alphabet, rules, text, start)
        and needs_only(alphabet, rules, goal, expansions, text, plan) {
      goal.is_met(frontier, cost_of(alphabet, rules, text, start, plan))
    }
  }
}

// Whether another scan of this use's replacement would find nothing better.
pub spec fn is_settled(
  alphabet: Alphabet,
  rules: [Rule],
  goal: Goal,
  expansions: Expansions,
  use: Use,
) -> Bool {
  use.rule < rules.size
    and is_complete(
      alphabet,
      rules,
      goal,
      expansions,
      use.replacement(rules),
      0,
      known_for(expansions, use),
    )
}

// Whether this use's frontier, once it's improved, misses nothing that a scan would now find.
spec fn is_caught_up(
  alphabet: Alphabet,
  rules: [Rule],
  goal: Goal,
  expansions: Expansions,
  improved: Expansions,
  use: Use,
) -> Bool {
  frontier = known_for(if improved.has(use) { improved } else { expansions }, use)
  use.rule < rules.size
    and is_complete(alphabet, rules, goal, expansions, use.replacement(rules), 0, frontier)
}

// Whether the frontier is as good as a step with this cost, followed by any of `rests`.
spec fn has_tried(goal: Goal, step: Cost, rests: [Candidate], frontier: [Candidate]) -> Bool {
  every rest in rests { goal.is_met(frontier, step.plus(rest.cost)) }
}

spec fn has_tried_keeping(
  alphabet: Alphabet,
  goal: Goal,
  char: Char,
  rests: [Candidate],
  frontier: [Candidate],
) -> Bool {
  width = alphabet.width_of(char) else return true
  has_tried(goal, Cost { width, penalty: 0 }, rests, frontier)
}

spec fn has_tried_rule(
  rules: [Rule],
  goal: Goal,
  expansions: Expansions,
  text: Passage,
  at: Size,
  suffixes: [List<Candidate>],
  index: Size,
  frontier: [Candidate],
) -> Bool {
  index < rules.size
    and at + rules[index].from.size() < suffixes.size
    and every inner in known_for(expansions, use_at(rules, index, text, at)) {
      has_tried(
        goal,
        inner.cost.plus(Cost { width: 0, penalty: rules[index].penalty }),
        suffixes[at + rules[index].from.size()],
        frontier,
      )
    }
}

spec fn changes_at(plan: Plan, at: Int) -> Bool { plan is :changed(change) and change.at == at }

// A plan that keeps the character at `at` is a plan for the text after it.
proof fn keeping(alphabet: Alphabet, rules: [Rule], text: Passage, at: Int, plan: Plan) {
  require 0 <= at < text.chars.size
  claim (plan.writes(alphabet, rules, text, at) and not changes_at(plan, at))
    == (plan.writes(alphabet, rules, text, at + 1)
      and alphabet.width_of(text.chars[at]) is not none)
  claim if plan.is_valid(rules, text.chars, at + 1)
      and alphabet.width_of(text.chars[at]) is some(width) {
    cost_of(alphabet, rules, text, at, plan)
      == Cost { width, penalty: 0 }.plus(cost_of(alphabet, rules, text, at + 1, plan))
  }
}

// A plan that uses a rule at `at` is a plan for its replacement, and one for the text after it.
proof fn replacing(alphabet: Alphabet, rules: [Rule], text: Passage, at: Int, plan: Plan) {
  claim if plan is :changed(change)
      and change.at == at
      and applies(alphabet, rules, change.rule, text, at) {
    rule = rules[change.rule]
    end = at + rule.from.size()
    replacement = change.use_in(rules, text).replacement(rules)
    inner = cost_of(alphabet, rules, replacement, 0, change.inner)
    plan.writes(alphabet, rules, text, at)
        == (change.inner.writes(alphabet, rules, replacement, 0)
          and change.rest.writes(alphabet, rules, text, end)
          and (not change.leaves_nothing or inner.width == 0))
      and cost_of(alphabet, rules, text, at, plan)
        == inner
          .plus(Cost { width: 0, penalty: rule.penalty })
          .plus(cost_of(alphabet, rules, text, end, change.rest))
  }
}

// Swapping the end of a plan for one that's as good leaves the whole as good.
proof fn better_rest(
  goal: Goal,
  step: Cost,
  rests: [Candidate],
  rest: Cost,
  frontier: [Candidate],
) {
  require has_tried(goal, step, rests, frontier), goal.is_met(rests, rest)
  claim goal.is_met(frontier, step.plus(rest))
}

// Every plan begins with one of the steps that `frontier_at` tries.
proof fn some_step_begins(
  alphabet: Alphabet,
  book: Rulebook,
  goal: Goal,
  expansions: Expansions,
  text: Passage,
  at: Size,
  suffixes: [List<Candidate>],
  frontier: [Candidate],
  plan: Plan,
) {
  require at < text.chars.size, suffixes.size == text.chars.size + 1
  require every start in at + 1..min(at + 1 + book.longest_step, text.chars.size + 1) {
    is_complete(alphabet, book.rules, goal, expansions, text, start, suffixes[start])
  }

  require has_tried_keeping(alphabet, goal, text.chars[at], suffixes[at + 1], frontier)
  require every index in 0..book.rules.size {
    if applies(alphabet, book.rules, index, text, at) {
      has_tried_rule(book.rules, goal, expansions, text, at, suffixes, index, frontier)
    }
  }

  require plan.writes(alphabet, book.rules, text, at),
    needs_only(alphabet, book.rules, goal, expansions, text, plan)
  claim goal.is_met(frontier, cost_of(alphabet, book.rules, text, at, plan))

  rules = book.rules
  if plan is :changed(change) and change.at == at {
    rule = rules[change.rule]
    end = at + rule.from.size()
    penalty = Cost { width: 0, penalty: rule.penalty }
    inners = known_for(expansions, change.use_in(rules, text))
    rest = cost_of(alphabet, rules, text, end, change.rest)
    prove goal.is_met(suffixes[end], rest)
    prove every each in inners { goal.is_met(frontier, each.cost.plus(penalty).plus(rest)) } by {
      better_rest(goal, each.cost.plus(penalty), suffixes[end], rest, frontier)
    }
  } else {
    // Otherwise it keeps this character.
    keeping(alphabet, rules, text, at, plan)
  }
}

// Once no expansion improves, they're as good as any chain, however long. This is by induction on
// the plan.
pub proof fn settled_is_enough(
  alphabet: Alphabet,
  rules: [Rule],
  goal: Goal,
  expansions: Expansions,
  reachable: [Use],
  text: Passage,
  start: Int,
  plan: Plan,
) {
  require is_closed(alphabet, reachable, rules), has_matches(alphabet, reachable, rules, text)
  require every use in reachable { is_settled(alphabet, rules, goal, expansions, use) }
  require plan.writes(alphabet, rules, text, start)
  claim needs_only(alphabet, rules, goal, expansions, text, plan)

  if plan is :changed(change) {
    replacement = change.use_in(rules, text).replacement(rules)
    end = change.at + rules[change.rule].from.size()
    settled_is_enough(alphabet, rules, goal, expansions, reachable, replacement, 0, change.inner)
    settled_is_enough(alphabet, rules, goal, expansions, reachable, text, end, change.rest)
  }
}

// Whether the two agree on every use that the text offers.
spec fn agree_on(
  alphabet: Alphabet,
  rules: [Rule],
  earlier: Expansions,
  later: Expansions,
  text: Passage,
) -> Bool {
  every at in 0..text.chars.size {
    every index in 0..rules.size {
      if applies(alphabet, rules, index, text, at) {
        use = use_at(rules, index, text, at)
        identical(known_for(earlier, use), known_for(later, use))
      }
    }
  }
}

// A text needn't be scanned again when only the expansions of other uses have changed.
proof fn stays_complete(
  alphabet: Alphabet,
  rules: [Rule],
  goal: Goal,
  earlier: Expansions,
  later: Expansions,
  text: Passage,
  frontier: [Candidate],
) {
  require agree_on(alphabet, rules, earlier, later, text)
  require is_complete(alphabet, rules, goal, earlier, text, 0, frontier)
  claim is_complete(alphabet, rules, goal, later, text, 0, frontier)

  prove every plan: Plan {
    if plan.is_permitted(alphabet, rules, text)
        and needs_only(alphabet, rules, goal, later, text, plan) {
      needs_only(alphabet, rules, goal, earlier, text, plan)
    }
  } by {
    needed_earlier(alphabet, rules, goal, earlier, later, text, plan)
  }
}

proof fn needed_earlier(
  alphabet: Alphabet,
  rules: [Rule],
  goal: Goal,
  earlier: Expansions,
  later: Expansions,
  text: Passage,
  plan: Plan,
) {
  require agree_on(alphabet, rules, earlier, later, text)
  require plan.is_permitted(alphabet, rules, text),
    needs_only(alphabet, rules, goal, later, text, plan)
  claim needs_only(alphabet, rules, goal, earlier, text, plan)

  if plan is :changed(change) {
    needed_earlier(alphabet, rules, goal, earlier, later, text, change.rest)
  }
}
