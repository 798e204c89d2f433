// The terms and lemmas that the search's proofs use.

part of search

spec fn are_sound(alphabet: Alphabet, rules: [Rule], goal: Goal, expansions: Expansions) -> Bool {
  every index, frontier in expansions {
    index < rules.size and is_sound(alphabet, rules, goal, rules[index].to, 0, frontier)
  }
}

spec fn changes_at(plan: Plan, at: Int) -> Bool { plan is :changed(change) and change.at == at }

// Joining two texts joins what's true of them.
proof fn joining(alphabet: Alphabet, a: [Char], b: [Char]) {
  claim alphabet.allows(a + b) == (alphabet.allows(a) and alphabet.allows(b))
  claim alphabet.width(a + b) == alphabet.width(a) + alphabet.width(b)
}

// A plan that keeps the character at `at` is a plan for the text after it.
proof fn keeping(alphabet: Alphabet, rules: [Rule], text: [Char], at: Int, plan: Plan) {
  require 0 <= at < text.size
  claim (plan.writes(alphabet, rules, text, at) and not changes_at(plan, at))
    == (plan.writes(alphabet, rules, text, at + 1) and alphabet.width_of(text[at]) is not none)
  claim if plan.is_valid(rules, text, at + 1) and alphabet.width_of(text[at]) is some(width) {
    cost_of(alphabet, rules, text, at, plan)
      == Cost { width, penalty: 0 }.plus(cost_of(alphabet, rules, text, at + 1, plan))
  }

  prove plan.is_valid(rules, text, at + 1)
    == (plan.is_valid(rules, text, at) and not changes_at(plan, at))

  if plan.is_valid(rules, text, at + 1) {
    prove plan.output(rules, text, at) == [text[at]] + plan.output(rules, text, at + 1)
    joining(alphabet, [text[at]], plan.output(rules, text, at + 1))
  }
}

// A plan that uses a rule at `at` is a plan for its replacement, and one for the text after it.
proof fn replacing(alphabet: Alphabet, rules: [Rule], text: [Char], at: Int, plan: Plan) {
  claim if plan is :changed(change) and change.at == at and matches(rules, change.rule, text, at) {
    rule = rules[change.rule]
    end = at + rule.from.size
    inner = cost_of(alphabet, rules, rule.to, 0, change.inner)
    plan.writes(alphabet, rules, text, at)
        == (change.inner.writes(alphabet, rules, rule.to, 0)
          and change.rest.writes(alphabet, rules, text, end)
          and (not change.leaves_nothing or inner.width == 0))
      and cost_of(alphabet, rules, text, at, plan)
        == inner
          .plus(Cost { width: 0, penalty: rule.penalty })
          .plus(cost_of(alphabet, rules, text, end, change.rest))
  }

  if plan is :changed(change) and change.at == at and matches(rules, change.rule, text, at) {
    rule = rules[change.rule]
    head = change.inner.output(rules, rule.to, 0)
    tail = change.rest.output(rules, text, at + rule.from.size)
    prove plan.output(rules, text, at) == head + tail
    joining(alphabet, head, tail)
  }
}
