// A frontier is a list of the plans for one text that are worth keeping: those that no other plan
// beats. It's in the order that its goal prefers, so that two can be merged in one pass.

import ./alphabet { Alphabet }
import ./passages { Passage }
import ./plans { Change, Plan }
import ./rules { Amount, Rule }

// A total of this much stands for any that's at least as large. Chains that branch can reach it
// with a few dozen rules, and that mustn't stop the search from finding another choice.
pub const too_large = Int.max_value()

pub data Cost { width: Amount, penalty: Amount }

pub fn Cost.plus(self, other: Cost) -> Cost {
  Cost {
    width: @width.saturating_add(other.width),
    penalty: @penalty.saturating_add(other.penalty),
  }
}

// What a plan really costs.
pub spec fn cost_of(
  alphabet: Alphabet,
  rules: [Rule],
  text: Passage,
  start: Int,
  plan: Plan,
) -> Cost {
  Cost {
    width: min(alphabet.width(plan.output(rules, text.chars, start)), too_large),
    penalty: min(plan.penalty(rules), too_large),
  }
}

pub data Candidate { cost: Cost, plan: Plan }

// What a search looks for. The first two keep one plan in a frontier. The last keeps each trade of
// penalty for width that's within a budget.
pub type Goal = cheapest | narrowest | within(Amount)

pub fn Goal.admits(self, cost: Cost) -> Bool {
  match self {
    :cheapest | :narrowest => true
    :within(budget) => cost.width <= budget
  }
}

fn Goal.prefers(self, a: Cost, b: Cost) -> Bool {
  match self {
    :cheapest => (a.penalty, a.width) < (b.penalty, b.width)
    :narrowest | :within(_) => (a.width, a.penalty) < (b.width, b.penalty)
  }
}

// Whether a plan that costs `a` makes one that costs `b` needless, whatever surrounds them.
pub fn Goal.covers(self, a: Cost, b: Cost) -> Bool {
  match self {
    :cheapest => a.penalty <= b.penalty
      and (a.penalty < b.penalty or a.width <= b.width or b.penalty == too_large)
    :narrowest => a.width <= b.width
    :within(_) => a.width <= b.width and a.penalty <= b.penalty
  }
}

// Whether the frontier has a plan that's as good for the goal as one with this cost, if it needs
// one. Of two that are equally cheap the narrower is better, unless their penalties are too large
// to tell apart.
pub spec fn Goal.is_met(self, frontier: [Candidate], cost: Cost) -> Bool {
  match self {
    :cheapest => any each in frontier {
      each.cost.penalty <= cost.penalty
        and if each.cost.penalty == cost.penalty < too_large { each.cost.width <= cost.width }
    }
    :narrowest => any each in frontier { each.cost.width <= cost.width }
    :within(budget) => cost.width > budget or any each in frontier {
      each.cost.width <= cost.width and each.cost.penalty <= cost.penalty
    }
  }
}

pub spec fn is_as_good(goal: Goal, frontier: [Candidate], other: [Candidate]) -> Bool {
  every cost: Cost {
    if goal.is_met(other, cost) { goal.is_met(frontier, cost) }
  }
}

// One way to write the start of a text: keep a character of this width, or use a rule.
pub type Step = keep(Amount) | replace(Replacement)

pub data Replacement { at: Size, rule: Size, penalty: Amount, inner: Candidate }

pub fn Step.cost(self) -> Cost {
  match self {
    :keep(width) => Cost { width, penalty: 0 }
    :replace(how) => how.inner.cost.plus(Cost { width: 0, penalty: how.penalty })
  }
}

pub fn Step.followed_by(self, rest: Plan) -> Plan {
  :replace(how) = self else return rest
  :changed(Frozen.of(Change {
    at: how.at,
    rule: how.rule,
    inner: how.inner.plan,
    leaves_nothing: how.inner.cost.width == 0,
    rest,
  }))
}

// Whether the candidate takes this step, and then follows one of `rests`.
pub spec fn Step.leads_to(self, candidate: Candidate, rests: [Candidate]) -> Bool {
  any rest in rests {
    candidate.cost == @cost().plus(rest.cost) and candidate.plan == @followed_by(rest.plan)
  }
}

// Merges two frontiers: the known plans, and those that take the step and then follow one of
// `rests`. A known plan wins a tie.
pub fn merge(goal: Goal, known: [Candidate], step: Step, rests: [Candidate]) -> List<Candidate> {
  // Nothing is made up.
  claim every each in result {
    goal.admits(each.cost) and (known.has(each) or step.leads_to(each, rests))
  }

  // A plan is dropped only for one that's as good.
  claim is_as_good(goal, result, known)
  claim every rest in rests { goal.is_met(result, step.cost().plus(rest.cost)) }

  step_cost = step.cost()
  var merged = List<Candidate>(), next: Size = 0
  for at, rest in rests {
    // The known plans that have been offered are covered.
    invariant every i in 0..next { goal.is_met(merged, known[i].cost) }

    cost = step_cost.plus(rest.cost)
    while next < known.size and not goal.prefers(cost, known[next].cost) {
      // So are the new ones.
      invariant every i in 0..at { goal.is_met(merged, step_cost.plus(rests[i].cost)) }

      if improves(goal, merged, known[next].cost) { merged.push(known[next]) }
      next += 1
    }

    if improves(goal, merged, cost) {
      merged.push(Candidate { cost, plan: step.followed_by(rest.plan) })
    }
  }

  for at in next..known.size {
    if improves(goal, merged, known[at].cost) { merged.push(known[at]) }
  }

  merged
}

// Plans are offered in order, so if any in the frontier covers this cost, the last one does.
fn improves(goal: Goal, frontier: [Candidate], cost: Cost) -> Bool {
  goal.admits(cost) and not (frontier.last() is some(last) and goal.covers(last.cost, cost))
}
