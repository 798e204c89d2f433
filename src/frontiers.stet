// A frontier is a list of the plans for one text that are worth keeping: those that no other plan
// beats. It's in the order that its goal prefers, so that two can be merged in one pass.

import ./plans { Change, Plan }
import ./rules { Amount }

// A total of this much stands for any that's at least as large. Chains that branch can reach it
// with a few dozen rules, and that mustn't stop the search from finding another choice.
pub const too_large = Int.max_value()

pub data Cost { width: Amount, penalty: Amount }

fn Cost.plus(self, other: Cost) -> Cost {
  Cost {
    width: @width.saturating_add(other.width),
    penalty: @penalty.saturating_add(other.penalty),
  }
}

pub data Candidate { cost: Cost, plan: Plan }

// What a search looks for. The first two keep one plan in a frontier. The last keeps each trade of
// penalty for width that's within a budget.
pub type Goal = cheapest | narrowest | within(Amount)

fn Goal.admits(self, cost: Cost) -> Bool {
  match self {
    :cheapest | :narrowest => true
    :within(budget) => cost.width <= budget
  }
}

fn Goal.prefers(self, a: Cost, b: Cost) -> Bool {
  match self {
    :cheapest => (a.penalty, a.width) < (b.penalty, b.width)
    :narrowest | :within(_) => (a.width, a.penalty) < (b.width, b.penalty)
  }
}

// Whether a plan that costs `a` makes one that costs `b` needless, whatever surrounds them.
pub fn Goal.covers(self, a: Cost, b: Cost) -> Bool {
  match self {
    :cheapest => a.penalty < b.penalty or (a.penalty == b.penalty and a.width <= b.width)
    :narrowest => a.width <= b.width
    :within(_) => a.width <= b.width and a.penalty <= b.penalty
  }
}

// One way to write the start of a text: keep a character of this width, or use a rule.
pub type Step = keep(Amount) | replace(Replacement)

pub data Replacement { at: Size, rule: Size, penalty: Amount, inner: Candidate }

fn Step.cost(self) -> Cost {
  match self {
    :keep(width) => Cost { width, penalty: 0 }
    :replace(how) => how.inner.cost.plus(Cost { width: 0, penalty: how.penalty })
  }
}

fn Step.followed_by(self, rest: Plan) -> Plan {
  :replace(how) = self else return rest
  :changed(Frozen.of(Change {
    at: how.at,
    rule: how.rule,
    inner: how.inner.plan,
    leaves_nothing: how.inner.cost.width == 0,
    rest,
  }))
}

// Merges two frontiers: the known plans, and those that take the step and then follow one of
// `rests`. A known plan wins a tie.
pub fn merge(goal: Goal, known: [Candidate], step: Step, rests: [Candidate]) -> List<Candidate> {
  step_cost = step.cost()
  var merged = List<Candidate>(), next: Size = 0
  for rest in rests {
    cost = step_cost.plus(rest.cost)
    while next < known.size and not goal.prefers(cost, known[next].cost) {
      if improves(goal, merged, known[next].cost) { merged.push(known[next]) }
      next += 1
    }

    if improves(goal, merged, cost) {
      merged.push(Candidate { cost, plan: step.followed_by(rest.plan) })
    }
  }

  for candidate in known[next..] {
    if improves(goal, merged, candidate.cost) { merged.push(candidate) }
  }

  merged
}

// Plans are offered in order, so if any in the frontier covers this cost, the last one does.
fn improves(goal: Goal, frontier: [Candidate], cost: Cost) -> Bool {
  goal.admits(cost) and not (frontier.last() is some(last) and goal.covers(last.cost, cost))
}
