// Proves that `expand` needs at most one pass for each use, and one more that finds nothing.
//
// After n passes, if a use's frontier still misses a plan, then n other uses already have plans
// that are as good: a part of a plan costs no more than the whole, and each pass finds one more of
// its parts. So once n is the number of uses, nothing is missed.

part of search

// The number of uses whose frontiers are as good as this cost.
spec fn count_meeting(goal: Goal, expansions: Expansions, reachable: [Use], cost: Cost) -> Int {
  reachable.count(use => goal.is_met(known_for(expansions, use), cost))
}

// Whether each plan that a use's frontier misses is matched by at least this many uses.
spec fn has_advanced(
  alphabet: Alphabet,
  rules: [Rule],
  goal: Goal,
  expansions: Expansions,
  reachable: [Use],
  passes: Int,
) -> Bool {
  every use in reachable {
    use.rule < rules.size and every plan: Plan {
      cost = cost_of(alphabet, rules, use.replacement(rules), 0, plan)
      if plan.writes(alphabet, rules, use.replacement(rules), 0) {
        goal.is_met(known_for(expansions, use), cost)
          or count_meeting(goal, expansions, reachable, cost) >= passes
      }
    }
  }
}

// Whether `later` has all that `earlier` has, and all that a scan with `earlier` would find.
spec fn is_one_pass_on(
  alphabet: Alphabet,
  rules: [Rule],
  goal: Goal,
  earlier: Expansions,
  later: Expansions,
  reachable: [Use],
) -> Bool {
  every use in reachable {
    use.rule < rules.size
      and is_as_good(goal, known_for(later, use), known_for(earlier, use))
      and is_complete(
        alphabet,
        rules,
        goal,
        earlier,
        use.replacement(rules),
        0,
        known_for(later, use),
      )
  }
}

proof fn dearer_is_met_more(
  goal: Goal,
  expansions: Expansions,
  reachable: [Use],
  cheaper: Cost,
  dearer: Cost,
) {
  require cheaper.width <= dearer.width, cheaper.penalty <= dearer.penalty
  claim count_meeting(goal, expansions, reachable, cheaper)
    <= count_meeting(goal, expansions, reachable, dearer)
}

proof fn later_meets_more(
  goal: Goal,
  earlier: Expansions,
  later: Expansions,
  reachable: [Use],
  cost: Cost,
  gainer: Use,
) {
  require every use in reachable {
    is_as_good(goal, known_for(later, use), known_for(earlier, use))
  }

  require reachable.has(gainer)
  require goal.is_met(known_for(later, gainer), cost),
    not goal.is_met(known_for(earlier, gainer), cost)
  claim count_meeting(goal, earlier, reachable, cost) < count_meeting(goal, later, reachable, cost)
}

// A plan that a pass couldn't find has a part that the pass did find. This is by induction on the
// plan.
proof fn finds_a_part(
  alphabet: Alphabet,
  rules: [Rule],
  goal: Goal,
  earlier: Expansions,
  later: Expansions,
  reachable: [Use],
  passes: Int,
  text: Passage,
  start: Int,
  plan: Plan,
) {
  require is_closed(alphabet, reachable, rules), has_matches(alphabet, reachable, rules, text)
  require has_advanced(alphabet, rules, goal, earlier, reachable, passes)
  require is_one_pass_on(alphabet, rules, goal, earlier, later, reachable)
  require plan.writes(alphabet, rules, text, start)
  claim needs_only(alphabet, rules, goal, earlier, text, plan)
    or count_meeting(goal, later, reachable, cost_of(alphabet, rules, text, start, plan)) > passes

  if plan is :changed(change) {
    use = change.use_in(rules, text)
    replacement = use.replacement(rules)
    end = change.at + rules[change.rule].from.size()
    whole = cost_of(alphabet, rules, text, start, plan)
    inner = cost_of(alphabet, rules, replacement, 0, change.inner)
    rest = cost_of(alphabet, rules, text, end, change.rest)
    prove change.inner.writes(alphabet, rules, replacement, 0)
      and change.rest.writes(alphabet, rules, text, end)
    dearer_is_met_more(goal, later, reachable, inner, whole)
    dearer_is_met_more(goal, later, reachable, rest, whole)
    if goal.is_met(known_for(earlier, use), inner) {
      finds_a_part(alphabet, rules, goal, earlier, later, reachable, passes, text, end, change.rest)
    } else if needs_only(alphabet, rules, goal, earlier, replacement, change.inner) {
      later_meets_more(goal, earlier, later, reachable, inner, use)
    } else {
      finds_a_part(
        alphabet,
        rules,
        goal,
        earlier,
        later,
        reachable,
        passes,
        replacement,
        0,
        change.inner,
      )
    }
  }
}

proof fn a_pass_advances(
  alphabet: Alphabet,
  rules: [Rule],
  goal: Goal,
  earlier: Expansions,
  later: Expansions,
  reachable: [Use],
  passes: Int,
) {
  require is_closed(alphabet, reachable, rules)
  require has_advanced(alphabet, rules, goal, earlier, reachable, passes)
  require is_one_pass_on(alphabet, rules, goal, earlier, later, reachable)
  claim has_advanced(alphabet, rules, goal, later, reachable, passes + 1)

  prove every use in reachable {
    every plan: Plan {
      if plan.writes(alphabet, rules, use.replacement(rules), 0) {
        goal.is_met(
          known_for(later, use),
          cost_of(alphabet, rules, use.replacement(rules), 0, plan),
        )
          or count_meeting(
            goal,
            later,
            reachable,
            cost_of(alphabet, rules, use.replacement(rules), 0, plan),
          ) > passes
      }
    }
  } by {
    finds_a_part(
      alphabet,
      rules,
      goal,
      earlier,
      later,
      reachable,
      passes,
      use.replacement(rules),
      0,
      plan,
    )
  }
}

// If a pass improves a use, then there have been fewer passes than there are uses: the plan that
// it missed is matched by that many others.
proof fn improving_is_early(
  alphabet: Alphabet,
  rules: [Rule],
  goal: Goal,
  expansions: Expansions,
  reachable: [Use],
  passes: Int,
  use: Use,
  frontier: [Candidate],
) {
  require has_advanced(alphabet, rules, goal, expansions, reachable, passes)
  require reachable.has(use), use.rule < rules.size
  require is_sound(alphabet, rules, goal, use.replacement(rules), 0, frontier)
  require is_better(goal, frontier, known_for(expansions, use))
  claim passes < reachable.size
}

spec fn is_better(goal: Goal, frontier: [Candidate], other: [Candidate]) -> Bool {
  is_as_good(goal, frontier, other) and any each in frontier { not goal.is_met(other, each.cost) }
}
