// Finds the frontier of a text, by dynamic programming.
//
// A scan goes through a text from its end, and builds the frontier for each position from those
// after it. To use a rule it needs the frontier of that rule's replacement, and so the replacements
// are scanned first, over and over, until none of their frontiers improves. That frontier depends
// on the neighbours of the match, so there's one for each Use of a rule.

part passes_proof, search_proof

import ./alphabet { Alphabet }
import ./chains { has_matches, is_closed, reachable_from, users_among }
import ./frontiers { Candidate, Cost, Goal, Replacement, Step, cost_of, is_as_good, merge }
import ./passages { Passage }
import ./plans { Plan }
import ./rulebook { Rulebook }
import ./rules { Rule, applies }
import ./uses { Use, use_at }

// The frontier of a rule's replacement, for each use. One is absent until it can be written.
pub type Expansions = Map<Use, List<Candidate>>

// Whether each plan in the frontier writes the text, costs what it says, and is within any budget.
pub spec fn is_sound(
  alphabet: Alphabet,
  rules: [Rule],
  goal: Goal,
  text: Passage,
  start: Int,
  frontier: [Candidate],
) -> Bool {
  every each in frontier {
    each.plan.writes(alphabet, rules, text, start)
      and each.cost == cost_of(alphabet, rules, text, start, each.plan)
      and goal.admits(each.cost)
  }
}

// Returns the plans that the goal keeps, of all those that write the text in the alphabet.
pub fn search(alphabet: Alphabet, book: Rulebook, goal: Goal, text: Passage) -> List<Candidate> {
  claim is_sound(alphabet, book.rules, goal, text, 0, result)
  claim every plan: Plan {
    if plan.writes(alphabet, book.rules, text, 0) {
      goal.is_met(result, cost_of(alphabet, book.rules, text, 0, plan))
    }
  }

  reachable = reachable_from(alphabet, book, text)
  expansions = expand(alphabet, book, goal, reachable)
  prove every plan: Plan {
    if plan.writes(alphabet, book.rules, text, 0) {
      needs_only(alphabet, book.rules, goal, expansions, text, plan)
    }
  } by {
    settled_is_enough(alphabet, book.rules, goal, expansions, reachable, text, 0, plan)
  }

  scan(alphabet, book, goal, expansions, text)
}

// Returns the frontier of each reachable use's replacement.
//
// As in Bellman-Ford, each pass follows the chains one link further. Going round a cycle never
// helps, so there's at most one pass for each use, and one more that finds nothing.
//
// A pass sees only what earlier passes found. So of two plans that cost the same, the one with the
// shorter chain is found first and stays, whatever order the uses are scanned in.
pub fn expand(alphabet: Alphabet, book: Rulebook, goal: Goal, reachable: [Use]) -> Expansions {
  proved require is_closed(alphabet, reachable, book.rules)
  claim are_sound(alphabet, book.rules, goal, result)
  claim every use in reachable { is_settled(alphabet, book.rules, goal, result, use) }

  users = users_among(alphabet, book, reachable)
  var expansions = Expansions(), stale = Set.of(reachable)
  spec var passes = 0
  while not stale.is_empty() {
    decreases reachable.size + 1 - passes
    invariant stale.is_empty() or passes <= reachable.size
    invariant has_advanced(alphabet, book.rules, goal, expansions, reachable, passes)
    invariant are_sound(alphabet, book.rules, goal, expansions)
    invariant every use in stale.keys() { reachable.has(use) }
    invariant every use in reachable {
      stale.has(use) or is_settled(alphabet, book.rules, goal, expansions, use)
    }

    spec earlier = expansions
    improved = improvements(alphabet, book, goal, expansions, stale.keys())
    prove every use in reachable {
      is_caught_up(alphabet, book.rules, goal, earlier, improved, use)
    }

    prove every use, _ in improved { passes < reachable.size } by {
      improving_is_early(
        alphabet,
        book.rules,
        goal,
        earlier,
        reachable,
        passes,
        use,
        known_for(improved, use),
      )
    }

    // Another scan can only help a replacement in which one of those uses is offered.
    stale.clear()
    for use, frontier in improved {
      invariant are_sound(alphabet, book.rules, goal, expansions)
      invariant every other in stale.keys() { reachable.has(other) }
      invariant stale.is_empty() or passes < reachable.size
      invariant every other: Use {
        identical(
          expansions.get(other),
          if improved.has(other) and not _rest.has(other) {
            improved.get(other)
          } else {
            earlier.get(other)
          },
        )
      }

      invariant every other: Use {
        if improved.has(other) and not _rest.has(other) and users.get(other) is some(affected) {
          every user in affected { stale.has(user) }
        }
      }

      expansions[use] = frontier
      if users.get(use) is some(affected) { stale.extend(affected) }
    }

    prove every use in reachable {
      if not stale.has(use) { is_settled(alphabet, book.rules, goal, expansions, use) }
    } by {
      stays_complete(
        alphabet,
        book.rules,
        goal,
        earlier,
        expansions,
        use.replacement(book.rules),
        known_for(expansions, use),
      )
    }

    proof a_pass_advances(alphabet, book.rules, goal, earlier, expansions, reachable, passes)
    spec passes += 1
  }

  expansions
}

// Scans the replacements of these uses, and returns the new frontier of each that improves.
fn improvements(
  alphabet: Alphabet,
  book: Rulebook,
  goal: Goal,
  expansions: Expansions,
  stale: [Use],
) -> Expansions {
  proved require are_sound(alphabet, book.rules, goal, expansions)
  proved require every use in stale { use.rule < book.rules.size }
  claim are_sound(alphabet, book.rules, goal, result)
  claim every use, frontier in result {
    stale.has(use) and is_better(goal, frontier, known_for(expansions, use))
  }

  claim every use in stale {
    is_caught_up(alphabet, book.rules, goal, expansions, result, use)
  }

  var improved = Expansions()
  for done, use in stale {
    invariant are_sound(alphabet, book.rules, goal, improved)
    invariant every other, frontier in improved {
      stale.has(other) and is_better(goal, frontier, known_for(expansions, other))
    }

    invariant every i in 0..done {
      is_caught_up(alphabet, book.rules, goal, expansions, improved, stale[i])
    }

    invariant every other, _ in improved {
      is_caught_up(alphabet, book.rules, goal, expansions, improved, other)
    }

    found = scan(alphabet, book, goal, expansions, use.replacement(book.rules))
    if found.all(candidate => is_known(goal, expansions, use, candidate.cost)) {
      prove every each in found { goal.is_met(known_for(expansions, use), each.cost) }
      continue
    }

    prove any each in found { not goal.is_met(known_for(expansions, use), each.cost) }

    // A step of no width adds nothing, so this merges the two as they are.
    improved[use] = if expansions.get(use) is some(known) {
      merge(goal, known, :keep(0), found)
    } else {
      found
    }
  }

  improved
}

fn is_known(goal: Goal, expansions: Expansions, use: Use, cost: Cost) -> Bool {
  expansions.get(use) is some(known) and known.any(other => goal.covers(other.cost, cost))
}

// Returns the frontier of a text, using only the expansions that are known so far.
fn scan(
  alphabet: Alphabet,
  book: Rulebook,
  goal: Goal,
  expansions: Expansions,
  text: Passage,
) -> List<Candidate> {
  proved require are_sound(alphabet, book.rules, goal, expansions)
  claim is_sound(alphabet, book.rules, goal, text, 0, result)
  claim is_complete(alphabet, book.rules, goal, expansions, text, 0, result)

  var suffixes = List.filled(text.chars.size + 1, List<Candidate>())
  suffixes[text.chars.size] = [Candidate { cost: Cost { width: 0, penalty: 0 }, plan: :unchanged }]
  for at in reverse 0..text.chars.size {
    // The frontiers that one step can reach miss nothing. Those after them have been dropped.
    invariant every start in at..min(at + book.longest_step, text.chars.size + 1) {
      is_complete(alphabet, book.rules, goal, expansions, text, start, suffixes[start])
    }

    suffixes[at] = frontier_at(alphabet, book, goal, expansions, text, at, suffixes)

    // No earlier step reaches this far. Keeping it would take memory for the text's size squared.
    if book.longest_step <= text.chars.size - at { suffixes[at + book.longest_step] = [] }
  }

  suffixes.swap_remove(0)
}

// Tries each step from this position. Keeping the character comes first, so that it wins a tie.
fn frontier_at(
  alphabet: Alphabet,
  book: Rulebook,
  goal: Goal,
  expansions: Expansions,
  text: Passage,
  at: Size,
  suffixes: [List<Candidate>],
) -> List<Candidate> {
  proved require at < text.chars.size and suffixes.size == text.chars.size + 1
  proved require are_sound(alphabet, book.rules, goal, expansions)
  proved require every start in 0..=text.chars.size {
    is_sound(alphabet, book.rules, goal, text, start, suffixes[start])
  }

  proved require every start in at + 1..min(at + 1 + book.longest_step, text.chars.size + 1) {
    is_complete(alphabet, book.rules, goal, expansions, text, start, suffixes[start])
  }

  claim is_sound(alphabet, book.rules, goal, text, at, result)
  claim is_complete(alphabet, book.rules, goal, expansions, text, at, result)

  var frontier = List<Candidate>()
  if alphabet.width_of(text.chars[at]) is some(width) {
    prove every rest in suffixes[at + 1] {
      rest.plan.writes(alphabet, book.rules, text, at)
        and cost_of(alphabet, book.rules, text, at, rest.plan)
          == Cost { width, penalty: 0 }.plus(rest.cost)
    } by {
      keeping(alphabet, book.rules, text, at, rest.plan)
    }

    frontier = merge(goal, frontier, :keep(width), suffixes[at + 1])
  }

  found = book.matches_at(alphabet, text, at)
  for done, index in found {
    // Each plan so far is real, and each rule so far has been tried.
    invariant is_sound(alphabet, book.rules, goal, text, at, frontier)
    invariant every i in 0..done {
      has_tried_rule(book.rules, goal, expansions, text, at, suffixes, found[i], frontier)
    }

    rule = book.rules[index]
    inners = expansions.get(book.use_of(index, text, at)) else continue
    spec earlier = frontier
    for tried, inner in inners {
      invariant is_as_good(goal, frontier, earlier)
      invariant every i in 0..tried {
        has_tried(
          goal,
          inners[i].cost.plus(Cost { width: 0, penalty: rule.penalty }),
          suffixes[at + rule.from.size()],
          frontier,
        )
      }

      how = Replacement { at, rule: index, penalty: rule.penalty, inner }
      prove every rest in suffixes[at + rule.from.size()] {
        Step.replace(how).followed_by(rest.plan).writes(alphabet, book.rules, text, at)
          and cost_of(alphabet, book.rules, text, at, Step.replace(how).followed_by(rest.plan))
            == Step.replace(how).cost().plus(rest.cost)
      } by {
        replacing(alphabet, book.rules, text, at, Step.replace(how).followed_by(rest.plan))
      }

      frontier = merge(goal, frontier, :replace(how), suffixes[at + rule.from.size()])
    }
  }

  prove every plan: Plan {
    if plan.writes(alphabet, book.rules, text, at)
        and needs_only(alphabet, book.rules, goal, expansions, text, plan) {
      goal.is_met(frontier, cost_of(alphabet, book.rules, text, at, plan))
    }
  } by {
    some_step_begins(alphabet, book, goal, expansions, text, at, suffixes, frontier, plan)
  }

  frontier
}
