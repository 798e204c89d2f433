// Finds the character that stops a text from being written, whatever the budget.
//
// It goes through the text from its start, and marks each position that some step leads to. The
// search's expansions say which replacements can be written.

part obstacle_proof

import ./alphabet { Alphabet }
import ./chains { is_closed, reachable_from }
import ./passages { Passage }
import ./plans { Change, Plan, is_writable }
import ./rulebook { Rulebook }
import ./rules { Rule, applies }
import ./search { Expansions, are_sound, expand, is_settled, settled_is_enough }
import ./uses { Use, use_at }

// For a text that no plan can write, returns the furthest position that a plan can get to.
pub fn find_obstacle(alphabet: Alphabet, book: Rulebook, text: Passage) -> Size {
  proved require not is_writable(alphabet, book.rules, text)
  claim result < text.chars.size and is_writable(alphabet, book.rules, text.up_to(result))
  claim every end in result + 1..=text.chars.size {
    not is_writable(alphabet, book.rules, text.up_to(end))
  }

  reachable = reachable_from(alphabet, book, text)
  expansions = expand(alphabet, book, :narrowest, reachable)
  prove every use in reachable { knows_writable(alphabet, book.rules, expansions, use) } by {
    settled_knows_writable(alphabet, book.rules, expansions, reachable, use)
  }

  prove Plan.unchanged.writes(alphabet, book.rules, text.up_to(0), 0)
  var is_reached = List.filled(text.chars.size + 1, false), furthest: Size = 0
  is_reached[0] = true
  for at, char in text.chars {
    // There's a mark for each position, and the start is always reached.
    invariant is_reached.size == text.chars.size + 1 and is_reached[0]
    invariant every i in furthest + 1..at { not is_reached[i] }
    invariant every end in 0..=text.chars.size {
      if is_reached[end] { is_writable(alphabet, book.rules, text.up_to(end)) }
    }

    if not is_reached[at] { continue }
    furthest = at
    if alphabet.width_of(char) is not none {
      proof extending_by_char(alphabet, book.rules, text, at)
      is_reached[at + 1] = true
    }

    found = book.matches_at(alphabet, text, at)
    for done, index in found {
      invariant alphabet.width_of(char) is none or is_reached[at + 1]

      // A position is only marked if the text can be written up to it.
      invariant every end in 0..=text.chars.size {
        if is_reached[end] { is_writable(alphabet, book.rules, text.up_to(end)) }
      }

      invariant every i in 0..at {
        if is_reached[i] { has_stepped(alphabet, book.rules, text, is_reached, i) }
      }

      invariant every i in 0..done {
        has_followed(alphabet, book.rules, text, is_reached, at, found[i])
      }

      use = book.use_of(index, text, at)
      prove knows_writable(alphabet, book.rules, expansions, use)
      if expansions.has(use) {
        proof extending_by_rule(alphabet, book.rules, text, at, index)
        is_reached[at + book.rules[index].from.size()] = true
      }
    }
  }

  prove every end in 0..=text.chars.size {
    every plan: Plan {
      if plan.writes(alphabet, book.rules, text.up_to(end), 0) { is_reached[end] }
    }
  } by {
    plan_reaches(alphabet, book.rules, text, is_reached, 0, end, plan)
  }

  furthest
}
