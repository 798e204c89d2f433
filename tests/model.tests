// Compares the package with a model that lists every version of a text.

import fitter { Alphabet, Fitted, Fitter, Obstacle, Substitution }
import random

// The device takes "a" and "é" in one unit, and "€" in two. It doesn't take the others.
const symbols: List<Text> = ["a", "é", "€", "x", "😀"]

fn units(text: Str) -> Int { text.char_count() + text.count("€") }

// Returns each version of the text that the device accepts, with the least penalty that gives it.
// No chain uses a substitution twice, since leaving out the cycle is no wider and costs no more.
fn versions(substitutions: [Substitution], text: Str) -> Map<Text, Int> {
  var found = Map<Text, Int>()
  if text.is_empty() { found[""] = 0 }
  for kept in ["a", "é", "€"] {
    rest = text.strip_prefix(kept) else continue
    for tail, penalty in versions(substitutions, rest) { offer(edit found, kept + tail, penalty) }
  }

  for index, substitution in substitutions {
    rest = text.strip_prefix(substitution.from) else continue
    tails = versions(substitutions, rest)
    others = substitutions[..index] + substitutions[index + 1..]
    for head, head_penalty in versions(others, substitution.to) {
      for tail, tail_penalty in tails {
        offer(edit found, head + tail, substitution.penalty + head_penalty + tail_penalty)
      }
    }
  }

  found
}

fn offer(edit found: Map<Text, Int>, version: Str, penalty: Int) {
  found[version] = min(penalty, found.get(version) else penalty)
}

// The character after the longest start of the text that can be written.
fn obstacle(substitutions: [Substitution], text: Str) -> Obstacle {
  chars = text.char_list()
  var position = chars.size - 1
  while versions(substitutions, Text.from_chars(chars[..position])).is_empty() { position -= 1 }
  Obstacle { char: chars[position], position }
}

// Tries every budget that could matter, and returns the number of different answers that fitted.
fn compare(substitutions: [Substitution], text: Str) -> Int {
  device = Fitter.new(Alphabet.new("aé", wide: "€"), substitutions)
  all = versions(substitutions, text)
  costs = all.map((version, penalty) => (penalty, units(version)))
  (_, widest_needed) = costs.min() else {
    expect device.fit(text, 1000) fails :unwritable(found)
      and found == obstacle(substitutions, text)
    return 0
  }

  var answers = Set<Text>()
  for budget in -1..=max(widest_needed, units(text)) + 1 {
    (penalty, width) = costs.filter(((_, needed)) => needed <= budget).min() else {
      smallest = costs.map(((_, needed)) => needed).min()
      expect device.fit(text, budget) fails :too_long(reported) and reported == smallest
      continue
    }

    answer = device.fit(text, budget)
    if all.get(text) == 0 and units(text) <= budget {
      expect answer == Fitted { text, width: units(text), penalty: 0 }
    } else {
      expect answer.penalty == penalty and answer.width == width
      expect all.get(answer.text) == penalty and units(answer.text) == width
    }

    answers.add(answer.text)
  }

  answers.size
}

fn random_text(edit rng: random.Rng, size: Int) -> Text {
  var text = ""
  for _ in 0..size { text.add(symbols[rng.below(symbols.size)]) }
  text
}

test "it agrees with the model on random tables, which have cycles, overlaps and ties" {
  var rng = random.new(1), unwritable = 0, with_trades = 0
  for _ in 0..15_000 {
    var substitutions = List<Substitution>()
    for _ in 0..rng.below(7) {
      from = random_text(edit rng, if rng.below(4) == 0 { 2 } else { 1 })
      to = random_text(edit rng, rng.below(3))
      substitutions.push(Substitution { from, to, penalty: rng.below(4) })
    }

    answers = compare(substitutions, random_text(edit rng, rng.below(6)))
    if answers == 0 { unwritable += 1 }
    if answers >= 3 { with_trades += 1 }
  }

  // The tables have to be varied enough to show something.
  expect unwritable >= 1000 and with_trades >= 400
}
