// Holds `fit` to the tie rule in NOTES.md, with a model that ranks versions as that rule reads.

import fitter { FitError, Fitted, Piece, Substitution }
import random
import ./drawing { random_close_substitutions, random_pieces, random_scopes, random_text }
import ./spans { Entry, Link, Span }
import ./tables { Table }

// The device takes "€" in two units, and the rest of these in one. No table replaces the final
// ones.
const final: List<Text> = ["a", "-"]
const allowed: List<Text> = final + ["c", "€"]

// Half the symbols are letters.
const symbols: List<Text> = allowed + ["w", "#", "y", "%"]

fn replaceable(among: [Text]) -> List<Text> { among.filter(symbol => not final.has(symbol)) }

// `chain` is the number of substitutions in the longest chain. `choices` says what was done at each
// place in the text, in such a way that the smaller of two lists wins a tie.
data Version { text: Text, width: Int, penalty: Int, chain: Int, choices: List<Int> }

fn keeping(char: Str) -> Version {
  Version { text: char, width: if char == "€" { 2 } else { 1 }, penalty: 0, chain: 0, choices: [0] }
}

fn replacing(index: Int, penalty: Int, replacement: Version) -> Version {
  Version {
    ..replacement,
    penalty: penalty + replacement.penalty,
    chain: 1 + replacement.chain,
    choices: [1 + index, replacement.width, replacement.chain] + replacement.choices,
  }
}

fn joined(head: Version, tail: Version) -> Version {
  Version {
    text: head.text + tail.text,
    width: head.width + tail.width,
    penalty: head.penalty + tail.penalty,
    chain: max(head.chain, tail.chain),
    choices: head.choices + tail.choices,
  }
}

// Returns the best version of each width and length of chain. `used` is the chain that led to this
// text. None has a needless cycle, since leaving that out is no wider, no dearer, and shorter.
fn versions(listed: [Entry], span: Span, used: [Link] = []) -> List<Version> {
  if span.text.is_empty() {
    return [Version { text: "", width: 0, penalty: 0, chain: 0, choices: [] }]
  }

  var all = List<Version>()
  for char in allowed {
    rest = span.without(char) else continue
    for tail in versions(listed, rest, used) { all.push(joined(keeping(char), tail)) }
  }

  for index, entry in listed {
    (inner, rest) = span.replaced(entry) else continue
    link = Link { index, before: inner.before, after: inner.after }
    if link.repeats(used, listed) { continue }
    tails = versions(listed, rest, used)
    for replacement in versions(listed, inner, used + [link]) {
      head = replacing(index, entry.substitution.penalty, replacement)
      for tail in tails { all.push(joined(head, tail)) }
    }
  }

  all.sort_by(each => (each.width, each.chain, each.penalty, each.choices[..]))
  all.dedup_by(each => (each.width, each.chain))
  all
}

// Tries the text and the table as they are, and then with some whole words and protected pieces.
fn compare_both(edit rng: random.Rng, substitutions: [Substitution], text: Str) {
  plain = Table.new(allowed, substitutions)
  compare(plain.entries, Span.new(text), budget => plain.fitter.fit(text, budget))

  scoped = Table.with_scopes(allowed, random_scopes(edit rng, substitutions))
  compare_pieces(scoped, random_pieces(edit rng, text))
}

fn compare_pieces(table: Table, pieces: [Piece]) {
  compare(table.entries, Span.of(pieces), budget => table.fitter.fit_pieces(pieces, budget))
}

// Tries each budget that could matter.
fn compare(listed: [Entry], span: Span, fit: fn(Int) -> Fitted fails FitError) {
  all = versions(listed, span)
  cheapest = all.min_by(each => (each.penalty, each.width)) else return
  for budget in 0..=cheapest.width {
    fitting = all.filter(each => each.width <= budget)
    winner = fitting.min_by(each => (each.penalty, each.width, each.choices[..])) else continue
    if fits_as_it_is(span.text, budget) { continue }
    expect fit(budget) == Fitted { text: winner.text, width: winner.width, penalty: winner.penalty }
  }
}

fn fits_as_it_is(text: Str, budget: Int) -> Bool {
  text.chars.all(char => allowed.has("{char}")) and text.char_count() + text.count("€") <= budget
}

// With so few symbols and penalties, ties are common.
test "it picks the model's winner in tables with cycles, many of them free" (seed: u64) {
  var rng = random.new(seed)
  for _ in 0..20 {
    substitutions =
      random_close_substitutions(edit rng, replaceable(symbols), symbols, 4 + rng.below(7))
    compare_both(edit rng, substitutions, random_text(edit rng, symbols, 1 + rng.below(5)))
  }
}

// Each symbol has several ways to become earlier ones, so every plain text can be written.
test "it picks the model's winner where chains are long and offer trades" (seed: u64) {
  var rng = random.new(seed)
  for _ in 0..10 {
    var substitutions = List<Substitution>()
    for level in final.size..symbols.size {
      for _ in 0..1 + rng.below(3) {
        to = random_text(edit rng, symbols[max(0, level - 4)..level], 1 + rng.below(2))
        substitutions.push(Substitution { from: symbols[level], to, penalty: rng.below(3) })
      }
    }

    rng.shuffle(edit substitutions)
    text = random_text(edit rng, replaceable(symbols), 1 + rng.below(6))
    compare_both(edit rng, substitutions, text)
  }
}

// A catch-all closes many more cycles, and the model is too slow on those with a larger table.
test "it picks the model's winner when there's a catch-all, with or without digits" {
  set_time_limit(120s)
  among = each(symbols, allowed + ["w", "٣", "’", ","])
  var rng = random.new(1)
  for _ in 0..10_000 {
    substitutions =
      random_close_substitutions(edit rng, replaceable(among), among, 2 + rng.below(4))
    var table = Table.with_scopes(allowed, random_scopes(edit rng, substitutions))
    to = random_text(edit rng, allowed, [0, 1, 1, 2][rng.below(4)])
    table.add_catch_all(among, to, penalty: rng.below(3))

    text = random_text(edit rng, among, 1 + rng.below(5))
    compare_pieces(table, random_pieces(edit rng, text))
  }
}
