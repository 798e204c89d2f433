// Compares the package with a model that lists every version of a text.

import fitter { FitError, Fitted, Obstacle, Piece, Scoped, Substitution }
import random
import ./drawing { random_pieces, random_scopes, random_substitutions, random_text }
import ./spans { Entry, Link, Span }
import ./tables { Table }

// The device takes "€" in two units, and the rest of these in one.
const allowed: List<Text> = ["a", "é", "1", "'", ".", "€"]

// What most of the tests draw from.
const writable: List<Text> = ["a", "é", "€"]
const symbols: List<Text> = writable + ["x", "😀"]

fn units(text: Str) -> Int { text.char_count() + text.count("€") }

// Returns each version of the text that the device accepts, with the least penalty that gives it.
// `chain` is what led to this text. No chain has a needless cycle, since leaving that out is no
// wider and costs no more.
fn versions(listed: [Entry], span: Span, chain: [Link] = []) -> Map<Text, Int> {
  var found = Map<Text, Int>()
  if span.text.is_empty() { found[""] = 0 }
  for kept in allowed {
    rest = span.without(kept) else continue
    for tail, penalty in versions(listed, rest, chain) { offer(edit found, kept + tail, penalty) }
  }

  for index, entry in listed {
    (replacement, rest) = span.replaced(entry) else continue
    link = Link { index, before: replacement.before, after: replacement.after }
    if link.repeats(chain, listed) { continue }
    tails = versions(listed, rest, chain)
    for head, head_penalty in versions(listed, replacement, chain + [link]) {
      for tail, tail_penalty in tails {
        offer(edit found, head + tail, entry.substitution.penalty + head_penalty + tail_penalty)
      }
    }
  }

  found
}

fn offer(edit found: Map<Text, Int>, version: Str, penalty: Int) {
  found[version] = min(penalty, found.get(version) else penalty)
}

// The character after the longest start of the text that can be written.
fn obstacle(listed: [Entry], span: Span) -> Obstacle {
  chars = span.text.char_list()
  for position in reverse 0..chars.size {
    if not versions(listed, span.up_to(position)).is_empty() {
      return Obstacle { char: chars[position], position }
    }
  }

  panic("the empty start can be written")
}

// Tries every budget that could matter, and returns the number of different answers that fitted.
fn compare(listed: [Entry], span: Span, fit: fn(Int) -> Fitted fails FitError) -> Int {
  text = span.text
  all = versions(listed, span)
  costs = all.map((version, penalty) => (penalty, units(version)))
  (_, widest_needed) = costs.min() else {
    expect fit(1000) fails :unwritable(found) and found == obstacle(listed, span)
    return 0
  }

  var answers = Set<Text>()
  for budget in -1..=max(widest_needed, units(text)) + 1 {
    (penalty, width) = costs.filter(((_, needed)) => needed <= budget).min() else {
      smallest = costs.map(((_, needed)) => needed).min()
      expect fit(budget) fails :too_long(reported) and reported == smallest
      continue
    }

    answer = fit(budget)
    if all.get(text) == 0 and units(text) <= budget {
      expect answer == Fitted { text, width: units(text), penalty: 0 }
    } else {
      expect answer.penalty == penalty and answer.width == width
      expect all.get(answer.text) == penalty and units(answer.text) == width
    }

    answers.add(answer.text)
  }

  answers.size
}

fn compare_text(table: Table, text: Str) -> Int {
  compare(table.entries, Span.new(text), budget => table.fitter.fit(text, budget))
}

fn compare_pieces(table: Table, pieces: [Piece]) -> Int {
  compare(table.entries, Span.of(pieces), budget => table.fitter.fit_pieces(pieces, budget))
}

// A table of up to `most` substitutions, some of them whole-word.
fn random_table(edit rng: random.Rng, among: [Text], most: Int) -> Table {
  Table.with_scopes(allowed, random_scopes(edit rng, random_substitutions(edit rng, among, most)))
}

test "it agrees with the model on random tables, which have cycles, overlaps and ties" {
  var rng = random.new(1), unwritable = 0, with_trades = 0
  for _ in 0..15_000 {
    table = Table.new(allowed, random_substitutions(edit rng, symbols, most: 6))
    answers = compare_text(table, random_text(edit rng, symbols, rng.below(6)))
    if answers == 0 { unwritable += 1 }
    if answers >= 3 { with_trades += 1 }
  }

  // The tables have to be varied enough to show something.
  expect unwritable >= 1000 and with_trades >= 400
}

test "it agrees with the model on whole words and protected pieces" {
  set_time_limit(120s)
  var rng = random.new(2), unwritable = 0, with_trades = 0
  for _ in 0..15_000 {
    table = random_table(edit rng, symbols, most: 6)
    text = random_text(edit rng, symbols, rng.below(6))
    answers = compare_pieces(table, random_pieces(edit rng, text))
    if answers == 0 { unwritable += 1 }
    if answers >= 3 { with_trades += 1 }
  }

  expect unwritable >= 1000 and with_trades >= 150
}

// A catch-all closes many more cycles, and the model is too slow on those with a larger table.
test "it agrees with the model when there's a catch-all" {
  set_time_limit(120s)
  var rng = random.new(3), unwritable = 0, with_trades = 0
  for _ in 0..10_000 {
    var table = random_table(edit rng, symbols, most: 4)
    to = random_text(edit rng, writable, rng.below(3))
    table.add_catch_all(symbols, to, penalty: rng.below(4))

    text = random_text(edit rng, symbols, rng.below(5))
    answers = compare_text(table, text)
    expect answers > 0
    if answers >= 3 { with_trades += 1 }
    if compare_pieces(table, random_pieces(edit rng, text)) == 0 { unwritable += 1 }
  }

  expect unwritable >= 300 and with_trades >= 300
}

test "it agrees with the model when a catch-all meets digits" {
  set_time_limit(120s)
  replacements: List<Text> = ["1", "€"]
  strays: List<Text> = ["٣", "x", "😀"]
  among = replacements + strays
  var rng = random.new(4), stopped_by_a_digit = 0, with_trades = 0
  for _ in 0..10_000 {
    var table = random_table(edit rng, among, most: 3)
    to = random_text(edit rng, replacements, if rng.below(4) == 0 { 1 } else { 0 })
    table.add_catch_all(among, to, penalty: rng.below(4))

    text = random_text(edit rng, among, rng.below(6))
    answers = compare_text(table, text)
    if answers == 0 { stopped_by_a_digit += 1 }
    if answers >= 2 { with_trades += 1 }
    _ = compare_pieces(table, random_pieces(edit rng, text))
  }

  expect stopped_by_a_digit >= 1000 and with_trades >= 300
}

// Compares tables whose matches are taken from the text or from an earlier replacement, so that
// most of them apply. Each case has two symbols that may be part of a word, and one that may join
// them.
fn compare_on_words(edit rng: random.Rng, parts: [Text], joints: [Text]) {
  var unwritable = 0, with_trades = 0
  for _ in 0..5000 {
    among = [parts, parts, joints].map(kind => random_text(edit rng, kind, 1))
    text = random_text(edit rng, among, 3 + rng.below(3))
    var listed = List<Scoped>(), sources: List<List<Char>> = [text.char_list()]
    for _ in 0..1 + rng.below(3) {
      source = sources[rng.below(sources.size)]
      from = Text.from_chars(source[rng.below(source.size)..].first_items(1 + rng.below(2)))
      to = random_text(edit rng, among, rng.below(4))
      substitution = Substitution { from, to, penalty: rng.below(3) }
      listed.push(
        if rng.below(3) == 0 { :anywhere(substitution) } else { :whole_word(substitution) }
      )
      if not to.is_empty() { sources.push(to.char_list()) }
    }

    var table = Table.with_scopes(allowed, listed)
    if rng.below(3) == 0 { table.add_catch_all(among, "", penalty: 3) }

    answers = compare_pieces(table, random_pieces(edit rng, text))
    if answers == 0 { unwritable += 1 }
    if answers >= 2 { with_trades += 1 }
  }

  expect unwritable >= 500 and with_trades >= 200
}

test "it agrees with the model on names that have apostrophes and soft hyphens" {
  set_time_limit(120s)
  var rng = random.new(5)
  compare_on_words(edit rng, ["a", "x", "1", "\u{301}", "\u{ad}", "€"], ["'", "’"])
}

test "it agrees with the model on numbers that have full stops and commas" {
  set_time_limit(120s)
  var rng = random.new(6)
  compare_on_words(edit rng, ["1", "1", "٣", "a"], [".", ","])
}

// Returns the answer or the failure, in a form that can be compared.
fn outcome(fit: fn() -> Fitted fails FitError) -> Text {
  "{fit()}" catch problem { "{problem}" }
}

test "free pieces give the same answer as the joined text, whatever empty ones are among them" (
  seed: u64,
) {
  var rng = random.new(seed)
  device = random_table(edit rng, symbols, most: 6).fitter
  texts = List.filled_by(rng.below(5), _ => random_text(edit rng, symbols, rng.below(3)))
  pieces = texts.flat_map(text => [Piece.free(text), Piece.protected("")])
  for budget in -1..10 {
    expect outcome(() => device.fit_pieces(pieces, budget))
      == outcome(() => device.fit(texts.join(""), budget))
  }
}
