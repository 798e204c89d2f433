// The terms and lemmas that prove which position `find_obstacle` returns.

part of obstacle

// Whether the use has an expansion exactly if its replacement can be written.
spec fn knows_writable(
  alphabet: Alphabet,
  rules: [Rule],
  expansions: Expansions,
  use: Use,
) -> Bool {
  use.rule < rules.size
    and expansions.has(use) == is_writable(alphabet, rules, use.replacement(rules))
}

proof fn settled_knows_writable(
  alphabet: Alphabet,
  rules: [Rule],
  expansions: Expansions,
  reachable: [Use],
  use: Use,
) {
  require is_closed(alphabet, reachable, rules), reachable.has(use)
  require are_sound(alphabet, rules, :narrowest, expansions)
  require every each in reachable { is_settled(alphabet, rules, :narrowest, expansions, each) }
  claim knows_writable(alphabet, rules, expansions, use)

  prove every plan: Plan {
    if plan.writes(alphabet, rules, use.replacement(rules), 0) { expansions.has(use) }
  } by {
    settled_is_enough(
      alphabet,
      rules,
      :narrowest,
      expansions,
      reachable,
      use.replacement(rules),
      0,
      plan,
    )
  }
}

// Whether the position after the rule's `from` is marked, if the rule can be used here.
spec fn has_followed(
  alphabet: Alphabet,
  rules: [Rule],
  text: Passage,
  is_reached: [Bool],
  at: Int,
  index: Size,
) -> Bool {
  if applies(alphabet, rules, index, text, at)
      and is_writable(alphabet, rules, use_at(rules, index, text, at).replacement(rules)) {
    is_reached.get(at + rules[index].from.size()) == true
  } else {
    true
  }
}

// Whether each position that's one step on from this one is marked.
spec fn has_stepped(
  alphabet: Alphabet,
  rules: [Rule],
  text: Passage,
  is_reached: [Bool],
  at: Int,
) -> Bool {
  0 <= at < text.chars.size
    and (alphabet.width_of(text.chars[at]) is none or is_reached.get(at + 1) == true)
    and every index in 0..rules.size { has_followed(alphabet, rules, text, is_reached, at, index) }
}

// A plan for a start of the text only goes through positions that are marked.
proof fn plan_reaches(
  alphabet: Alphabet,
  rules: [Rule],
  text: Passage,
  is_reached: [Bool],
  start: Int,
  end: Int,
  plan: Plan,
) {
  require 0 <= start <= end <= text.chars.size, is_reached.size == text.chars.size + 1
  require every at in 0..text.chars.size {
    if is_reached[at] { has_stepped(alphabet, rules, text, is_reached, at) }
  }

  require is_reached[start], plan.writes(alphabet, rules, text.up_to(end), start)
  claim is_reached[end]
  decreases end - start

  if plan is :changed(change) and change.at == start {
    next = start + rules[change.rule].from.size()
    plan_reaches(alphabet, rules, text, is_reached, next, end, change.rest)
  } else if start < end {
    plan_reaches(alphabet, rules, text, is_reached, start + 1, end, plan)
  }
}

// The changes of one plan, and then those of another.
spec fn joined(first: Plan, second: Plan) -> Plan {
  :changed(change) = first else return second
  :changed(Frozen.of(Change {
    at: change.at,
    rule: change.rule,
    inner: change.inner,
    leaves_nothing: change.leaves_nothing,
    rest: joined(change.rest, second),
  }))
}

proof fn joining(
  alphabet: Alphabet,
  rules: [Rule],
  text: Passage,
  start: Int,
  middle: Int,
  first: Plan,
  second: Plan,
) {
  require 0 <= start <= middle <= text.chars.size
  require first.writes(alphabet, rules, text.up_to(middle), start)
  require second.writes(alphabet, rules, text, middle)
  claim joined(first, second).writes(alphabet, rules, text, start)
  decreases middle - start

  if first is :changed(change) and change.at == start {
    joining(
      alphabet,
      rules,
      text,
      start + rules[change.rule].from.size(),
      middle,
      change.rest,
      second,
    )
  } else if start < middle {
    joining(alphabet, rules, text, start + 1, middle, first, second)
  }
}

// If the text can be written up to a position, and from there on, it all can.
proof fn extending(alphabet: Alphabet, rules: [Rule], text: Passage, at: Size, last: Plan) {
  require at <= text.chars.size, is_writable(alphabet, rules, text.up_to(at))
  require last.writes(alphabet, rules, text, at)
  claim is_writable(alphabet, rules, text)

  prove every first: Plan {
    if first.writes(alphabet, rules, text.up_to(at), 0) { is_writable(alphabet, rules, text) }
  } by {
    joining(alphabet, rules, text, 0, at, first, last)
  }
}

proof fn extending_by_char(alphabet: Alphabet, rules: [Rule], text: Passage, at: Size) {
  require at < text.chars.size, is_writable(alphabet, rules, text.up_to(at))
  require alphabet.width_of(text.chars[at]) is not none
  claim is_writable(alphabet, rules, text.up_to(at + 1))

  extending(alphabet, rules, text.up_to(at + 1), at, :unchanged)
}

proof fn extending_by_rule(
  alphabet: Alphabet,
  rules: [Rule],
  text: Passage,
  at: Size,
  index: Size,
) {
  require applies(alphabet, rules, index, text, at), is_writable(alphabet, rules, text.up_to(at))
  require is_writable(alphabet, rules, use_at(rules, index, text, at).replacement(rules))
  claim is_writable(alphabet, rules, text.up_to(at + rules[index].from.size()))

  longer = text.up_to(at + rules[index].from.size())
  prove every inner: Plan {
    if inner.writes(alphabet, rules, use_at(rules, index, text, at).replacement(rules), 0) {
      is_writable(alphabet, rules, longer)
    }
  } by {
    last = Plan.changed(Frozen.of(Change { at, rule: index, inner, rest: :unchanged }))
    extending(alphabet, rules, longer, at, last)
  }
}

// With a catch-all, a plan can get past any character that's allowed or free, unless the catch-all
// is empty and the character is next to a digit.
pub proof fn catch_all_gets_past(
  alphabet: Alphabet,
  rules: [Rule],
  index: Size,
  text: Passage,
  at: Size,
) {
  require index < rules.size, rules[index].is_catch_all(), alphabet.allows(rules[index].to)
  require at < text.chars.size, is_writable(alphabet, rules, text.up_to(at))
  claim if alphabet.width_of(text.chars[at]) is not none
      or (text.protected.get(at) != true
        and not (rules[index].to.is_empty() and text.edges_of(at, at + 1).touch_a_digit())) {
    is_writable(alphabet, rules, text.up_to(at + 1))
  }

  if alphabet.width_of(text.chars[at]) is not none {
    extending_by_char(alphabet, rules, text, at)
  } else if applies(alphabet, rules, index, text, at) {
    replacement = use_at(rules, index, text, at).replacement(rules)
    prove Plan.unchanged.writes(alphabet, rules, replacement, 0)
    extending_by_rule(alphabet, rules, text, at, index)
  }
}
