fn rule(from: Str, to: Str) -> Rule {
  Rule { from: from.char_list(), to: to.char_list(), penalty: 1 }
}

fn change(at: Size, index: Size, inner: Plan = :unchanged, rest: Plan = :unchanged) -> Plan {
  :changed(Frozen.of(Change { at, rule: index, inner, rest }))
}

fn applied(text: Str, plan: Plan) -> Text {
  rules = [rule("€", "EUR"), rule("U", ""), rule("...", "…"), rule("x", "x")]
  Text.from_chars(apply(rules, text.char_list(), plan))
}

test "the text around each change is kept" {
  expect applied("5€ or...", :unchanged) == "5€ or..."
  expect applied("5€ or...!", change(1, 0, rest: change(5, 2))) == "5EUR or…!"
}

test "a replacement is changed in its turn" {
  expect applied("€€", change(0, 0, inner: change(1, 1), rest: change(1, 0))) == "EREUR"
}

test "a chain can be deeper than the call stack" {
  var plan = Plan.unchanged
  for _ in 0..300_000 { plan = change(0, 3, inner: plan) }
  expect applied("xy", plan) == "xy"
}
