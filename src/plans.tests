import ./helpers { rule }

fn change(at: Size, index: Size, inner: Plan = :unchanged, rest: Plan = :unchanged) -> Plan {
  :changed(Frozen.of(Change { at, rule: index, inner, rest }))
}

const listed: List<Rule> = [rule("€", "EUR"), rule("U", ""), rule("...", "…"), rule("x", "x")]

test "the text around each change is kept" {
  expect apply(listed, "5€ or...".char_list(), :unchanged) == "5€ or...".char_list()
  expect apply(listed, "5€ or...!".char_list(), change(1, 0, rest: change(5, 2)))
    == "5EUR or…!".char_list()
}

test "a replacement is changed in its turn" {
  expect apply(listed, "€€".char_list(), change(0, 0, inner: change(1, 1), rest: change(1, 0)))
    == "EREUR".char_list()
}

test "a chain can be deeper than the call stack" {
  var plan = Plan.unchanged
  for _ in 0..300_000 { plan = change(0, 3, inner: plan) }
  expect apply(listed, "xy".char_list(), plan) == "xy".char_list()
}
