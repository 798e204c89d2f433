// Each pair is a width and a penalty.
fn frontier(pairs: [(Amount, Amount)]) -> List<Candidate> {
  pairs.map(((width, penalty)) => Candidate { cost: Cost { width, penalty }, plan: :unchanged })
}

fn replacement(width: Amount, penalty: Amount) -> Step {
  :replace(Replacement { at: 0, rule: 0, penalty, inner: frontier([(width, 0)])[0] })
}

test "a merge keeps only the trades that are worthwhile and within the budget" {
  known = frontier([(1, 9), (3, 6), (5, 2), (7, 1)])
  rests = frontier([(1, 9), (2, 5), (3, 4), (5, 0)])
  expect merge(:within(6), known, :keep(1), rests)
    == frontier([(1, 9), (3, 5), (4, 4), (5, 2), (6, 0)])
  expect merge(:within(2), [], :keep(1), rests) == frontier([(2, 9)])
}

test "the other goals keep one plan" {
  known = frontier([(3, 1)])
  rests = frontier([(1, 4)])
  expect merge(:cheapest, known, :keep(1), rests) == known
  expect merge(:narrowest, known, :keep(1), rests) == frontier([(2, 4)])
}

test "a known plan wins a tie" {
  known = frontier([(3, 5)])
  goal = each(Goal.cheapest, Goal.narrowest, Goal.within(9))
  expect merge(goal, known, replacement(1, 2), frontier([(2, 3)])) == known
}

test "a total that's too large doesn't wrap around" {
  merged = merge(:cheapest, [], replacement(too_large - 1, 2), frontier([(2, too_large - 1)]))
  expect merged.map(each => each.cost) == [Cost { width: too_large, penalty: too_large }]
}
