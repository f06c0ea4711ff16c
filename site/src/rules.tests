import ./small_tables { rule_of }

test "rules that share only a boundary conflict there" {
  rules = [
    rule_of(:between(0, 2), :anything, :between(1, 3), "heat"),
    rule_of(:between(2, 3), :either(1, 3), :anything, "cool"),
  ]
  expect find_conflicts(rules) == [Conflict { first: 0, second: 1, example: [2, 1, 1] }]
  expect matching(rules, [2, 1, 1]) == [0, 1]
  expect matching(rules, [3, 2, 0]).is_empty()
}

test "an overlap is no conflict if the outcomes agree, or one is still blank" {
  heat = rule_of(:anything, :anything, :anything, "heat")
  expect find_conflicts([heat, heat, rule_of(:anything, :anything, :anything, none)]).is_empty()
}

test "each outcome is given once, in the order of the rows, and a blank one isn't given" {
  outcomes: List<Text?> = ["heat", none, "cool", "heat"]
  rules = outcomes.map(outcome => rule_of(:between(0, 1), :anything, :anything, outcome))
  expect outcomes_at(rules, [1, 0, 0]) == ["heat", "cool"]
  expect outcomes_at(rules, [2, 0, 0]).is_empty()
}
