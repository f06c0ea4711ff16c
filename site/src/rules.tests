import ./small_tables { rule_of }

test "each outcome is given once, in the order of the rows, and a blank one isn't given" {
  outcomes: List<Text?> = ["heat", none, "cool", "heat"]
  rules = outcomes.map(outcome => rule_of(:between(0, 1), :anything, :anything, outcome))
  expect outcomes_at(rules, [1, 0, 0]) == ["heat", "cool"]
  expect outcomes_at(rules, [2, 0, 0]).is_empty()
}
