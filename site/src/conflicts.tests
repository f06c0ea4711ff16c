import ./rules { matching }
import ./small_tables { RulePlan, Small, all_points, rule_of, rules_from }

test "rules that share only a boundary conflict there" {
  rules = [
    rule_of(:between(0, 2), :anything, :between(1, 3), "heat"),
    rule_of(:between(2, 3), :either(1, 3), :anything, "cool"),
  ]
  expect find_conflicts(rules).listed == [Conflict { first: 0, second: 1, example: [2, 1, 1] }]
  expect matching(rules, [2, 1, 1]) == [0, 1]
  expect matching(rules, [3, 2, 0]).is_empty()
}

test "an overlap is no conflict if the outcomes agree, or one is still blank" {
  heat = rule_of(:anything, :anything, :anything, "heat")
  expect find_conflicts([heat, heat, rule_of(:anything, :anything, :anything, none)]).listed
    .is_empty()
}

fn are_at_odds(a: Rule, b: Rule) -> Bool {
  a.outcome is not none
    and b.outcome is not none
    and a.outcome != b.outcome
    and all_points().any(point => a.matches(point) and b.matches(point))
}

test "a list that's cut short says so, and every row that's in a conflict is still marked" (
  plans: List<RulePlan>,
  limit: Small,
) {
  rules = rules_from(plans)
  var pairs = List<(Size, Size)>()
  for second, b in rules {
    for first, a in rules[..second] {
      if are_at_odds(a, b) { pairs.push((first, second)) }
    }
  }

  found = find_conflicts(rules, limit: limit)
  expect found.listed.map(it => (it.first, it.second)) == pairs[..min(limit, pairs.size)]
  expect found.has_more == (pairs.size > limit)
  expect found.is_row_in_conflict == rules.map(a => rules.any(b => are_at_odds(a, b)))
}
