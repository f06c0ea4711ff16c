import ./small_tables { RulePlan, rule_of, rules_from }

test "neighbors merge, and so do rules with a hole between them" {
  low = rule_of(:between(0, 0), :between(1, 2), :anything, "on")
  next = rule_of(:between(1, 2), :between(1, 2), :anything, "on")
  far = rule_of(:between(3, 3), :between(1, 2), :anything, "on")
  expect combine(low, next) == rule_of(:between(0, 2), :between(1, 2), :anything, "on")
  expect combine(low, far) == rule_of(:either(0, 3), :between(1, 2), :anything, "on")
}

test "a rule that lies inside another is absorbed, whichever comes first" {
  outer = rule_of(:between(0, 2), :anything, :anything, "on")
  inner = rule_of(:between(1, 1), :between(1, 2), :anything, "on")
  expect combine(outer, inner) == outer and combine(inner, outer) == outer
}

test "rules stay apart if they differ in two inputs, or in outcome, or have no outcome" {
  corner = rule_of(:between(0, 1), :between(0, 1), :anything, "on")
  expect combine(corner, rule_of(:between(2, 3), :between(0, 2), :anything, "on")) is none
  expect combine(corner, Rule { ..corner, outcome: "off" }) is none
  blank = Rule { ..corner, outcome: none }
  expect combine(blank, blank) is none
}

test "every merge that's offered can be made, and gives the rule that was shown" (
  plans: List<RulePlan>,
) {
  before = rules_from(plans)
  for merge in find_merges(before, 5) {
    after = merged(before, merge.first, merge.second) else panic("it was offered")
    expect after[merge.first] == merge.rule
  }
}
