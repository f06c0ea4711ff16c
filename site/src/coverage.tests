import ./small_tables { RulePlan, all_points, rule_of, rules_from, small_space }

fn coverage_of(listed: [Rule]) -> Coverage {
  measure(small_space(), listed) else panic("a small table can be measured")
}

test "a table with no rows has one gap, which is everything" {
  expect coverage_of([]).gaps == [Gap { zone: small_space().zone(), example: [0, 0, 0] }]
}

test "the ring round a square takes two gaps, and not four" {
  square = rule_of(:between(1, 2), :between(1, 2), :anything, "on")
  expect coverage_of([square]).gaps.map(gap => "{gap.zone.count()}").sorted() == ["16", "32"]
}

test "each gap's count is right, and together they're the uncovered count" (plans: List<RulePlan>) {
  found = coverage_of(rules_from(plans))
  var sum = 0
  for gap in found.gaps {
    count = all_points().count(point => gap.zone.has(point))
    expect gap.zone.count().to_int() == count
    sum += count
  }

  expect found.tally.uncovered.to_int() == sum
}
