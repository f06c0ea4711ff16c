import ./rules { matching }
import ./small_tables { RulePlan, all_points, rule_of, rules_from, small_space }

test "the counts agree with trying every point" (plans: List<RulePlan>) {
  listed = rules_from(plans)
  regions = divide(small_space(), listed) else panic("a small table can be divided")
  counts = tally(regions, small_space())
  uncovered = all_points().count(point => matching(listed, point).is_empty())
  conflicting = all_points().count(point => {
    Set.of(matching(listed, point).filter_map(at => listed[at].outcome)).size > 1
  })

  expect "{counts.covered} {counts.uncovered} {counts.conflicting} {counts.total}"
    == "{64 - uncovered} {uncovered} {conflicting} 64"
}

test "it gives no answer at all if it runs out of cuts" {
  middle = rule_of(:between(1, 2), :anything, :anything, "on")
  expect divide(small_space(), [middle], max_cuts: 1) is none
  regions = divide(small_space(), [middle], max_cuts: 2) else panic("two cuts are enough")
  expect regions.map(region => region.verdict) == [:gap, :decided("on"), :gap]
}
