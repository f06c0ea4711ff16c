import ./merge_search { find_merges }
import ./small_tables { CellPlan, RulePlan, all_points, first_outcomes, rule_of, rules_from }
import ./values { Values }

test "neighbors merge, and so do rules with a hole between them" {
  low = rule_of(:between(0, 0), :between(1, 2), :anything, "on")
  next = rule_of(:between(1, 2), :between(1, 2), :anything, "on")
  far = rule_of(:between(3, 3), :between(1, 2), :anything, "on")
  expect combine(low, next) == rule_of(:between(0, 2), :between(1, 2), :anything, "on")
  expect combine(low, far) == rule_of(:either(0, 3), :between(1, 2), :anything, "on")
}

test "a rule that lies inside another is absorbed, whichever comes first" {
  outer = rule_of(:between(0, 2), :anything, :anything, "on")
  inner = rule_of(:between(1, 1), :between(1, 2), :anything, "on")
  expect combine(outer, inner) == outer and combine(inner, outer) == outer
}

test "rules stay apart if they differ in two inputs, or in outcome, or have no outcome" {
  corner = rule_of(:between(0, 1), :between(0, 1), :anything, "on")
  expect combine(corner, rule_of(:between(2, 3), :between(0, 2), :anything, "on")) is none
  expect combine(corner, Rule { ..corner, outcome: "off" }) is none
  blank = Rule { ..corner, outcome: none }
  expect combine(blank, blank) is none
}

fn merged(listed: [Rule], first: Size, second: Size, policy: Policy) -> List<Rule>? {
  merge = try merge_of(listed, first, second, policy)
  var after = listed.list()
  merge.make(edit after, policy)
  after
}

test "every merge that's offered can be made, and gives the rule that was shown" (
  plans: List<RulePlan>,
) {
  before = rules_from(plans)
  for merge in find_merges(before, :must_agree) {
    after = merged(before, merge.first, merge.second, :must_agree) else panic("it was offered")
    expect after[merge.first] == merge.rule
  }
}

// The place that the two rules merge into, by README.md, if the first match wins.
fn plain_place(listed: [Rule], first: Size, second: Size) -> Size? {
  if combine(listed[first], listed[second]) is none { return none }
  if listed[first + 1..second].any(rule => rule.has_bad_condition) { return none }
  others = listed[first + 1..second].filter(rule => rule.outcome != listed[first].outcome)
  passed = all_points().filter(point => others.any(rule => rule.matches(point)))
  if not passed.any(point => listed[second].matches(point)) { return first }
  if not passed.any(point => listed[first].matches(point)) { return second }
  none
}

// Rules that differ in just one input can be combined, so most pairs get as far as the order.
type Stripes = List<(CellPlan, Bool?)> where it.size <= 8

test "if the first match wins, rules merge where README.md says, and decide the same" (
  stripes: Stripes,
  last: RulePlan,
  place: Size,
  unread: (Size, Bool)?,
) {
  var plans = stripes.map(((a, is_on)) => RulePlan { a, b: :anything, c: :anything, is_on })
  plans.insert(place % (plans.size + 1), last)
  var before = rules_from(plans)

  // This row is either half typed or wholly blank.
  if unread is some((at, has_bad_condition)) {
    nowhere = Zone { cells: List.filled(3, Values.empty()) }
    before.insert(at % (before.size + 1), Rule { zone: nowhere, outcome: none, has_bad_condition })
  }

  offered = find_merges(before, :first_wins)
  for second in 0..before.size {
    places = List.filled_by(second, first => plain_place(before, first, second))
    expect offered.first_where(it => it.second == second)?.first
      == places.find_where(kept => kept is not none)

    for first, kept in places {
      expect merge_of(before, first, second, :first_wins)?.kept == kept
      after = merged(before, first, second, :first_wins) else continue
      expect first_outcomes(after) == first_outcomes(before)
    }
  }
}
