import ./reading { read_sheet }
import ./rules { Policy }
import ./small_tables { RulePlan, Small, rules_from, sheet_from }

fn plain_verdict(listed: [Rule], point: [Int], policy: Policy) -> Verdict {
  var matched = listed.filter(rule => rule.matches(point))
  if policy == :first_wins { matched.truncate(1) }
  match Set.of(matched.filter_map(rule => rule.outcome)).keys() {
    [] => if matched.is_empty() { :gap } else { :undecided }
    [outcome] => :decided(outcome)
    else => :conflict
  }
}

test "each point of a slice is under one tile, which has its verdict" (
  plans: List<RulePlan>,
  held: Small,
) {
  var typed = sheet_from(plans)
  typed.policy = each(Policy.all)
  meaning = read_sheet(typed)
  expect meaning.rules == rules_from(plans)
  (across, down) = (Axis(meaning, 2), Axis(meaning, 0))
  tiles = Plane { across, down }.tiles(meaning, [0, held, 0]) else panic("it's small")
  for x in 0..4 {
    for y in 0..4 {
      over = tiles.filter(
        tile => tile.columns.has(across.band_of(x)) and tile.lines.has(down.band_of(y))
      )
      expect over.map(tile => tile.verdict)
        == [plain_verdict(meaning.rules, [y, held, x], typed.policy)]
    }
  }
}

test "the bands around a value stop at the ends of the axis" {
  whole = Span { low: 0, high: 49 }
  axis = Axis {
    input: 0,
    domain: :numbers(whole),
    bands: bands_between(whole, [30, 10, 40, 20, 10]),
  }

  expect axis.labels() == ["0..9", "10..19", "20..29", "30..39", "40..49"]
  expect [0, 25, 49].map(value => axis.bands_around(value, 3)[0].low) == [0, 10, 20]
  expect axis.bands_around(49, 9) == axis.bands
}
