// Why sums over the regions count the points.
part of regions

// Adding up the regions that have a verdict is the same as counting the points that it's true of.
pub proof fn verdict_is_counted(regions: [Region], space: Block, rules: [Rule], verdict: Verdict) {
  require is_division(regions, space, rules)
  claim size_with(regions, verdict)
    == points_of(space).count(point => is_true_at(verdict, rules, point.values))

  points = points_of(space)
  prove every region in regions {
    (if region.verdict == verdict { combinations(region.block.spans) } else { 0 })
      == points.count(point => region.verdict == verdict and region.block.has(point.values))
  } by {
    block_is_counted(region.block, space)
  }

  prove every point in points {
    regions.count(region => region.verdict == verdict and region.block.has(point.values))
      == Int(is_true_at(verdict, rules, point.values))
  } by {
    one_region_says_so(regions, space, rules, verdict, point.values)
  }

  sizes_add_up(
    regions,
    points,
    region => if region.verdict == verdict { combinations(region.block.spans) } else { 0 },
    (region, point) => region.verdict == verdict and region.block.has(point.values),
    point => is_true_at(verdict, rules, point.values),
  )
}

pub proof fn one_region_says_so(
  regions: [Region],
  space: Block,
  rules: [Rule],
  verdict: Verdict,
  point: List<Int>,
) {
  require is_division(regions, space, rules)
  claim regions.count(region => region.verdict == verdict and region.block.has(point))
    == Int(space.has(point) and is_true_at(verdict, rules, point))

  prove every region in regions {
    if region.block.has(point) {
      (region.verdict == verdict) == is_true_at(verdict, rules, point)
    }
  }
}

// A verdict depends only on the outcomes that the rules give.
proof fn near_rules_decide(region: Region, near: [Rule], rules: [Rule]) {
  require region.is_right(near) and give_the_same(near, rules, region.block)
  claim region.is_right(rules)

  prove every point: List<Int> {
    if region.block.has(point) { is_true_at(region.verdict, rules, point) }
  } by {
    if region.block.has(point) {
      prove every rule in near {
        if rule.matches(point) { gives(rules, point, rule.outcome) }
      }
    }
  }
}
