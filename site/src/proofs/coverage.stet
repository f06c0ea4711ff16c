// Why the gaps' counts are right.
part of coverage

proof fn gaps_are_counted(gaps: [Gap], space: Block, rules: [Rule]) {
  require every gap in gaps { gap.zone.has(gap.example) }
  require every point: List<Int> {
    gaps.count(gap => gap.zone.has(point)) == Int(space.has(point) and has_no_row(rules, point))
  }

  spec points = points_of(space)
  claim every gap in gaps {
    gap.zone.size() == points.count(it => gap.zone.has(it.values))
  }

  claim gaps.sum(gap => gap.zone.size()) == points.count(it => has_no_row(rules, it.values))

  prove every gap in gaps {
    gap.zone.size() == points.count(it => gap.zone.has(it.values))
  } by {
    zone_is_counted(gap.zone, space, gap.example)
  }

  sizes_add_up(
    gaps,
    points,
    gap => gap.zone.size(),
    (gap, it) => gap.zone.has(it.values),
    it => has_no_row(rules, it.values),
  )
}
