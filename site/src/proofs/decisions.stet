// Why sums over the shares count the points that each row decides.
part of decisions

proof fn rows_are_counted(shares: [Share], whole: Zone, space: Block, rules: [Rule]) {
  require is_sharing(shares, whole, rules)
  require every point: List<Int> { whole.has(point) == space.has(point) }

  spec points = points_of(space)
  claim every row in 0..rules.size {
    size_decided(shares, row) == points.count(it => decides(rules, row, it.values))
  } by {
    row_is_counted(shares, whole, space, rules, row)
  }

  claim size_covered(shares) == points.count(it => not has_no_row(rules, it.values))

  shares_are_counted(shares, whole, space, rules)
  prove every it in points {
    shares.count(share => share.row is not none and share.zone.has(it.values))
      == Int(not has_no_row(rules, it.values))
  } by {
    prove every share in shares {
      if share.zone.has(it.values) { (share.row is none) == has_no_row(rules, it.values) }
    }
  }

  sizes_add_up(
    shares,
    points,
    share => if share.row is not none { share.zone.size() } else { 0 },
    (share, it) => share.row is not none and share.zone.has(it.values),
    it => not has_no_row(rules, it.values),
  )
}

proof fn row_is_counted(shares: [Share], whole: Zone, space: Block, rules: [Rule], row: Int) {
  require is_sharing(shares, whole, rules)
  require every point: List<Int> { whole.has(point) == space.has(point) }

  spec points = points_of(space)
  claim size_decided(shares, row) == points.count(it => decides(rules, row, it.values))

  shares_are_counted(shares, whole, space, rules)
  prove every it in points {
    shares.count(share => share.row == row and share.zone.has(it.values))
      == Int(decides(rules, row, it.values))
  } by {
    prove every share in shares {
      if share.zone.has(it.values) { (share.row == row) == decides(rules, row, it.values) }
    }
  }

  sizes_add_up(
    shares,
    points,
    share => if share.row == row { share.zone.size() } else { 0 },
    (share, it) => share.row == row and share.zone.has(it.values),
    it => decides(rules, row, it.values),
  )
}

proof fn shares_are_counted(shares: [Share], whole: Zone, space: Block, rules: [Rule]) {
  require is_sharing(shares, whole, rules)
  require every point: List<Int> { whole.has(point) == space.has(point) }
  claim every share in shares {
    share.zone.size() == points_of(space).count(it => share.zone.has(it.values))
  } by {
    zone_is_counted(share.zone, space, share.zone.corner())
  }
}

proof fn row_has_a_share(shares: [Share], rules: [Rule], row: Int) {
  require has_all_deciders(shares, rules)
  claim (any share in shares { share.row == row })
    == any point: List<Int> { decides(rules, row, point) }

  prove every share in shares {
    if share.row == row { decides(rules, row, share.zone.corner()) }
  }
}
