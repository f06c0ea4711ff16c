// What each row decides when the first match wins, and which rows decide nothing.
import big { Integer }
import ./counting { block_is_as_large_as_its_zone, points_of, sizes_add_up, zone_is_counted }
import ./rules { Rule, decides, has_no_row, is_unused }
import ./shares { Share, is_sharing, share_out }
import ./zones { Block, Zone, combinations }

part proofs/decisions

// A row that matches some points, such as the example, but decides none.
pub data Unused { row: Size, example: List<Int> }

// There's a count for each row.
pub data Decisions { shares: List<Share>, counts: List<Integer>, unused: List<Unused> }

// Returns none if the table is too intricate to share out.
pub fn decide(space: Block, rules: [Rule]) -> Decisions? {
  proved require every rule in rules {
    every point: List<Int> {
      if rule.matches(point) { space.has(point) }
    }
  }

  claim if combinations(space.spans) <= 60_000 { result is not none }
  claim if result is some(found) { has_all_deciders(found.shares, rules) }

  // A row that's called unused decides nothing, and none is missed.
  claim if result is some(found) { lists_the_unused(found.unused, rules) }

  // Each count is what you'd get by trying the combinations one at a time, and together they make
  // the covered count.
  spec points = points_of(space)
  claim if result is some(found) {
    found.counts.size == rules.size and every row in 0..rules.size {
      found.counts[row].value() == points.count(it => decides(rules, row, it.values))
    }
  }

  claim if result is some(found) {
    found.counts.sum(count => count.value()) == points.count(it => not has_no_row(rules, it.values))
  }

  whole = space.zone()
  proof block_is_as_large_as_its_zone(space, whole)
  shares = try share_out(whole, rules)
  proof rows_are_counted(shares, whole, space, rules)
  Decisions { shares, counts: count_by_row(shares, rules.size), unused: find_unused(shares, rules) }
}

// The shares are right, and they hold every point that a row decides.
pub spec fn has_all_deciders(shares: [Share], rules: [Rule]) -> Bool {
  (every share in shares { share.is_right(rules) }) and every point: List<Int> {
    every row in 0..rules.size {
      if decides(rules, row, point) {
        any share in shares { share.row == row and share.zone.has(point) }
      }
    }
  }
}

// Each unused row is there once, with a point that it matches, and no other row is.
pub spec fn lists_the_unused(listed: [Unused], rules: [Rule]) -> Bool {
  (every it in listed {
    is_unused(rules, it.row) and rules[it.row].matches(it.example)
  })
    and every row in 0..rules.size {
      listed.count(it => it.row == row) == Int(is_unused(rules, row))
    }
}

spec fn size_decided(shares: [Share], row: Int) -> Int {
  shares.sum(share => if share.row == row { share.zone.size() } else { 0 })
}

spec fn size_covered(shares: [Share]) -> Int {
  shares.sum(share => if share.row is not none { share.zone.size() } else { 0 })
}

fn count_by_row(shares: [Share], rows: Size) -> List<Integer> {
  claim result.size == rows
    and every row in 0..rows { result[row].value() == size_decided(shares, row) }
  claim result.sum(count => count.value()) == size_covered(shares)

  var counts = List.filled(rows, Integer.from_int(0))
  for at, share in shares {
    invariant counts.size == rows
      and every row in 0..rows { counts[row].value() == size_decided(shares[..at], row) }
    invariant counts.sum(count => count.value()) == size_covered(shares[..at])

    if share.row is some(row) { counts[row] = counts[row].add(share.zone.count()) }
  }

  counts
}

fn find_unused(shares: [Share], rules: [Rule]) -> List<Unused> {
  proved require has_all_deciders(shares, rules)
  claim lists_the_unused(result, rules)

  used = Set.of(shares.filter_map(share => share.row))
  var found = List<Unused>()
  for row, rule in rules {
    invariant every it in found {
      it.row < row and is_unused(rules, it.row) and rules[it.row].matches(it.example)
    }

    invariant every done in 0..row {
      found.count(it => it.row == done) == Int(is_unused(rules, done))
    }

    proof row_has_a_share(shares, rules, row)
    if not used.has(row) and rule.zone.example() is some(example) {
      found.push(Unused { row, example })
    }
  }

  found
}

// Returns a point that the row decides, if there is one.
pub fn example_decided_by(row: Size, shares: [Share]) -> List<Int>? {
  claim every rules: List<Rule> {
    if has_all_deciders(shares, rules) {
      if result is some(point) {
        decides(rules, row, point)
      } else {
        every point: List<Int> { not decides(rules, row, point) }
      }
    }
  }

  zone = try shares.first_where(share => share.row == row)?.zone
  prove zone.is_empty() or zone.has(zone.corner())
  zone.example()
}

// Returns the rows that decide some of the zone's points, from the top.
pub fn rows_deciding(zone: Zone, shares: [Share]) -> List<Size> {
  claim every row: Size {
    result.has(row) == any share in shares { share.row == row and share.zone.overlaps(zone) }
  }

  claim every rules: List<Rule> {
    if has_all_deciders(shares, rules) {
      every row: Size {
        result.has(row) == any point: List<Int> { zone.has(point) and decides(rules, row, point) }
      }
    }
  }

  var rows = Set<Size>()
  for at, share in shares {
    invariant every row: Size {
      rows.has(row) == any done in shares[..at] { done.row == row and done.zone.overlaps(zone) }
    }

    if share.row is some(row) and share.zone.overlaps(zone) { _ = rows.add(row) }
  }

  rows.keys().sorted()
}
