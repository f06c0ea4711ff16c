// What each row decides when the first match wins, and which rows decide nothing.
import big { Integer }
import ./rules { Rule }
import ./shares { Share, share_out }
import ./zones { Block, Zone }

// A row that matches some points, such as the example, but decides none.
pub data Unused { row: Size, example: List<Int> }

// There's a count for each row.
pub data Decisions { shares: List<Share>, counts: List<Integer>, unused: List<Unused> }

// Returns none if the table is too intricate to share out.
pub fn decide(space: Block, rules: [Rule]) -> Decisions? {
  shares = try share_out(space.zone(), rules)
  Decisions { shares, counts: count_by_row(shares, rules.size), unused: find_unused(shares, rules) }
}

fn count_by_row(shares: [Share], rows: Size) -> List<Integer> {
  var counts = List.filled(rows, Integer.from_int(0))
  for share in shares {
    if share.row is some(row) { counts[row] = counts[row].add(share.zone.count()) }
  }

  counts
}

fn find_unused(shares: [Share], rules: [Rule]) -> List<Unused> {
  used = Set.of(shares.filter_map(share => share.row))
  var found = List<Unused>()
  for row, rule in rules {
    if not used.has(row) and rule.zone.example() is some(example) {
      found.push(Unused { row, example })
    }
  }

  found
}

// Returns a point that the row decides, if there is one.
pub fn example_decided_by(row: Size, shares: [Share]) -> List<Int>? {
  shares.first_where(share => share.row == row)?.zone.example()
}

// Returns the rows that decide some of the zone's points, from the top.
pub fn rows_deciding(zone: Zone, shares: [Share]) -> List<Size> {
  var rows = Set<Size>()
  for share in shares {
    if share.row is some(row) and share.zone.overlaps(zone) { _ = rows.add(row) }
  }

  rows.keys().sorted()
}
