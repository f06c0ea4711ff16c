// Trims the rules of a table whose first match wins, so that they hold in any order.
import ./decisions { has_all_deciders, rows_deciding }
import ./merging { join }
import ./rules { Rule, decides, gives_first, some_row_decides }
import ./shares { Share, share_out }
import ./zones { Zone }

// Cutting round other rows is only tried in the hope of fewer pieces, so it's soon given up.
const max_trial_shares = 5000

// The zones have all that the row decides, and only points where it matches and its outcome wins.
pub spec fn can_replace(zones: [Zone], rules: [Rule], row: Int) -> Bool {
  0 <= row < rules.size and every point: List<Int> {
    if is_in(zones, point) {
      rules[row].matches(point) and gives_first(rules, point, rules[row].outcome)
    } else {
      not decides(rules, row, point)
    }
  }
}

pub spec fn is_in(zones: [Zone], point: [Int]) -> Bool {
  any zone in zones { zone.has(point) }
}

// Returns the zones that take a row's place. There are none for an unused row.
pub fn pieces_of(row: Size, rules: [Rule], shares: [Share]) -> List<Zone> {
  proved require row < rules.size and has_all_deciders(shares, rules)
  claim can_replace(result, rules, row)

  rule = rules[row]
  if rule.zone.is_empty() { return [rule.zone] }
  decided = zones_of(row, shares)
  if decided.is_empty() { return [] }

  // These are the rows to which it loses some points, and that give them another outcome.
  lost_to = rows_deciding(rule.zone, shares).filter(other => rules[other].outcome != rule.outcome)
  prove every point: List<Int> {
    if rule.matches(point) and every other in lost_to { not rules[other].matches(point) } {
      gives_first(rules, point, rule.outcome)
    }
  } by {
    some_row_decides(rules, point)
  }

  if lost_to.is_empty() { return [rule.zone] }

  // A row may keep what it loses to its own outcome, and sometimes that takes far fewer pieces.
  least = joined(decided)
  if least.size == 1 { return least }
  most = joined(cut_round(rule.zone, lost_to, rules) else return least)
  if most.size < least.size { most } else { least }
}

// Returns the parts of the zone that none of these rows matches.
fn cut_round(zone: Zone, rows: [Size], rules: [Rule]) -> List<Zone>? {
  proved require every row in rows { row < rules.size }
  claim if result is some(parts) {
    every point: List<Int> {
      is_in(parts, point)
        == (zone.has(point) and every row in rows { not rules[row].matches(point) })
    }
  }

  zones_of(none, try share_out(zone, rows.map(row => rules[row]), max_shares: max_trial_shares))
}

fn zones_of(row: Size?, shares: [Share]) -> List<Zone> {
  claim every point: List<Int> {
    is_in(result, point) == any share in shares { share.row == row and share.zone.has(point) }
  }

  shares.filter(share => share.row == row).map(share => share.zone)
}

// Joins zones until no two differ in just one input.
fn joined(take zones: List<Zone>) -> List<Zone> {
  claim every point: List<Int> { is_in(result, point) == is_in(old zones, point) }

  inputs = zones.first()?.cells.size else 0
  loop {
    before = zones.size
    for input in 0..inputs { zones = joined_across(input, zones) }
    if zones.size == before { return zones }
  }
}

// There may be thousands of zones, so those that can be joined are looked up by their other cells.
fn joined_across(input: Size, zones: [Zone]) -> List<Zone> {
  claim every point: List<Int> { is_in(result, point) == is_in(zones, point) }

  var fewer = List<Zone>(), places = Map<Zone, Size>()
  for zone in zones {
    var others = copy zone
    _ = others.cells.remove(input)
    if places.get(others) is some(at) {
      fewer[at] = join(fewer[at], zone) else panic("they differ in just one input")
    } else {
      places[others] = fewer.size
      fewer.push(zone)
    }
  }

  fewer
}
