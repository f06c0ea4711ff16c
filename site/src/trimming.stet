// Trims the rules of a table whose first match wins, so that they hold in any order.
import ./decisions { rows_deciding }
import ./merging { join }
import ./rules { Rule }
import ./shares { Share, share_out }
import ./zones { Zone }

// Cutting round the rivals is only tried in the hope of fewer pieces, so it's soon given up.
const max_trial_cuts = 5000

// Returns the zones that take a row's place. There are none for an unused row.
pub fn pieces_of(row: Size, rules: [Rule], shares: [Share]) -> List<Zone> {
  rule = rules[row]
  if rule.zone.is_empty() { return [rule.zone] }
  decided = zones_of(row, shares)
  if decided.is_empty() { return [] }
  rivals = rows_deciding(rule.zone, shares).filter(other => rules[other].outcome != rule.outcome)
  if rivals.is_empty() { return [rule.zone] }

  // A row may keep what it loses to its own outcome, and sometimes that takes far fewer pieces.
  least = joined(decided)
  if least.size == 1 { return least }
  round_rivals = share_out(rule.zone, rivals.map(other => rules[other]), max_cuts: max_trial_cuts)
  most = joined(zones_of(none, round_rivals else return least))
  if most.size < least.size { most } else { least }
}

fn zones_of(row: Size?, shares: [Share]) -> List<Zone> {
  shares.filter(share => share.row == row).map(share => share.zone)
}

// Joins zones until no two differ in just one input.
fn joined(take zones: List<Zone>) -> List<Zone> {
  inputs = zones.first()?.cells.size else 0
  loop {
    before = zones.size
    for input in 0..inputs { zones = joined_across(input, zones) }
    if zones.size == before { return zones }
  }
}

// There may be thousands of zones, so those that can be joined are looked up by their other cells.
fn joined_across(input: Size, zones: [Zone]) -> List<Zone> {
  var fewer = List<Zone>(), places = Map<Zone, Size>()
  for zone in zones {
    var others = copy zone
    _ = others.cells.remove(input)
    if places.get(others) is some(at) {
      fewer[at] = join(fewer[at], zone) else panic("they differ in just one input")
    } else {
      places[others] = fewer.size
      fewer.push(zone)
    }
  }

  fewer
}
