// Shares the inputs out among the rows that decide them, when the first match wins.
import ./counting { apart_zones_fit }
import ./rules { Rule, decides, has_no_row }
import ./values { Values }
import ./zones { Zone }

// `row` is none where no row matches.
pub data Share { zone: Zone, row: Size? }

pub spec fn is_decided_by(row: Size?, rules: [Rule], point: [Int]) -> Bool {
  if row is some(at) { decides(rules, at, point) } else { has_no_row(rules, point) }
}

pub spec fn Share.is_right(self, rules: [Rule]) -> Bool {
  not @zone.is_empty() and every point: List<Int> {
    if @zone.has(point) { is_decided_by(@row, rules, point) }
  }
}

// Each point of the whole is in exactly one share, whose row decides it.
pub spec fn is_sharing(shares: [Share], whole: Zone, rules: [Rule]) -> Bool {
  (every share in shares { share.is_right(rules) }) and every point: List<Int> {
    shares.count(share => share.zone.has(point)) == Int(whole.has(point))
  }
}

// Returns none if that would take more than `max_shares`. Finding an unused row is as hard as SAT.
pub fn share_out(whole: Zone, rules: [Rule], max_shares: Int = 60_000) -> List<Share>? {
  claim if result is some(shares) { is_sharing(shares, whole, rules) }

  // It never gives up on inputs that are few enough to have a share each.
  claim if whole.size() <= max_shares { result is not none }

  var shares = List<Share>()
  var pending: List<Piece> = [Piece(whole, List.filled_by(rules.size, row => row), rules)]
  while not pending.is_empty() {
    // What's been shared out is right, and each piece knows all the rows that could decide it.
    invariant every share in shares { share.is_right(rules) }
    invariant every piece in pending { are_all_near(piece.near, piece.zone, rules) }
    invariant every point: List<Int> {
      shares.count(it => it.zone.has(point)) + pending.count(it => it.zone.has(point))
        == Int(whole.has(point))
    }

    Piece { zone, near } = pending.remove(pending.size - 1)
    if zone.is_empty() { continue }
    if shares.size >= max_shares {
      proof apart_zones_fit(shares.map(it => it.zone) + [zone], whole)
      return none
    }

    if near.is_empty() or rules[near[0]].zone.includes(zone) {
      shares.push(Share { zone, row: near.first() })
      continue
    }

    // Cutting for a lower row first would leave the top one to be cut out of both parts.
    top = rules[near[0]].zone
    input = best_input(zone, top, near, rules)
    (inside, outside) = zone.split(input, top.cells[input])
    pending.push(Piece(outside, near, rules))
    pending.push(Piece(inside, near, rules))
  }

  shares
}

// A zone that's still to be shared out, and the rows that reach into it, from the top.
data Piece { zone: Zone, near: List<Size> }

spec fn are_all_near(near: [Size], zone: Zone, rules: [Rule]) -> Bool {
  (every row in near { row < rules.size })
    and (every later in 0..near.size {
      every earlier in 0..later { near[earlier] < near[later] }
    })
    and every point: List<Int> {
      every row in 0..rules.size {
        if zone.has(point) and rules[row].matches(point) { near.has(row) }
      }
    }
}

fn Piece.new(zone: Zone, rows: [Size], rules: [Rule]) -> Piece {
  proved require are_all_near(rows, zone, rules)
  claim result.zone == zone and are_all_near(result.near, zone, rules)

  Piece { zone, near: rows.filter(row => zone.overlaps(rules[row].zone)) }
}

// Any input in which the top row leaves out part of the zone would do. The best goes through the
// fewest other rows.
fn best_input(zone: Zone, top: Zone, near: [Size], rules: [Rule]) -> Size {
  open = List
    .filled_by(zone.cells.size, input => input)
    .filter(input => not top.cells[input].includes(zone.cells[input]))
  if open is [only] { return only }
  best = open.min_by(input => {
    inside = top.cells[input].intersection(zone.cells[input])
    outside = zone.cells[input].without(inside)
    near.count(row => is_crossed(rules[row].zone.cells[input], inside, outside))
  })

  best else panic("the top row ends inside the zone")
}

fn is_crossed(cell: Values, inside: Values, outside: Values) -> Bool {
  inside.overlaps(cell) and outside.overlaps(cell)
}
