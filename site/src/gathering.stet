// Brings the rows that have the same outcome together, where that makes no difference to any input.
import ./decisions { decide, rows_deciding }
import ./reading { Reading, merge_all, read_sheet }
import ./rules { Rule }
import ./sheet { Sheet }

pub data Tidied { sheet: Sheet, has_moved_rows: Bool }

// If the first match wins, gathering can take away what stood between two rows. So it takes turns
// with merging, until neither has anything to do.
pub fn merge_and_gather(typed: Sheet) -> Tidied {
  var sheet = merge_all(typed), has_moved_rows = false
  loop {
    next = gathered(sheet)
    if next == sheet { return Tidied { sheet, has_moved_rows } }
    sheet = merge_all(next)
    has_moved_rows = true
  }
}

fn gathered(typed: Sheet) -> Sheet {
  before = read_sheet(typed)
  if not before.slips.is_empty() { return typed }
  var after = copy typed
  after.reorder_rows(gathered_order(before))
  after
}

// Returns the rows' positions, in their new order. Rows that have no outcome go last, so those
// have to be blank.
fn gathered_order(meaning: Reading) -> List<Size> {
  var pins = pins_for_outcomes(meaning)
  pin_first_appearances(edit pins, meaning.rules)
  blank = positions(meaning.rules).filter(row => meaning.rules[row].outcome is none)
  grouped(meaning.rules, pins) + blank
}

fn positions(rules: [Rule]) -> List<Size> { List.filled_by(rules.size, row => Size(row)) }

// A row's pins are rows that it may not go above.
type Pins = Set<Size>

// If the first match wins, a row is pinned by those that decide any of its combinations. Where
// they're too intricate to find, any earlier row that overlaps it could be one.
fn pins_for_outcomes(meaning: Reading) -> List<Pins> {
  rules = meaning.rules
  if meaning.policy == :must_agree { return rules.map(_ => Set<Size>()) }
  if decide(meaning.space(), rules) is some(found) {
    return rules.map(rule => Set.of(rows_deciding(rule.zone, found.shares)))
  }

  List.filled_by(rules.size, row => {
    Set.of(positions(rules[..row]).filter(above => rules[above].zone.overlaps(rules[row].zone)))
  })
}

// Each outcome's first row is pinned by that of the outcome before it.
fn pin_first_appearances(edit pins: [Pins], rules: [Rule]) {
  var seen = Set<Text>(), previous: Size? = none
  for row, rule in rules {
    if rule.outcome is some(outcome) and seen.add(outcome) {
      if previous is some(above) { _ = pins[row].add(above) }
      previous = row
    }
  }
}

// Each row goes up to the last group that has its outcome, or else that group comes down to it.
fn grouped(rules: [Rule], pins: [Pins]) -> List<Size> {
  var order = List<Size>()
  for row, rule in rules {
    if rule.outcome is none { continue }
    end = place_after_last(order, other => rules[other].outcome == rule.outcome)
    start = place_after_last(order[..end], other => rules[other].outcome != rule.outcome)
    if end > 0 and can_swap(order[end..], [row], pins) {
      order.insert(end, row)
    } else if can_swap(order[start..end], order[end..], pins) {
      order = order[..start].list() + order[end..] + order[start..end] + [row]
    } else {
      order.push(row)
    }
  }

  order
}

fn place_after_last(rows: [Size], is_sought: fn(Size) -> Bool) -> Size {
  if rows.find_last_where(is_sought) is some(at) { at + 1 } else { 0 }
}

fn can_swap(upper: [Size], lower: [Size], pins: [Pins]) -> Bool {
  lower.all(row => not upper.any(above => pins[row].has(above)))
}
