// Brings the rows that have the same outcome together, where that makes no difference to any input.
import ./decisions { decide, rows_deciding }
import ./reading { Reading, has_same_outcomes, read_sheet }
import ./rules { Rule, decide_the_same, decides, gives_first, mean_the_same, some_row_decides }
import ./sheet { Sheet, has_same_headings }

part proofs/gathering

pub fn gathered(typed: Sheet) -> Sheet {
  claim has_same_outcomes(read_sheet(result), read_sheet(typed))

  // No row is added or lost, and no cell's text changes.
  claim is_permutation(result.rows, typed.rows) and has_same_headings(result, typed)
  claim if not read_sheet(typed).slips.is_empty() { result == typed }

  before = read_sheet(typed)
  if not before.slips.is_empty() { return typed }
  order = gathered_order(before)
  wanted = order.map(row => before.rules[row])
  var after = copy typed
  after.reorder_rows(order)
  proof reordering_keeps_items(typed.rows, order)
  proof reordering_means_the_same(before.rules, order, wanted)
  proof if typed.policy == :first_wins { reordering_decides_the_same(before.rules, order, wanted) }

  // The rows are read back, so the claims don't depend on a row reading the same in any place.
  if read_sheet(after).rules != wanted { panic("a row says the same wherever it stands") }
  after
}

// Returns the rows' positions, in their new order. Rows that have no outcome go last, so those
// have to be blank.
fn gathered_order(meaning: Reading) -> List<Size> {
  proved require every rule in meaning.rules { rule.outcome is not none or rule.zone.is_empty() }
  claim is_order_of(result, meaning.rules.size)
  claim if meaning.policy == :first_wins { keeps_deciders_on_top(result, meaning.rules) }

  var pins = pins_for_outcomes(meaning)
  pin_first_appearances(edit pins, meaning.rules)
  blank = positions(meaning.rules, rule => rule.outcome is none)
  order_by_outcome(meaning.rules, pins) + blank
}

// Each position is there once.
spec fn is_order_of(order: [Size], size: Int) -> Bool {
  (every row in order { row < size }) and every row: Size { order.count_of(row) == Int(row < size) }
}

// No row comes above one that decides any of its combinations.
spec fn keeps_deciders_on_top(order: [Size], rules: [Rule]) -> Bool {
  every lower in 0..order.size {
    every upper in 0..lower { not overrides(rules, order[lower], order[upper]) }
  }
}

spec fn overrides(rules: [Rule], above: Int, row: Int) -> Bool {
  0 <= above < row < rules.size
    and any point: List<Int> { decides(rules, above, point) and rules[row].matches(point) }
}

fn positions(rules: [Rule], is_sought: pure fn(Rule) -> Bool) -> List<Size> {
  var found = List<Size>()
  for row, rule in rules {
    invariant every done: Size {
      found.count_of(done) == Int(done < row and is_sought(rules[done]))
    }

    if is_sought(rule) { found.push(row) }
  }

  found
}

// A row's pins are rows that it may not go above.
type Pins = Set<Size>

spec fn pins_the_overridden(pins: [Pins], rules: [Rule]) -> Bool {
  every row in 0..pins.size {
    every above: Size {
      if overrides(rules, above, row) { pins[row].has(above) }
    }
  }
}

// No row has gone above one that pins it.
spec fn obeys(order: [Size], pins: [Pins]) -> Bool {
  (every row in order { row < pins.size }) and every lower in 0..order.size {
    every upper in 0..lower {
      order[upper] <= order[lower] or not pins[order[upper]].has(order[lower])
    }
  }
}

// If the first match wins, a row is pinned by those that decide any of its combinations. Where
// they're too intricate to find, any earlier row that overlaps it could be one.
fn pins_for_outcomes(meaning: Reading) -> List<Pins> {
  claim result.size == meaning.rules.size
  claim if meaning.policy == :first_wins { pins_the_overridden(result, meaning.rules) }

  rules = meaning.rules
  if meaning.policy == :must_agree { return rules.map(_ => Set<Size>()) }
  if decide(meaning.space(), rules) is some(found) {
    return rules.map(rule => Set.of(rows_deciding(rule.zone, found.shares)))
  }

  List.filled_by(rules.size, row => {
    Set.of(positions(rules[..row], above => above.zone.overlaps(rules[row].zone)))
  })
}

// Each outcome's first row is pinned by that of the outcome before it.
fn pin_first_appearances(edit pins: [Pins], rules: [Rule]) {
  claim every row in 0..pins.size {
    every above: Size {
      if (old pins)[row].has(above) { pins[row].has(above) }
    }
  }

  var seen = Set<Text>(), previous: Size? = none
  for row, rule in rules {
    if rule.outcome is some(outcome) and seen.add(outcome) {
      if previous is some(above) { _ = pins[row].add(above) }
      previous = row
    }
  }
}

// Each row goes up to the last group that has its outcome, or else that group comes down to it.
fn order_by_outcome(rules: [Rule], pins: [Pins]) -> List<Size> {
  proved require pins.size == rules.size
  claim obeys(result, pins)
  claim every row: Size {
    result.count_of(row) == Int(row < rules.size and rules[row].outcome is not none)
  }

  var order = List<Size>()
  for row, rule in rules {
    invariant obeys(order, pins) and every done in order { done < row }
    invariant every done: Size {
      order.count_of(done) == Int(done < row and rules[done].outcome is not none)
    }

    if rule.outcome is none { continue }
    end = place_after_last(order, other => rules[other].outcome == rule.outcome)
    start = place_after_last(order[..end], other => rules[other].outcome != rule.outcome)
    if end > 0 and can_swap(order[end..], [row], pins) {
      order.insert(end, row)
    } else if can_swap(order[start..end], order[end..], pins) {
      order = order[..start].list() + order[end..] + order[start..end] + [row]
    } else {
      order.push(row)
    }
  }

  order
}

fn place_after_last(rows: [Size], is_sought: fn(Size) -> Bool) -> Size {
  if rows.find_last_where(is_sought) is some(at) { at + 1 } else { 0 }
}

fn can_swap(upper: [Size], lower: [Size], pins: [Pins]) -> Bool {
  lower.all(row => not upper.any(above => pins[row].has(above)))
}
