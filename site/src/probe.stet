// The one combination of inputs that the person is looking at. The table marks the rows that match
// it.
import ./checks
import ./coverage { Gap }
import ./decisions { example_decided_by }
import ./editor
import ./rules { matching, outcomes_at }
import ./shares { share_out }
import ./zones { Zone }

var chosen: List<Int>? = none

// Until one is chosen, or if an edit makes it impossible, the first fault's example stands in.
pub live point: List<Int> = if @chosen is some(chosen) and editor.meaning.space().has(chosen) {
  chosen
} else {
  checks.conflicts.first()?.example
    else checks.gaps.first()?.example
    else checks.unused.first()?.example
    else editor.meaning.space().spans.map(span => span.low)
}

tested claim editor.meaning.space().has(@point)

live matched = matching(editor.meaning.rules, @point)

// The matching rows that have a say, and those that don't since the first match wins.
pub live rows = if editor.typed.policy == :first_wins {
  @matched[..min(@matched.size, 1)].list()
} else {
  @matched
}

pub live overridden = @matched[@rows.size..].list()
pub live outcomes = outcomes_at(@rows.map(row => editor.meaning.rules[row]), @point)

// The gap that the key fills: the one that's being looked at, or else the first.
pub live next_gap: Gap? =
  checks.gaps.first_where(gap => gap.zone.has(@point)) else checks.gaps.first()

pub fn move_to(next: [Int]) { @chosen = next.list() }

// Goes to inputs that the row decides, or failing that, to some that it matches.
pub fn move_to_row(row: Size) {
  zone = editor.meaning.rules[row].zone
  @chosen = decided_example(row, zone) else zone.example()
}

fn decided_example(row: Size, zone: Zone) -> List<Int>? {
  if editor.typed.policy == :must_agree { return none }
  if checks.decided is some(found) { return example_decided_by(row, found.shares) }

  // One row can often be shared out when the whole table is too intricate.
  example_decided_by(row, try share_out(zone, editor.meaning.rules[..row + 1]))
}

pub fn set_input(input: Size, value: Int) {
  span = editor.meaning.domains[input].span()
  var next = copy @point
  next[input] = value.clamp(span.low, span.high)
  @chosen = next
}

pub fn reset() { @chosen = none }
