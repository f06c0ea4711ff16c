// The one combination of inputs that the person is looking at. The table marks the rows that match
// it.
import ./checks
import ./coverage { Gap }
import ./editor
import ./rules { matching, outcomes_at }

var chosen: List<Int>? = none

// Until one is chosen, or if an edit makes it impossible, the first fault's example stands in.
pub live point: List<Int> = if @chosen is some(chosen) and editor.meaning.space().has(chosen) {
  chosen
} else {
  checks.conflicts.first()?.example
    else checks.gaps.first()?.example
    else editor.meaning.space().spans.map(span => span.low)
}

tested claim editor.meaning.space().has(@point)

live matched = matching(editor.meaning.rules, @point)

// The matching rows that have a say, and those that don't since the first match wins.
pub live rows = if editor.typed.policy == :first_wins { @matched[..min(@matched.size, 1)].list() } else { @matched }
pub live overridden = @matched[@rows.size..].list()
pub live outcomes = outcomes_at(@rows.map(row => editor.meaning.rules[row]), @point)

// The gap that the key fills: the one that's being looked at, or else the first.
pub live next_gap: Gap? =
  checks.gaps.first_where(gap => gap.zone.has(@point)) else checks.gaps.first()

pub fn move_to(next: [Int]) { @chosen = next.list() }

pub fn set_input(input: Size, value: Int) {
  span = editor.meaning.domains[input].span()
  var next = copy @point
  next[input] = value.clamp(span.low, span.high)
  @chosen = next
}

pub fn reset() { @chosen = none }
