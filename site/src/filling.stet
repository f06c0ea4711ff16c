// Turns a gap into a row.
import ./reading { read_sheet }
import ./rules { Rule }
import ./sheet { Sheet, has_same_headings }
import ./writing { cell_texts }
import ./zones { Zone }

// Returns the table with a row added for a gap. Only the person knows its outcome, so that's left
// blank. The new text is read back, and this returns none if it says anything else.
pub fn with_row_for(typed: Sheet, gap: Zone) -> Sheet? {
  // The new row matches just the gap, and the other rows say what they did.
  claim if result is some(after) {
    read_sheet(after).rules == read_sheet(typed).rules + [Rule { zone: gap, outcome: none }]
  }

  claim if result is some(after) {
    has_same_headings(after, typed)
      and after.policy == typed.policy
      and typed.rows.is_prefix_of(after.rows)
  }

  before = read_sheet(typed)
  var after = copy typed
  after.add_row(cell_texts(gap, before.domains))
  if read_sheet(after).rules == before.rules + [Rule { zone: gap, outcome: none }] {
    after
  } else {
    none
  }
}
