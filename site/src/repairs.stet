// The changes that the page can make by itself: filling a gap, merging rows and spelling them out.
import widgets/toasts
import ./checks
import ./coverage { Gap }
import ./cursor
import ./editor
import ./filling
import ./merging { Merge }
import ./probe
import ./row_merging
import ./sheet { Sheet }
import ./spelling

// The cursor goes to the outcome, which is left blank.
pub fn fill(gap: Gap) {
  next = filling.with_row_for(editor.typed, gap.zone) else panic("a gap can be written as a row")
  editor.replace_with(next)
  probe.move_to(gap.example)
  cursor.focus_cell(editor.typed.rows.size - 1, next.inputs.size)
}

pub fn fill_next() {
  if probe.next_gap is some(gap) { fill(gap) } else { toasts.show("No gap has been found.") }
}

pub fn merge(pair: Merge) {
  next = row_merging.merge_rows(editor.typed, pair.first, pair.second)
    else panic("an offered merge can be made")
  show_rewritten(next)
  toasts.show("Merged row {pair.dropped() + 1} into row {pair.kept + 1}. No outcome has changed.")
}

pub fn merge_next() {
  if checks.merges.first() is some(pair) { merge(pair) } else { say_nothing_merges() }
}

pub fn merge_all() {
  merged = row_merging.merge_all(editor.typed)
  (before, after) = (editor.typed.rows.size, merged.sheet.rows.size)
  done = match (after < before, merged.has_moved_rows) {
    (true, true) => "Merged {before} rows into {after}, and moved rows to gather them by outcome."
    (true, false) => "Merged {before} rows into {after}."
    (false, true) => "Moved rows to gather them by outcome."
    (false, false) => return say_nothing_merges_or_moves()
  }

  show_rewritten(merged.sheet)
  toasts.show("{done} No outcome has changed.")
}

pub fn spell_out() {
  next = spelling.spell_out(editor.typed) catch refusal {
    reason = match refusal {
      :has_mistake => "It has a mistake to mend first."
      :too_intricate => "It's too intricate."
      :too_long => "It would come to more than {spelling.max_rows.with_commas()} rows."
    }

    return toasts.show("This table can't be spelled out. {reason}", kind: :error)
  }

  show_rewritten(next)
  rows = next.rows.size.with_noun("row", "rows")
  toasts.show("Spelled out as {rows}. No outcome has changed.")
}

// Rows move up under the cursor, so it's taken out of the table before the next key can go astray.
fn show_rewritten(next: Sheet) {
  editor.replace_with(next)
  Window.focus("findings")
}

fn say_nothing_merges() { toasts.show("No two rows can be merged.") }

fn say_nothing_merges_or_moves() {
  if editor.meaning.slips.is_empty() {
    toasts.show("There's nothing to merge or move.")
  } else {
    toasts.show("No two rows can be merged, and a table with a mistake isn't gathered.")
  }
}
