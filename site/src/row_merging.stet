// Merge and Merge all, on the table as it's typed. merging.stet says when two rules can be one.
import ./gathering { gathered }
import ./merge_search { Shortening }
import ./merging { Merge, has_nothing_to_merge, merge_of }
import ./notation { Domain }
import ./reading { has_same_outcomes, is_marked, read_sheet }
import ./rules { Rule }
import ./sheet { Sheet, has_same_headings }
import ./writing { cell_texts_from }

// Returns the table with two rows made one, or none if they can't be. The new text is read back and
// compared with the merged rules, so the claim doesn't depend on how a cell is written.
pub fn merge_rows(typed: Sheet, first: Size, second: Size) -> Sheet? {
  // Merging rows never changes any outcome.
  claim if result is some(after) { has_same_outcomes(read_sheet(after), read_sheet(typed)) }

  // Nothing that was typed is lost, outside those two rows.
  claim if result is some(after) {
    first < second < typed.rows.size
      and has_same_headings(after, typed)
      and after.rows.size == typed.rows.size - 1
  }

  claim if result is some(after) {
    others = typed.rows.without(second).without(first)
    after.rows.without(first) == others
      or (typed.policy == :first_wins and after.rows.without(second - 1) == others)
  }

  // Neither of them has a mistake in it, which would be lost before it could be mended.
  claim if result is not none {
    every column in 0..=typed.inputs.size {
      not is_marked(read_sheet(typed).slips, first, column)
        and not is_marked(read_sheet(typed).slips, second, column)
    }
  }

  before = read_sheet(typed)
  merge = try merge_of(before.rules, first, second, typed.policy)
  var after = copy typed, wanted = copy before.rules
  write_merge(edit after, merge, before.rules, before.domains)
  merge.make(edit wanted, typed.policy)
  if read_sheet(after).rules == wanted { after } else { none }
}

pub data AllMerged { sheet: Sheet, has_moved_rows: Bool }

// Merge all. If the first match wins, gathering can take away what stood between two rows. So it
// takes turns with merging, until neither has anything to do.
pub fn merge_all(typed: Sheet) -> AllMerged {
  claim has_same_outcomes(read_sheet(result.sheet), read_sheet(typed))
  claim has_same_headings(result.sheet, typed)
  claim has_nothing_to_merge(read_sheet(result.sheet).rules, typed.policy)

  var sheet = merge_repeatedly(typed), has_moved_rows = false
  loop {
    invariant sheet.policy == typed.policy
    invariant has_nothing_to_merge(read_sheet(sheet).rules, typed.policy)

    next = gathered(sheet)
    if next == sheet { return AllMerged { sheet, has_moved_rows } }
    sheet = merge_repeatedly(next)
    has_moved_rows = true
  }
}

// Merges rows until no two can be. Another order might end with fewer.
fn merge_repeatedly(typed: Sheet) -> Sheet {
  claim has_same_outcomes(read_sheet(result), read_sheet(typed))
  claim has_same_headings(result, typed)
  claim has_nothing_to_merge(read_sheet(result).rules, typed.policy)

  before = read_sheet(typed)
  var shortest = copy typed, work = Shortening(before.rules, typed.policy)
  while work.next_merge() is some(next) {
    write_merge(edit shortest, next, work.rules, before.domains)
    work.make(next)
  }

  // Reading a long table takes far longer than a merge, so it's read back only once.
  if read_sheet(shortest).rules != work.rules { panic("a merged rule can be written as a row") }
  shortest
}

// The merged row is spelled like the one whose place it takes, or failing that, like the other.
fn write_merge(edit typed: Sheet, merge: Merge, rules: [Rule], domains: [Domain]) {
  sources = [merge.kept, merge.dropped()]
  typed.set_cells(merge.kept, cell_texts_from(sources, merge.rule.zone, domains, typed.rows, rules))
  typed.remove_row(merge.dropped())
}
