// Rewrites a table whose first match wins as one whose rows must agree.
import ./reading { read_sheet }
import ./report { examine }
import ./rules { Rule, decides, gives, gives_first, has_clash, has_no_row, some_row_decides }
import ./sheet { Sheet, has_same_headings }
import ./trimming { pieces_of }
import ./writing { cell_texts_from }

part proofs/spelling

pub const max_rows = 1000

pub type Refusal = has_mistake | too_intricate | too_long

pub fn spell_out(typed: Sheet) -> Sheet fails Refusal {
  require typed.policy == :first_wins

  // Any inputs get just the outcome that came first. So gaps stay gaps, and nothing conflicts.
  claim if succeeds {
    spells_out(read_sheet(result).rules, read_sheet(typed).rules)
  }

  claim if succeeds {
    result.policy == :must_agree and has_same_headings(result, typed) and result.rows.size <= 1000
  }

  // A row with a mistake would be lost before it could be mended.
  claim if succeeds { read_sheet(typed).slips.is_empty() }

  before = read_sheet(typed)
  if not before.slips.is_empty() { fail Refusal.has_mistake }
  found = examine(before).decisions else fail Refusal.too_intricate

  var after = Sheet(typed.title, typed.inputs, typed.outcome_name), wanted = List<Rule>()
  for row, rule in before.rules {
    // No piece contradicts the table.
    invariant every piece in wanted { gives_only_what_wins(piece, before.rules) }

    // And all that the rows above decide is in some piece.
    invariant every point: List<Int> {
      every done in 0..row {
        if decides(before.rules, done, point) { not has_no_row(wanted, point) }
      }
    }

    pieces = pieces_of(row, before.rules, found.shares)
    if wanted.size + pieces.size > max_rows { fail Refusal.too_long }
    wanted.append(pieces.map(zone => Rule { zone, outcome: rule.outcome }))
    for zone in pieces {
      cells = cell_texts_from([row], zone, before.domains, typed.rows, before.rules)
      after.add_row(cells, typed.rows[row].outcome)
    }
  }

  proof pieces_spell_out(wanted, before.rules)

  // The new text is read back, so the claims don't depend on how a cell is written.
  if read_sheet(after).rules != wanted { panic("a piece can be written as a row") }
  after
}

spec fn spells_out(after: [Rule], before: [Rule]) -> Bool {
  every point: List<Int> {
    (every outcome: Text? {
      gives(after, point, outcome) == gives_first(before, point, outcome)
    })
      and has_no_row(after, point) == has_no_row(before, point)
      and not has_clash(after, point)
  }
}

spec fn gives_only_what_wins(piece: Rule, before: [Rule]) -> Bool {
  every point: List<Int> {
    if piece.matches(point) { gives_first(before, point, piece.outcome) }
  }
}
