// Rewrites a table whose first match wins as one whose rows must agree.
import ./reading { Reading, read_sheet }
import ./report { examine }
import ./rules { Rule }
import ./sheet { Sheet }
import ./trimming { pieces_of }
import ./zones { Zone }

pub const max_rows = 1000

pub type Refusal = has_mistake | too_intricate | too_long

pub fn spell_out(typed: Sheet) -> Sheet fails Refusal {
  require typed.policy == :first_wins

  before = read_sheet(typed)
  if not before.slips.is_empty() { fail Refusal.has_mistake }
  found = examine(before).decisions else fail Refusal.too_intricate

  var after = Sheet(typed.title, typed.inputs, typed.outcome_name), wanted = List<Rule>()
  for row, rule in before.rules {
    pieces = pieces_of(row, before.rules, found.shares)
    if wanted.size + pieces.size > max_rows { fail Refusal.too_long }
    for zone in pieces {
      after.add_row(piece_texts(zone, row, typed, before), typed.rows[row].outcome)
      wanted.push(Rule { zone, outcome: rule.outcome })
    }
  }

  // The new text is read back, so the claims don't depend on how a cell is written.
  if read_sheet(after).rules != wanted { panic("a piece can be written as a row") }
  after
}

// A cell that hasn't been trimmed keeps its spelling.
fn piece_texts(piece: Zone, row: Size, typed: Sheet, before: Reading) -> List<Text> {
  List.filled_by(typed.inputs.size, column => {
    cell = piece.cells[column]
    if cell == before.rules[row].zone.cells[column] {
      typed.rows[row].cells[column]
    } else {
      before.domains[column].cell_text(cell)
    }
  })
}
