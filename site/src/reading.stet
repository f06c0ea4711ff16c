// Turns a typed table into rules, and merges its rows.
import unicode
import ./merging { mean_the_same, merged }
import ./notation { Domain, read_domain }
import ./rules { Rule }
import ./sheet { Row, Sheet }
import ./values { Values }
import ./zones { Block, Zone }

// Something that's wrong or missing in a field. `row` is none if that's in a column's heading.
pub data Slip { row: Size?, column: Size, reason: Text }

// There's one rule for each row. If any heading can't be read, there are no domains and no rules.
pub data Reading { domains: List<Domain> = [], rules: List<Rule> = [], slips: List<Slip> }

pub fn read_sheet(typed: Sheet) -> Reading {
  var domains = List<Domain>(), slips = List<Slip>()
  for column, input in typed.inputs {
    domains.push(read_domain(input.values)) catch problem {
      slips.push(Slip { row: none, column, reason: problem.reason })
    }
  }

  if not slips.is_empty() { return Reading { slips } }

  var listed = List<Rule>()
  for at, row in typed.rows { listed.push(read_row(row, at, domains, edit slips)) }
  Reading { domains, rules: listed, slips }
}

// A cell that can't be read has no values, so its row matches nothing until it's mended.
fn read_row(row: Row, at: Size, domains: [Domain], edit slips: List<Slip>) -> Rule {
  var cells = domains.map(_ => Values.empty())
  if row.is_blank() { return Rule { zone: Zone { cells }, outcome: none } }

  for column, domain in domains {
    cells[column] = domain.read_cell(row.cells[column]) catch problem {
      slips.push(Slip { row: at, column, reason: problem.reason })
      continue
    }
  }

  outcome = unicode.trim(row.outcome)
  if outcome.is_empty() {
    slips.push(Slip { row: at, column: domains.size, reason: "Type the outcome that's required." })
    return Rule { zone: Zone { cells }, outcome: none }
  }

  Rule { zone: Zone { cells }, outcome }
}

pub fn Reading.has_inputs(self) -> Bool { not @domains.is_empty() }

pub fn Reading.has_slip(self, row: Size?, column: Size) -> Bool {
  @slips.any(slip => slip.row == row and slip.column == column)
}

// All the possible inputs.
pub fn Reading.space(self) -> Block { Block { spans: @domains.map(domain => domain.span()) } }

// The cells of a row that matches just this zone.
pub fn Reading.cell_texts(self, zone: Zone) -> List<Text> {
  List.filled_by(@domains.size, at => @domains[at].cell_text(zone.cells[at]))
}

// Returns the table with two rows made one, or none if they can't be. The new text is read back and
// compared with the merged rules, so the claim doesn't depend on how a cell is written.
pub fn merge_rows(typed: Sheet, first: Size, second: Size) -> Sheet? {
  // Merging rows never changes any outcome.
  claim if result is some(after) {
    mean_the_same(read_sheet(after).rules, read_sheet(typed).rules)
  }

  before = read_sheet(typed)
  wanted = try merged(before.rules, first, second)
  after = rewritten(typed, before, first, second, wanted[first].zone)
  if read_sheet(after).rules == wanted { after } else { none }
}

// A cell keeps its spelling if either row already had it, so "<= 4" doesn't turn into "-20..4".
fn rewritten(typed: Sheet, before: Reading, first: Size, second: Size, zone: Zone) -> Sheet {
  var after = copy typed
  for column, cell in zone.cells {
    same = [first, second].first_where(row => before.rules[row].zone.cells[column] == cell)
    text =
      same.map(row => typed.rows[row].text_at(column)) else before.domains[column].cell_text(cell)
    after.set_text(first, column, text)
  }

  after.remove_row(second)
  after
}

// Merges rows until no two can be. Another order might end with fewer.
pub fn merge_all(typed: Sheet) -> Sheet {
  claim mean_the_same(read_sheet(result).rules, read_sheet(typed).rules)

  var shortest = copy typed
  loop {
    [next] = merging.find_merges(read_sheet(shortest).rules, 1) else return shortest
    shortest = merge_rows(shortest, next.first, next.second) else return shortest
  }
}
