// Turns a typed table into rules, and marks its mistakes.
import unicode
import ./grammar { cell_allows, heading_gives, is_possible }
import ./notation { Domain, is_invisible, read_domain }
import ./rules { Policy, Rule, decide_the_same, mean_the_same }
import ./sheet { Row, Sheet }
import ./values { Values }
import ./zones { Block, Zone }

// Something that's wrong or missing in a field. `row` is none if that's in a column's heading.
pub data Slip { row: Size?, column: Size, reason: Text }

// There's one rule for each row. If any heading can't be read, there are no domains and no rules.
pub type Reading {
  pub readonly domains: List<Domain> = [],
  pub readonly rules: List<Rule> = [],
  pub readonly slips: List<Slip>,
  pub readonly policy: Policy,
}
  // No row matches impossible inputs, so no example that's taken from a row is impossible.
  claim every rule in @rules { keeps_within(rule.zone, @domains) }

// The zone has a cell for each input, and only values that the input can take.
spec fn keeps_within(zone: Zone, domains: [Domain]) -> Bool {
  zone.cells.size == domains.size and every at in 0..domains.size {
    every value: Int {
      if zone.cells[at].has(value) { is_possible(domains[at], value) }
    }
  }
}

pub fn read_sheet(typed: Sheet) -> Reading {
  // Each input takes the values that its heading gives, and each rule says what its row does.
  claim if result.has_inputs() { result.is_true_to(typed) }
  claim if not result.has_inputs() { result.rules.is_empty() and not result.slips.is_empty() }
  claim result.policy == typed.policy

  var domains = List<Domain>(), slips = List<Slip>()
  for column, input in typed.inputs {
    invariant if slips.is_empty() {
      domains.size == column
        and every at in 0..column { heading_gives(typed.inputs[at].values, domains[at]) }
    }

    domains.push(read_domain(input.values)) catch problem {
      slips.push(Slip { row: none, column, reason: problem.reason })
    }
  }

  if not slips.is_empty() { return Reading { slips, policy: typed.policy } }

  var listed = List<Rule>()
  for at, row in typed.rows {
    invariant listed.size == at and every rule in listed { keeps_within(rule.zone, domains) }
    invariant every slip in slips { slip.row is some(earlier) and earlier < at }
    invariant every done in 0..at {
      is_read_as(typed.rows[done], done, listed[done], domains, slips)
    }

    listed.push(read_row(row, at, domains, edit slips))
  }

  Reading { domains, rules: listed, slips, policy: typed.policy }
}

pub spec fn Reading.is_true_to(self, typed: Sheet) -> Bool {
  @domains.size == typed.inputs.size
    and (every at in 0..@domains.size { heading_gives(typed.inputs[at].values, @domains[at]) })
    and @rules.size == typed.rows.size
    and every at in 0..@rules.size { is_read_as(typed.rows[at], at, @rules[at], @domains, @slips) }
}

// A blank row matches nothing. In any other, a cell has the values that its text allows, or none if
// it's marked as a mistake. The outcome is marked if it's missing.
spec fn is_read_as(row: Row, at: Int, rule: Rule, domains: [Domain], slips: [Slip]) -> Bool {
  if row.cells.size != domains.size or rule.zone.cells.size != domains.size { return false }
  if row.is_blank() {
    return rule.outcome is none
      and not rule.has_bad_condition
      and every cell in rule.zone.cells { cell.is_empty() }
  }

  outcome = unicode.trim(row.outcome)
  (every column in 0..domains.size {
    is_cell_read_as(
      row.cells[column],
      domains[column],
      is_marked(slips, at, column),
      rule.zone.cells[column],
    )
  })
    and rule.has_bad_condition == (any column in 0..domains.size { is_marked(slips, at, column) })
    and is_marked(slips, at, domains.size) == is_invisible(outcome)
    and if is_invisible(outcome) { rule.outcome is none } else { rule.outcome == outcome }
}

spec fn is_cell_read_as(text: Str, domain: Domain, is_mistake: Bool, cell: Values) -> Bool {
  opaque
  every value: Int {
    cell.has(value) == (not is_mistake and cell_allows(domain, text, value))
  }
}

pub spec fn is_marked(slips: [Slip], row: Int, column: Int) -> Bool {
  any slip in slips { slip.row == row and slip.column == column }
}

// A cell that can't be read has no values, so its row matches nothing until it's mended.
fn read_row(row: Row, at: Size, domains: [Domain], edit slips: List<Slip>) -> Rule {
  proved require row.cells.size == domains.size >= 1
  proved require every slip in slips { slip.row != at }
  claim keeps_within(result.zone, domains) and is_read_as(row, at, result, domains, slips)
  claim (old slips).is_prefix_of(slips)
    and every i in (old slips).size..slips.size { slips[i].row == at }

  var cells = domains.map(_ => Values.empty())
  if row.is_blank() { return Rule { zone: Zone { cells }, outcome: none } }

  var has_bad_condition = false
  for column, domain in domains {
    invariant has_bad_condition == any done in 0..column { is_marked(slips, at, done) }
    invariant (old slips).is_prefix_of(slips) and every i in (old slips).size..slips.size {
      slips[i].row == at and slips[i].column < column
    }

    invariant keeps_within(Zone { cells }, domains)
      and every later in column..cells.size { cells[later].is_empty() }
    invariant every done in 0..column {
      is_cell_read_as(row.cells[done], domains[done], is_marked(slips, at, done), cells[done])
    }

    cells[column] = domain.read_cell(row.cells[column]) catch problem {
      slips.push(Slip { row: at, column, reason: problem.reason })
      has_bad_condition = true
      continue
    }
  }

  outcome = unicode.trim(row.outcome)
  if is_invisible(outcome) {
    slips.push(Slip { row: at, column: domains.size, reason: "Type the outcome that's required." })
    return Rule { zone: Zone { cells }, outcome: none, has_bad_condition }
  }

  Rule { zone: Zone { cells }, outcome, has_bad_condition }
}

pub fn Reading.has_inputs(self) -> Bool { not @domains.is_empty() }

pub fn Reading.has_slip(self, row: Size?, column: Size) -> Bool {
  @slips.any(slip => slip.row == row and slip.column == column)
}

// All the possible inputs.
pub fn Reading.space(self) -> Block {
  claim every point: List<Int> { result.has(point) == @is_possible(point) }

  Block { spans: @domains.map(domain => domain.span()) }
}

pub spec fn Reading.is_possible(self, point: [Int]) -> Bool {
  point.size == @domains.size and every at in 0..point.size { is_possible(@domains[at], point[at]) }
}

// The same outcomes match each point. If the first match wins, the same one also comes first.
pub spec fn has_same_outcomes(a: Reading, b: Reading) -> Bool {
  a.policy == b.policy
    and mean_the_same(a.rules, b.rules)
    and if b.policy == :first_wins { decide_the_same(a.rules, b.rules) }
}
