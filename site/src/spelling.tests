import ./examples { with_first_wins }
import ./merging { join }
import ./rules { outcomes_at }
import ./small_tables { RulePlan, all_points, rules_from, sheet_from }
import ./typed_tables { Lines, all_inputs, typed_from }
import ./written_tables { digit, table_of }

fn spelled(typed: Sheet) -> Sheet { spell_out(with_first_wins(typed)) }

test "spelling out changes no outcome, and is refused just for a mistake" (lines: Lines) {
  finished = lines.filter(line => line.outcome != :missing and not line.has_bad_level())
  if finished.size < lines.size { expect spelled(typed_from(lines)) fails Refusal.has_mistake }
  after = read_sheet(spelled(typed_from(finished)))
  expect after.policy == :must_agree and after.slips.is_empty()
  for point in all_inputs() {
    expect outcomes_at(after.rules, point).join(" ")
      == (finished.first_where(line => line.matches(point))?.outcome.name else "")
  }
}

test "each row goes, stays as it was typed or is split in its place" (drawn: List<RulePlan>) {
  plans = drawn.filter(plan => plan.is_on is not none)
  rules = rules_from(plans)

  // Spaces after the outcome tell which row a piece came from.
  var typed = sheet_from(plans)
  for row in 0..plans.size {
    typed.set_text(row, 3, typed.rows[row].outcome + " ".repeat(row))
  }

  after = spelled(typed)
  pieces = read_sheet(after).rules
  var next = 0
  for row, rule in rules {
    count = after.rows.count(it => it.outcome == typed.rows[row].outcome)
    expect after.rows[next..next + count].all(it => it.outcome == typed.rows[row].outcome)
    deciders = all_points()
      .filter(point => rule.matches(point))
      .filter_map(point => rules.find_where(other => other.matches(point)))

    if not deciders.has(row) {
      expect count == 0
    } else if deciders.all(other => rules[other].outcome == rule.outcome) {
      expect after.rows[next..next + count] == [typed.rows[row]]
    }

    for at in next..next + count {
      expect rule.zone.includes(pieces[at].zone)
      expect pieces[next..at].all(other => join(other.zone, pieces[at].zone) is none)
    }

    next += count
  }

  for point in all_points() {
    expect outcomes_at(pieces, point).join(" ")
      == (rules.first_where(rule => rule.matches(point))?.outcome else "")
  }
}

test "a row keeps its text if it overlaps another outcome only where its own wins" {
  expect spelled(table_of(digit + ["<= 4 | x", "3..6 | y", "|", "not 5..6 | x"]))
    == table_of(digit + ["<= 4 | x", "5..6 | y", "|", "not 5..6 | x"])
}

// Row n needs both of its own two inputs, so what's under n such rows falls into 2^n pieces.
fn pairs(count: Size, outcome: Str) -> List<Text> {
  List.filled_by(count, at => "{"-|-|".repeat(at)}1|1|{"-|-|".repeat(count - 1 - at)}{outcome}")
}

fn bits(count: Size) -> List<Text> { ["|".repeat(count), List.filled(count, "0..1").join("|")] }

test "a row isn't split by the rows that have its outcome" {
  rows = pairs(12, "-|trip") + ["{"-|".repeat(25)}trip"]
  after = spelled(table_of(bits(25) + ["{"-|".repeat(24)}1|off"] + rows))
  expect after.rows.size == 14
}

test "it's refused if it would come to more than 1,000 rows, and not at 1,000" {
  set_time_limit(120s)
  expect spelled(table_of(bits(18) + pairs(9, "trip") + ["{"-|".repeat(18)}run"])).rows.size == 521
  expect spelled(
    table_of(bits(20) + pairs(10, "trip") + ["{"-|".repeat(20)}run"])
  ) fails Refusal.too_long

  codes = ["N | Out", "0..2000"] + List.filled_by(1001, code => "{code} | on")
  expect spelled(table_of(codes)) fails Refusal.too_long
  expect spelled(table_of(codes[..1002].list() + ["7 | unused"])).rows.size == 1000
}
