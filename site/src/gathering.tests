import ./examples { from_lines, with_first_wins }
import ./small_tables { CellPlan, RulePlan, Small, all_points, sheet_from }
import ./typed_tables { Lines, typed_from }

// The rows' numbers once they're gathered, if the first match wins.
fn numbers_of(rows: [Str]) -> List<Int> {
  headings: List<Str> = ["A | Out", "0..9"]
  gathered_order(read_sheet(with_first_wins(from_lines("", headings + rows)))).map(row => row + 1)
}

test "a row stays below one that overrides it, and the others are still gathered" {
  expect numbers_of(["0 | x", "1 | y", "1..2 | x"]) == [1, 2, 3]
  expect numbers_of(["0 | x", "1 | y", "1..2 | x", "3 | y", "4 | x"]) == [1, 2, 4, 3, 5]
}

test "a row passes one that it overlaps, if a higher row decides all that they share" {
  expect numbers_of(["3..5 | x", "0..4 | y", "4..9 | x"]) == [1, 3, 2]
}

test "a group comes down to a row that can't go up, unless that would change an outcome" {
  expect numbers_of(["0 | x", "1 | y", "1..2 | x", "3 | z", "3..4 | x"]) == [1, 2, 4, 3, 5]
  expect numbers_of(["0 | x", "1 | y", "1..2 | x", "2..3 | z", "3..4 | x"]) == [1, 2, 3, 4, 5]
}

test "blank rows go to the bottom, even past an “otherwise”" {
  expect numbers_of(["|", "0 | x", "|", "- | y"]) == [2, 4, 1, 3]
  expect numbers_of(["|", "|"]) == [1, 2] and numbers_of([]).is_empty()
}

// A row whose outcome is none is blank.
pub type Drawn = List<(CellPlan, CellPlan, Small?)> where it.size <= 10

pub fn sheet_of(rows: Drawn) -> Sheet {
  var typed = sheet_from(rows.map(((a, b, _)) => RulePlan { a, b, c: :anything, is_on: none }))
  for at, row in rows {
    if row.2 is some(outcome) {
      typed.set_text(at, 3, "{outcome}" + " ".repeat(at))
    } else {
      for column in 0..3 { typed.set_text(at, column, "") }
    }
  }

  typed
}

// Each outcome once, from the top.
fn first_appearances(rules: [Rule]) -> List<Text> {
  Set.of(rules.filter_map(rule => rule.outcome)).keys()
}

// The order that README.md gives where nothing is in the way.
fn plain_order(rules: [Rule]) -> List<Size> {
  var order = List<Size>()
  for outcome in first_appearances(rules).map(it => some(it)) + [none] {
    for row, rule in rules {
      if rule.outcome == outcome { order.push(row) }
    }
  }

  order
}

pub fn winners(rules: [Rule]) -> List<Text?> {
  all_points().map(point => rules.first_where(rule => rule.matches(point))?.outcome)
}

test "where rows must agree, each outcome has one group" (rows: Drawn) {
  meaning = read_sheet(sheet_of(rows))
  expect gathered_order(meaning) == plain_order(meaning.rules)
}

test "if the first match wins, each outcome has one group unless that changes a winner" (
  rows: Drawn,
) {
  meaning = read_sheet(with_first_wins(sheet_of(rows)))
  (before, order, plain) = (meaning.rules, gathered_order(meaning), plain_order(meaning.rules))
  expect (order == plain) == (winners(plain.map(row => before[row])) == winners(before))

  after = order.map(row => before[row])
  expect winners(after) == winners(before)

  // Either way, the outcomes first appear in the same order, and so do each one's rows.
  expect plain_order(after).map(at => order[at]) == plain
}

test "gathering keeps each row's text, and leaves a table with a mistake alone" (lines: Lines) {
  for typed in [typed_from(lines), with_first_wins(typed_from(lines))] {
    after = gathered(typed)
    expect after.rows.sorted_by(row => (row.cells, row.outcome))
      == typed.rows.sorted_by(row => (row.cells, row.outcome))
    if lines.any(line => line.outcome == :missing or line.has_bad_level()) { expect after == typed }
  }
}
