import ./examples { with_first_wins }
import ./small_tables { FinishedRows, finished_sheet, first_outcomes }
import ./typed_tables { Lines, typed_from }
import ./written_tables { digit, table_of }

// The rows' numbers once they're gathered, if the first match wins.
fn gathered_numbers(rows: [Text]) -> List<Int> {
  gathered_order(read_sheet(table_of(digit + rows, policy: :first_wins))).map(row => row + 1)
}

test "a row stays below one that overrides it, and the others are still gathered" {
  expect gathered_numbers(["0 | x", "1 | y", "1..2 | x"]) == [1, 2, 3]
  expect gathered_numbers(["0 | x", "1 | y", "1..2 | x", "3 | y", "4 | x"]) == [1, 2, 4, 3, 5]
}

test "a row passes one that it overlaps, if a higher row decides all that they share" {
  expect gathered_numbers(["3..5 | x", "0..4 | y", "4..9 | x"]) == [1, 3, 2]
}

test "a group comes down to a row that can't go up, unless that would change an outcome" {
  expect gathered_numbers(["0 | x", "1 | y", "1..2 | x", "3 | z", "3..4 | x"]) == [1, 2, 4, 3, 5]
  expect gathered_numbers(["0 | x", "1 | y", "1..2 | x", "2..3 | z", "3..4 | x"]) == [1, 2, 3, 4, 5]
}

test "blank rows go to the bottom, even past an “otherwise”" {
  expect gathered_numbers(["|", "0 | x", "|", "- | y"]) == [2, 4, 1, 3]
  expect gathered_numbers(["|", "|"]) == [1, 2] and gathered_numbers([]).is_empty()
}

// Each outcome once, from the top.
fn first_appearances(rules: [Rule]) -> List<Text> {
  Set.of(rules.filter_map(rule => rule.outcome)).keys()
}

// The order that README.md gives where nothing is in the way.
fn plain_order(rules: [Rule]) -> List<Size> {
  var order = List<Size>()
  for outcome in first_appearances(rules).map(it => some(it)) + [none] {
    for row, rule in rules {
      if rule.outcome == outcome { order.push(row) }
    }
  }

  order
}

test "where rows must agree, each outcome has one group" (rows: FinishedRows) {
  meaning = read_sheet(finished_sheet(rows))
  expect gathered_order(meaning) == plain_order(meaning.rules)
}

test "if the first match wins, each outcome has one group unless that changes a winner" (
  rows: FinishedRows,
) {
  meaning = read_sheet(with_first_wins(finished_sheet(rows)))
  (before, order, plain) = (meaning.rules, gathered_order(meaning), plain_order(meaning.rules))
  expect (order == plain)
    == (first_outcomes(plain.map(row => before[row])) == first_outcomes(before))

  after = order.map(row => before[row])
  expect first_outcomes(after) == first_outcomes(before)

  // Either way, the outcomes first appear in the same order, and so do each one's rows.
  expect plain_order(after).map(at => order[at]) == plain
}

test "gathering keeps each row's text, and leaves a table with a mistake alone" (lines: Lines) {
  for typed in [typed_from(lines), with_first_wins(typed_from(lines))] {
    after = gathered(typed)
    expect after.rows.sorted_by(row => (row.cells, row.outcome))
      == typed.rows.sorted_by(row => (row.cells, row.outcome))
    if lines.any(line => line.outcome == :missing or line.has_bad_level()) { expect after == typed }
  }
}
