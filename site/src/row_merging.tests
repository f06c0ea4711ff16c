import random
import ./examples { with_first_wins }
import ./merge_search { find_merges }
import ./rules { matching, outcomes_at }
import ./sheet { Row }
import ./small_tables {
  CellPlan, FinishedRows, RulePlan, finished_sheet, first_outcomes, sheet_from,
}
import ./typed_tables { Line, Lines, all_inputs, typed_from }
import ./written_tables { digit, digit_and_letter, table_of }

test "a merge rewrites only the cell that changes" {
  typed = table_of(digit_and_letter + ["<5 | a | on", ">4 | - | off", "0 to 4 | C | ␣on␣"])
  expect merge_rows(typed, 0, 2) == table_of(digit_and_letter + ["<5 | a, c | on", ">4 | - | off"])
  expect merge_rows(typed, 0, 1) is none
}

test "merging repeatedly goes on to the merges that earlier ones allow" {
  typed =
    table_of(digit_and_letter + ["<5 | a | on", ">4 | a | on", "<5 | b, c | on", ">4 | b, c | on"])
  expect merge_repeatedly(typed) == table_of(digit_and_letter + ["- | - | on"])
}

test "a merge never swallows a row that's half typed" {
  typed = table_of(digit_and_letter + ["- | - | on", "3.. | a | on", "3 | a |", "||"])
  expect merge_repeatedly(typed) == typed
}

// They have the same outcome, and either differ in one input or lie one inside the other.
fn can_merge(a: Line, b: Line) -> Bool {
  if a.outcome == :missing or a.outcome != b.outcome { return false }
  if a.has_bad_level() or b.has_bad_level() { return false }
  in_a = all_inputs().filter(point => a.matches(point))
  in_b = all_inputs().filter(point => b.matches(point))
  in_a.all(point => in_b.has(point))
    or in_b.all(point => in_a.has(point))
    or any input in 0..2 { values_of(in_a, input) == values_of(in_b, input) }
}

fn values_of(points: [List<Int>], input: Size) -> List<Int> {
  Set.of(points.map(point => point[input])).keys().sorted()
}

fn expect_same_outcomes(typed: Sheet, lines: [Line]) {
  after = read_sheet(typed).rules
  for point in all_inputs() {
    matched = lines.filter(line => line.matches(point))
    wanted = ["cool", "heat"].filter(name => matched.any(line => line.outcome.name == name))
    expect outcomes_at(after, point).sorted().join(" ") == wanted.join(" ")
    expect matching(after, point).is_empty() == matched.is_empty()
  }
}

test "rows merge, and are offered, just when README.md says that they can" (lines: Lines) {
  typed = typed_from(lines)
  offered = find_merges(read_sheet(typed).rules, :must_agree)
  for second, b in lines {
    expect offered.first_where(it => it.second == second)?.first
      == lines[..second].find_where(a => can_merge(a, b))

    for first, a in lines[..second] {
      after = merge_rows(typed, first, second)
      expect (after is not none) == can_merge(a, b)
      if after is some(shorter) { expect_same_outcomes(shorter, lines) }
    }
  }
}

test "merging repeatedly leaves nothing to merge, and every mistake to mend" (lines: Lines) {
  typed = typed_from(lines)
  shortest = merge_repeatedly(typed)
  expect_same_outcomes(shortest, lines)
  expect find_merges(read_sheet(shortest).rules, :must_agree).is_empty()
  expect read_sheet(shortest).slips.size == read_sheet(typed).slips.size
}

// What pressing Alt+M gives, until nothing is offered.
fn merged_one_by_one(typed: Sheet) -> Sheet {
  var shortest = copy typed
  while find_merges(read_sheet(shortest).rules, typed.policy).first() is some(next) {
    shortest = merge_rows(shortest, next.first, next.second) else panic("it was offered")
  }

  shortest
}

test "merging repeatedly gives the text and order that merging one by one does" (lines: Lines) {
  for typed in [typed_from(lines), with_first_wins(typed_from(lines))] {
    expect merge_repeatedly(typed) == merged_one_by_one(typed)
  }
}

// Narrow rows seldom overlap, so one merge often leads to the next, or clears its way.
fn crowded(seed: u32) -> Sheet {
  var rng = random.new(seed), typed = table_of(digit_and_letter)
  for _ in 0..30 {
    low = rng.below(9)
    digits: List<Text> = ["{low}", "{low} to {low + 1}", "= {low}", "{low}, 9"]
    mode = if rng.below(30) == 0 { "" } else { ["a", "B", "c", "not a", "*"][rng.below(5)] }
    outcome = if rng.below(30) == 0 { "" } else { ["x", " x", "y", "z"][rng.below(4)] }
    typed.add_row([digits[rng.below(4)], mode], outcome)
  }

  typed
}

test "so it does in a crowded table" (seed: u32) {
  for typed in [crowded(seed), with_first_wins(crowded(seed))] {
    expect merge_repeatedly(typed) == merged_one_by_one(typed)
  }
}

test "if the first match wins, a merge goes up, or else down, or else isn't made" {
  cases: List<(Text, List<Text>)> = [
    ("2..6", ["0..2 | - | x", "2..6 | - | y", "5..9 | * | ␣x"]),
    ("2..4", ["0..2, 5..9 | - | x", "2..4 | - | y"]),
    ("3..6", ["3..6 | - | y", "0..2, 5..9 | * | ␣x"]),
  ]
  for (middle, wanted) in cases {
    rows: List<Text> = ["0..2 | - | x", "{middle} | - | y", "5..9 | * | ␣x"]
    expect merge_repeatedly(table_of(digit_and_letter + rows, policy: :first_wins))
      == table_of(digit_and_letter + wanted, policy: :first_wins)
  }
}

test "a row with no outcome is in a merge's way, and so is one that can't be read" {
  typed =
    table_of(digit_and_letter + ["0..2 | - | x", "- | a |", "5..9 | - | x"], policy: :first_wins)
  expect merge_rows(typed, 0, 2) is none
  mistyped =
    table_of(digit_and_letter + ["0..2 | - | x", "- | zz | y", "5..9 | - | x"], policy: :first_wins)
  expect merge_repeatedly(mistyped) == mistyped
}

test "rows merge on one side of a mistyped row, and across it only where rows must agree" {
  typed = table_of(digit + ["0..1 | run", "2 | run", "5..8. | stop", "3..6 | run"])
  expect merge_repeatedly(with_first_wins(typed))
    == table_of(digit + ["0..2 | run", "5..8. | stop", "3..6 | run"], policy: :first_wins)
  expect merge_repeatedly(typed) == table_of(digit + ["0..6 | run", "5..8. | stop"])
}

test "a wholly blank row stops no merge" {
  (typed, wanted) =
    (table_of(digit + ["0..2 | run", "|", "3..6 | run"]), table_of(digit + ["0..6 | run", "|"]))
  expect merge_repeatedly(typed) == wanted
    and merge_repeatedly(with_first_wins(typed)) == with_first_wins(wanted)
}

test "if the first match wins, merging repeatedly changes no outcome" (lines: Lines) {
  shortest = read_sheet(merge_repeatedly(with_first_wins(typed_from(lines))))
  expect find_merges(shortest.rules, :first_wins).is_empty()
  for point in all_inputs() {
    expect shortest.rules
        .first_where(rule => rule.matches(point))
        .map(it => it.outcome else "missing")
      == lines.first_where(line => line.matches(point)).map(line => "{line.outcome.name}")
  }
}

test "Merge all changes no winner, and leaves nothing to merge or move" (rows: FinishedRows) {
  for typed in [finished_sheet(rows), with_first_wins(finished_sheet(rows))] {
    sheet = merge_all(typed).sheet
    after = read_sheet(sheet).rules
    expect find_merges(after, typed.policy).is_empty()
    expect merge_all(sheet) == AllMerged { sheet, has_moved_rows: false }
    if typed.policy == :first_wins {
      expect first_outcomes(after) == first_outcomes(read_sheet(typed).rules)
    }
  }
}

type Typing = done | condition_blank | typo | only_typos
type BeingTyped = List<(CellPlan, Bool, Typing)> where it.size <= 8

fn spoil(edit typed: Sheet, row: Size, typing: Typing) {
  match typing {
    :done => {}
    :condition_blank => typed.set_text(row, 0, "")
    :typo => typed.set_text(row, 1, "1..")
    :only_typos => for column, text in ["?", "?", "?", ""] { typed.set_text(row, column, text) }
  }
}

// Gives the rows whose conditions are marked what was meant for them, from the top.
fn mended(typed: Sheet, meant: [Row]) -> Sheet {
  meaning = read_sheet(typed)
  var whole = copy typed, next = 0
  for row in 0..typed.rows.size {
    if not meaning.has_slip(row, 0) and not meaning.has_slip(row, 1) { continue }
    for column in 0..=3 { whole.set_text(row, column, meant[next].text_at(column)) }
    next += 1
  }

  whole
}

test "merging and then mending gives the winners that mending alone does" (rows: BeingTyped) {
  plans = rows.map(((a, is_on, _)) => RulePlan { a, b: :anything, c: :anything, is_on })
  whole = with_first_wins(sheet_from(plans))
  var typed = copy whole, meant = List<Row>()
  for at, row in rows {
    spoil(edit typed, at, row.2)
    if row.2 != :done { meant.push(whole.rows[at]) }
  }

  var results: List<Sheet> = [merge_all(typed).sheet]
  for second in 0..rows.size {
    for first in 0..second { results.push(merge_rows(typed, first, second) else continue) }
  }

  for after in results {
    expect first_outcomes(read_sheet(mended(after, meant)).rules)
      == first_outcomes(read_sheet(whole).rules)
  }
}
