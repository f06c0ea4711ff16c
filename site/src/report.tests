import ./decisions { example_decided_by, rows_deciding }
import ./examples { with_first_wins }
import ./row_merging { merge_all }
import ./rules { matching }
import ./sheet { Input }
import ./typed_tables { Line, Lines, all_inputs, typed_from }

fn is_uncovered(lines: [Line], point: [Int]) -> Bool { not lines.any(line => line.matches(point)) }

fn is_contradicted(lines: [Line], point: [Int]) -> Bool {
  lines.any(a => lines.any(b => a.clashes_with(b, point)))
}

test "only mistakes are marked, and each row matches what its text says" (lines: Lines) {
  meaning = read_sheet(typed_from(lines))
  expect meaning.rules.size == lines.size
  for row, line in lines {
    expect meaning.has_slip(row, 0) == line.has_bad_level() and not meaning.has_slip(row, 1)
    expect meaning.has_slip(row, 2) == (line.outcome == :missing)
    for point in all_inputs() {
      expect matching(meaning.rules, point).has(row) == line.matches(point)
    }
  }
}

test "the counts and the verdict agree with trying every combination" (lines: Lines) {
  found = examine(read_sheet(typed_from(lines)))
  counts = found.coverage?.tally else panic("a small table can be measured")
  uncovered = all_inputs().count(point => is_uncovered(lines, point))
  conflicting = all_inputs().count(point => is_contradicted(lines, point))
  expect "{counts.covered} {counts.uncovered} {counts.conflicting} {counts.total}"
    == "{15 - uncovered} {uncovered} {conflicting} 15"

  is_finished = lines.all(line => line.outcome != :missing and not line.has_bad_level())
  expect found.standing.is_sound() == (is_finished and uncovered == 0 and conflicting == 0)
}

test "each conflict is listed once, with its count and a possible example" (lines: Lines) {
  meaning = read_sheet(typed_from(lines))
  conflicts = examine(meaning).conflicts.listed
  for second, b in lines {
    for first, a in lines[..second] {
      clashes = all_inputs().filter(point => a.clashes_with(b, point))
      listed = conflicts.filter(it => it.first == first and it.second == second)
      expect listed.size == min(clashes.size, 1)
      for conflict in listed {
        expect clashes.has(conflict.example)
        expect count_of(conflict, meaning).to_int() == clashes.size
      }
    }
  }
}

fn headline_of(typed: Sheet) -> Text { headline(examine(read_sheet(typed)).standing) }

test "rows that disagree only on impossible inputs aren't in conflict" {
  var typed = typed_from([])
  typed.add_row(["not 0..2", "-"], "heat")
  typed.add_row([">= 0", "-"], "cool")
  expect headline_of(typed) == "Complete and consistent"
}

test "a table whose heading can't be read is never called sound" {
  var typed = typed_from([])
  typed.add_row(["-", "-"], "heat")
  typed.set_input_values(0, "0..")
  found = examine(read_sheet(typed))
  expect found.coverage is none and not found.standing.is_sound()
}

test "a comma that was meant as “and” can't hide a gap" {
  for cells in [["> -2, < 2", "-2"], ["!= 0, < 1", "<= 0"]] {
    var typed = typed_from([])
    for cell in cells { typed.add_row([cell, "-"], "heat") }
    meaning = read_sheet(typed)
    expect not examine(meaning).standing.is_sound() and meaning.has_slip(0, 0)
  }
}

test "a table of 512 codes is still complete once it's merged into two rows" {
  set_time_limit(120s)
  var typed = Sheet("", [Input { name: "Code", values: "0..511" }], "Parity")
  for code in 0..512 { typed.add_row(["{code}"], "{code % 2}") }
  shortest = merge_all(typed).sheet
  expect shortest.rows.size == 2 and headline_of(shortest) == "Complete and consistent"
}

test "a table of the lesser of two bytes is checked, though each row lies round the next" {
  var typed = Sheet("", List.filled(2, Input { name: "", values: "0..255" }), "Lesser")
  for least in 0..255 {
    typed.add_row(["{least}", ">= {least}"], "{least}")
    typed.add_row(["> {least}", "{least}"], "{least}")
  }

  expect headline_of(typed) == "1 gap"
}

test "a table isn't complete if its outcome is only a direction mark" {
  var typed = typed_from([])
  typed.add_row(["-", "-"], "\u{200e}")
  expect headline_of(typed) == "1 cell to finish"
}

fn examine_first_wins(typed: Sheet) -> Report { examine(read_sheet(with_first_wins(typed))) }

fn first_match(lines: [Line], point: [Int]) -> Size? {
  lines.find_where(line => line.matches(point))
}

test "what each row decides agrees with trying every combination" (lines: Lines) {
  found = examine_first_wins(typed_from(lines)).decisions else panic("a small table can be decided")
  rules = read_sheet(typed_from(lines)).rules
  for row, line in lines {
    matched = all_inputs().filter(point => line.matches(point))
    decided = matched.filter(point => first_match(lines, point) == row)
    expect found.counts[row].to_int() == decided.size
    expect example_decided_by(row, found.shares).map(point => decided.has(point))
      == if decided.is_empty() { none } else { some(true) }

    listed = found.unused.filter(it => it.row == row)
    expect listed.size == Int(decided.is_empty() and not matched.is_empty())
    expect listed.all(it => matched.has(it.example))
    expect rows_deciding(rules[row].zone, found.shares)
      == Set.of(matched.filter_map(point => first_match(lines, point))).keys().sorted()
  }
}

test "if the first match wins, the gaps are the same and nothing conflicts" (lines: Lines) {
  (found, usual) = (examine_first_wins(typed_from(lines)), examine(read_sheet(typed_from(lines))))
  counts = found.coverage?.tally else panic("a small table can be measured")
  expect found.coverage?.gaps == usual.coverage?.gaps
  expect counts.covered == usual.coverage?.tally.covered
  expect found.conflicts.listed.is_empty() and counts.conflicting.is_zero()

  is_sound = usual.standing.gaps == 0
    and usual.standing.slips == 0
    and every row in 0..lines.size { all_inputs().any(point => first_match(lines, point) == row) }

  expect (headline(found.standing) == "Complete, and every row is used") == is_sound
}

test "past 10,000 conflicts, the gaps are still told, and just the rows that clash are marked" {
  var typed = Sheet("", [Input { name: "A", values: "0..9" }], "")
  for row in 0..201 {
    typed.add_row(["0..4"], if row < 100 { "a" } else { "b" })
  }

  for (cell, outcome) in [("5", "a"), ("6..7", "a"), ("7", "b")] { typed.add_row([cell], outcome) }
  found = examine(read_sheet(typed))
  expect headline(found.standing) == "1 gap and more than 10,000 conflicts"
  expect found.conflicts.is_row_in_conflict == List.filled(201, true) + [false, true, true]
}
