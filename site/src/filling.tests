import ./coverage { Gap, measure }
import ./rules { matching }
import ./sheet { Input }
import ./typed_tables { Lines, all_inputs, typed_from }
import ./values { Span }
import ./written_tables { digit_and_letter, table_of }
import ./zones { Block }

fn gaps_in(typed: Sheet) -> List<Gap> {
  meaning = read_sheet(typed)
  measure(meaning.space(), meaning.rules)?.gaps else panic("a small table can be measured")
}

fn filled(typed: Sheet, gap: Gap) -> Sheet {
  with_row_for(typed, gap.zone) else panic("a gap can be written as a row")
}

test "filling each gap gives one new row to just the inputs that had none" (lines: Lines) {
  var typed = typed_from(lines)
  for gap in gaps_in(typed_from(lines)) { typed = filled(typed, gap) }
  after = read_sheet(typed).rules
  for point in all_inputs() {
    had_none = not lines.any(line => line.matches(point))
    expect matching(after, point).count(row => row >= lines.size) == Int(had_none)
  }
}

// Each of these could be taken for a negation, a number or another choice.
const awkward_choices = ["a", "not a", "!a", "!", "not", "<>", "500", "1-2", "--", "Σ", "ς", "a."]

test "a gap can be filled whatever the choices are called" (picks: List<(u8, Bool)>, extra: Text) {
  var is_covered = Map<Text, Bool>()
  for (at, flag) in picks {
    is_covered[awkward_choices[Int(at) % awkward_choices.size]] = flag
  }

  var typed = Sheet("", [Input { name: "", values: "{is_covered.keys().join(",")},{extra}" }], "")
  for name, flag in is_covered {
    if flag { typed.add_row([name], "on") }
  }

  if not read_sheet(typed).has_inputs() { return }
  for gap in gaps_in(typed) { expect gaps_in(filled(typed, gap)).is_empty() }
}

test "a row isn't added if its text would say something else" {
  typed = table_of(digit_and_letter)
  beyond = Block { spans: [Span { low: 5, high: 20 }, Span.only(0)] }
  expect with_row_for(typed, beyond.zone()) is none
}
