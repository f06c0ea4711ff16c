import ./values { Span }
import ./written_tables { digit_and_letter, table_of }

test "a row with a slip matches nothing, and a blank row isn't a slip" {
  found = read_sheet(table_of(digit_and_letter + ["x | - | on", "||", "- | a | ␣"]))
  expect found.slips.map(slip => (slip.row, slip.column)) == [(some(0), 0), (some(2), 2)]
  expect found.rules.map(rule => rule.matches([0, 0])) == [false, false, true]
}

test "an outcome that can't be seen is missing" {
  found = read_sheet(table_of(digit_and_letter + ["- | - | \u{200b}"]))
  expect found.has_slip(0, 2) and found.rules[0].outcome is none
}

test "no invisible character is an outcome or a choice, and none spoils one" {
  no_rows = table_of(digit_and_letter)
  for code in 0..0xf0000 {
    char = Char.of(code) else continue
    if not (char.is_space() or unicode.is_default_ignorable(char)) { continue }
    var typed = copy no_rows
    for outcome in ["{char} {char}", "{char}on"] { typed.add_row(["-", "-"], outcome) }
    found = read_sheet(typed)
    expect found.has_slip(0, 2) and not found.has_slip(1, 2)

    // A space is dropped, as the end of a list that's still being typed.
    choices = read_domain("a, {char}") catch _ { continue }
    expect choices.span() == Span.only(0)
  }
}

test "a slip in a heading leaves nothing to check" {
  var typed = table_of(digit_and_letter + ["- | - | on"])
  typed.set_input_values(1, "a")
  found = read_sheet(typed)
  expect not found.has_inputs() and found.rules.is_empty()
  expect found.slips.size == 1 and found.slips[0].row is none and found.slips[0].column == 1
}
