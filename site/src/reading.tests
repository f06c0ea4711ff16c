import ./sheet { Input }
import ./values { Span }

pub fn fan(lines: [[Str; 3]]) -> Sheet {
  inputs: List<Input> = [
    Input { name: "Heat", values: "0..9" },
    Input { name: "Mode", values: "a, b, c" },
  ]
  var typed = Sheet("Fan", inputs, "")
  for line in lines { typed.add_row([line[0], line[1]], line[2]) }
  typed
}

test "a row with a slip matches nothing, and a blank row isn't a slip" {
  found = read_sheet(fan([["x", "-", "on"], ["", "", ""], ["-", "a", " "]]))
  expect found.slips.map(slip => (slip.row, slip.column)) == [(some(0), 0), (some(2), 2)]
  expect found.rules.map(rule => rule.matches([0, 0])) == [false, false, true]
}

test "an outcome that can't be seen is missing" {
  found = read_sheet(fan([["-", "-", "\u{200b}"]]))
  expect found.has_slip(0, 2) and found.rules[0].outcome is none
}

test "no invisible character is an outcome or a choice, and none spoils one" {
  for code in 0..0xf0000 {
    char = Char.of(code) else continue
    if not (char.is_space() or unicode.is_default_ignorable(char)) { continue }
    found = read_sheet(fan([["-", "-", "{char} {char}"], ["-", "-", "{char}on"]]))
    expect found.has_slip(0, 2) and not found.has_slip(1, 2)

    // A space is dropped, as the end of a list that's still being typed.
    choices = read_domain("a, {char}") catch _ { continue }
    expect choices.span() == Span.only(0)
  }
}

test "a slip in a heading leaves nothing to check" {
  var typed = fan([["-", "-", "on"]])
  typed.set_input_values(1, "a")
  found = read_sheet(typed)
  expect not found.has_inputs() and found.rules.is_empty()
  expect found.slips.size == 1 and found.slips[0].row is none and found.slips[0].column == 1
}

test "a new input leaves each row's meaning alone, and can be removed again" {
  before = fan([["<5", "a", "on"], ["", "", ""]])
  var typed = copy before
  typed.add_input()
  expect read_sheet(typed).slips.is_empty() and typed.rows[0].cells == ["<5", "a", "-"]
  typed.remove_input(2)
  expect typed == before
}
