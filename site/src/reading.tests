import ./sheet { Input }

fn fan(lines: [[Str; 3]]) -> Sheet {
  inputs: List<Input> = [
    Input { name: "Heat", values: "0..9" },
    Input { name: "Mode", values: "a, b, c" },
  ]
  var typed = Sheet("Fan", inputs, "")
  for line in lines { typed.add_row([line[0], line[1]], line[2]) }
  typed
}

test "a row with a slip matches nothing, and a blank row isn't a slip" {
  found = read_sheet(fan([["x", "-", "on"], ["", "", ""], ["-", "a", " "]]))
  expect found.slips.map(slip => (slip.row, slip.column)) == [(some(0), 0), (some(2), 2)]
  expect found.rules.map(rule => rule.matches([0, 0])) == [false, false, true]
}

test "a slip in a heading leaves nothing to check" {
  var typed = fan([["-", "-", "on"]])
  typed.set_input_values(1, "a")
  found = read_sheet(typed)
  expect not found.has_inputs() and found.rules.is_empty()
  expect found.slips.size == 1 and found.slips[0].row is none and found.slips[0].column == 1
}

test "a merge rewrites only the cell that changes" {
  typed = fan([["<5", "a", "on"], [">4", "-", "off"], ["0 to 4", "C", " on "]])
  expect merge_rows(typed, 0, 2) == fan([["<5", "a, c", "on"], [">4", "-", "off"]])
  expect merge_rows(typed, 0, 1) is none
}

test "merging everything goes on to the merges that earlier ones allow" {
  typed = fan([["<5", "a", "on"], [">4", "a", "on"], ["<5", "b, c", "on"], [">4", "b, c", "on"]])
  expect merge_all(typed) == fan([["-", "-", "on"]])
}

test "a merge never swallows a row that's half typed" {
  typed = fan([["-", "-", "on"], ["3..", "a", "on"], ["3", "a", ""], ["", "", ""]])
  expect merge_all(typed) == typed
}

test "a new input leaves each row's meaning alone, and can be removed again" {
  before = fan([["<5", "a", "on"], ["", "", ""]])
  var typed = copy before
  typed.add_input()
  expect read_sheet(typed).slips.is_empty() and typed.rows[0].cells == ["<5", "a", "-"]
  typed.remove_input(2)
  expect typed == before
}
