import ./reading { read_sheet }
import ./written_tables { digit_and_letter, table_of }

test "a new input leaves each row's meaning alone, and can be removed again" {
  before = table_of(digit_and_letter + ["<5 | a | on", "||"])
  var typed = copy before
  typed.add_input()
  expect read_sheet(typed).slips.is_empty() and typed.rows[0].cells == ["<5", "a", "-"]
  typed.remove_input(2)
  expect typed == before
}
