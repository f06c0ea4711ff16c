// Puts the cursor in the table, for its own keys and for the findings and repairs.

pub fn focus_cell(row: Size, column: Size) {
  // A long table draws only the rows that are in view.
  Window.reveal_row("rows", "{row}")
  Window.focus("cell-{row}-{column}")
}
