// Why a row that can be merged has no mistakes.
part of reading

proof fn finished_row_is_unmarked(typed: Sheet, meaning: Reading, row: Int) {
  require meaning.is_true_to(typed) and 0 <= row < meaning.rules.size
  require is_finished(meaning.rules[row])
  claim every column in 0..=typed.inputs.size { not is_marked(meaning.slips, row, column) }

  cells = meaning.rules[row].zone.cells
  prove every column in 0..typed.inputs.size { not is_marked(meaning.slips, row, column) } by {
    prove cells[column].has(cells[column].spans[0].low)
  }
}
