// The table just as it was typed, mistakes and all. This is what's saved, and what Undo restores.
import json { Json }
import ./rules { Policy }

pub data Input is Json { name: Text, values: Text }
pub data Row is Json { cells: List<Text>, outcome: Text = "" }

pub type Sheet {
  pub title: Text,
  pub readonly inputs: List<Input>,
  pub outcome_name: Text,
  pub readonly rows: List<Row>,
  pub policy: Policy = :must_agree,
}
  claim @inputs.size >= 1
  claim every row in @rows { row.cells.size == @inputs.size }

pub Sheet is Json

pub fn Row.is_blank(self) -> Bool {
  // A blank row is ignored without a word, so nothing may be typed anywhere in it.
  claim result == every column in 0..=@cells.size { (@cells.get(column) else @outcome).is_blank() }

  @outcome.is_blank() and @cells.all(cell => cell.is_blank())
}

// The outcome is the column after the last input.
pub fn Row.text_at(self, column: Size) -> Text {
  if column < @cells.size { @cells[column] } else { @outcome }
}

pub fn Sheet.new(title: Str, take inputs: List<Input>, outcome_name: Str) -> Sheet {
  require inputs.size >= 1

  Sheet { title, inputs, outcome_name, rows: [] }
}

pub spec fn has_same_headings(a: Sheet, b: Sheet) -> Bool {
  a.title == b.title and a.inputs == b.inputs and a.outcome_name == b.outcome_name
}

// What to call a column, even if it hasn't been named.
pub fn Sheet.heading(self, column: Size) -> Text {
  name = @inputs.get(column)?.name else @outcome_name
  if not name.is_blank() { return name.trim() }
  if column < @inputs.size { "Input {column + 1}" } else { "Outcome" }
}

pub fn Sheet.set_input_name(edit self, input: Size, name: Str) { @inputs[input].name = name }

pub fn Sheet.set_input_values(edit self, input: Size, values: Str) {
  @inputs[input].values = values
}

pub fn Sheet.set_text(edit self, row: Size, column: Size, text: Str) {
  if column < @inputs.size { @rows[row].cells[column] = text } else { @rows[row].outcome = text }
}

pub fn Sheet.set_cells(edit self, row: Size, take cells: List<Text>) {
  require cells.size == @inputs.size

  @rows[row].cells = cells
}

pub fn Sheet.add_row(edit self, take cells: List<Text>, outcome: Str = "") {
  require cells.size == @inputs.size

  @rows.push(Row { cells, outcome })
}

pub fn Sheet.add_blank_row(edit self) { @add_row(@inputs.map(_ => "")) }

pub fn Sheet.remove_row(edit self, row: Size) { _ = @rows.remove(row) }

pub fn Sheet.swap_rows(edit self, a: Size, b: Size) { @rows.swap(a, b) }

pub fn Sheet.reorder_rows(edit self, order: [Size]) { @rows = order.map(row => @rows[row]) }

// Each row gets a dash for the new input, so that it still means what it did.
pub fn Sheet.add_input(edit self) {
  @inputs.push(Input { name: "", values: "no, yes" })
  for edit row in @rows {
    row.cells.push(if row.is_blank() { "" } else { "-" })
  }
}

pub fn Sheet.remove_input(edit self, input: Size) {
  require @inputs.size > 1

  _ = @inputs.remove(input)
  for edit row in @rows { _ = row.cells.remove(input) }
}
