// Writes a table as CSV, to keep or to edit in a spreadsheet.
import csv
import ./csv_headings { input_heading, outcome_heading }
import ./sheet { Sheet }

pub fn to_csv(typed: Sheet) -> Text {
  headings = typed.inputs.map(input_heading) + [outcome_heading(typed)]
  with_first_cell_quoted(
    for_spreadsheets(headings, typed.rows.map(row => row.cells + [row.outcome]))
  )
}

// Whether the file is just what the page would write for these cells. The earliest downloads have
// no quotes added to their first cell.
pub fn is_download_of(lines: [List<Text>], file: Str) -> Bool {
  if lines[0].size < 2 { return false }
  written = for_spreadsheets(lines[0], lines[1..])
  file == with_first_cell_quoted(written) or file == written
}

// A ' marks each cell that a spreadsheet would run as a formula, or take for a date, as with "3-7".
fn for_spreadsheets(headings: [Text], rows: [List<Text>]) -> Text {
  var out = csv.Writer.for_people(',', List.filled(headings.size, csv.ColumnFormat.words))
  for heading in headings { out.write_cell(heading) }
  for row in rows { out.write_row(row) }
  out.take_text()
}

// Only the separator may follow a closing quote, so the file can't be split in any other way.
fn with_first_cell_quoted(text: Str) -> Text {
  if text.starts_with(`"`) { return text }
  (first, some(rest)) = text.cut(',') else panic("a table has at least two columns")
  "\"{first}\",{rest}"
}
