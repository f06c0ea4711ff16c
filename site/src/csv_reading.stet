// Reads a table from CSV, whether the page wrote the file or another program did.
import csv
import ./csv_headings { read_input_heading, read_outcome_heading }
import ./csv_writing { is_download_of }
import ./notation { Unreadable, read_domain }
import ./sheet { Sheet }

const separators: [csv.Separator] = [',', ';', '\t', '|']

pub fn from_csv(title: Str, text: Str) -> Sheet fails Unreadable {
  // A guess can be misled by cells such as "a, b" or "open; on". So it's only tried first, and the
  // headings have the last word.
  guess = csv.guess_separator(text)
  var tables = List<Sheet>(), problems = List<Unreadable>()
  for separator in separators.sorted_by(it => it != guess) {
    tables.push(read_table(title, text, separator)) catch problem { problems.push(problem) }
  }

  // If no separator gives a table, the person is told what was wrong with the guess.
  if tables.is_empty() { fail problems[0] }
  tables.first_where(has_good_headings) else tables[0]
}

// A choice such as "off;Action" can be read, but is more likely to be the ends of two cells.
fn has_good_headings(opened: Sheet) -> Bool {
  for input in opened.inputs {
    if separators.any(sign => sign != ',' and input.values.has(sign)) { return false }
    _ = read_domain(input.values) catch _ { return false }
  }

  true
}

fn read_table(title: Str, text: Str, separator: csv.Separator) -> Sheet fails Unreadable {
  raw = csv.rows(text, separator) catch problem { fail Unreadable { reason: "{problem}" } }

  lines = without_marks(raw, text)
  headings = lines.first() else []
  if headings.size < 2 {
    fail Unreadable { reason: "It needs a column for each input, and then one for the outcome." }
  }

  count = headings.size - 1
  (outcome_name, policy) = read_outcome_heading(headings[count])
  var opened = Sheet(title, headings[..count].map(read_input_heading), outcome_name)
  opened.policy = policy else :must_agree
  for at, line in lines[1..] {
    if line.size != headings.size {
      fail Unreadable { reason: "Row {at + 1} should have {headings.size} cells." }
    }

    opened.add_row(line[..count], line[count])
  }

  opened
}

// Takes off the ' that marks a cell for a spreadsheet. One kind of cell keeps it: a cell in quotes,
// in a file that isn't a download. So '-' is a marked -' in a download, and elsewhere it's a dash
// in quotes.
fn without_marks(raw: [List<Text>], file: Str) -> List<List<Text>> {
  var lines = raw.map(line => line.map(cell => csv.unescape_formula(cell)))

  // Telling a download means writing the whole file again, so that's only done where it matters.
  if raw.any(line => line.any(is_in_quotes)) and not is_download_of(lines, file) {
    for row, line in raw {
      for column, cell in line {
        if is_in_quotes(cell) { lines[row][column] = cell }
      }
    }
  }

  lines
}

// As in '0', but not ''0', whose first quote is a mark.
fn is_in_quotes(cell: Str) -> Bool {
  cell.size >= 2 and cell.starts_with("'") and not cell.starts_with("''") and cell.ends_with("'")
}
