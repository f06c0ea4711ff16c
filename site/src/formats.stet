// A table as CSV, to keep or to edit elsewhere, and as LaTeX, for a paper.
import csv
import ./notation { Unreadable, read_domain }
import ./rules { Policy }
import ./sheet { Input, Sheet }

// Each input's heading is its name and its values, as in "Mode: on, off".
pub fn to_csv(typed: Sheet) -> Text {
  headings = typed.inputs.map(heading_text) + [outcome_heading(typed)]
  with_first_cell_quoted(
    for_spreadsheets(headings, typed.rows.map(row => row.cells + [row.outcome]))
  )
}

// A ' marks each cell that a spreadsheet would run as a formula, or take for a date, as with "3-7".
fn for_spreadsheets(headings: [Text], rows: [List<Text>]) -> Text {
  var out = csv.Writer.for_people(',', List.filled(headings.size, csv.ColumnFormat.words))
  for heading in headings { out.write_cell(heading) }
  for row in rows { out.write_row(row) }
  out.take_text()
}

// Only the separator may follow a closing quote, so the file can't be split in any other way.
fn with_first_cell_quoted(text: Str) -> Text {
  if text.starts_with(`"`) { return text }
  (first, some(rest)) = text.cut(',') else panic("a table has at least two columns")
  "\"{first}\",{rest}"
}

const separators: [csv.Separator] = [',', ';', '\t', '|']

pub fn from_csv(title: Str, text: Str) -> Sheet fails Unreadable {
  // A guess can be misled by cells such as "a, b" or "open; on", so the headings have the last
  // word.
  guess = csv.guess_separator(text)
  tables = separators
    .sorted_by(separator => separator != guess)
    .filter_map(separator => some(read_table(title, text, separator)) catch _ { none })

  tables.first_where(has_good_headings) else tables.first() else read_table(title, text, guess)
}

// A choice such as "off;Action" can be read, but is more likely to be the ends of two cells.
fn has_good_headings(opened: Sheet) -> Bool {
  for input in opened.inputs {
    if separators.any(sign => sign != ',' and input.values.has(sign)) { return false }
    _ = read_domain(input.values) catch _ { return false }
  }

  true
}

fn read_table(title: Str, text: Str, separator: csv.Separator) -> Sheet fails Unreadable {
  raw = csv.rows(text, separator) catch problem { fail Unreadable { reason: "{problem}" } }

  lines = without_marks(raw, text)
  headings = lines.first() else []
  if headings.size < 2 {
    fail Unreadable { reason: "It needs a column for each input, and then one for the outcome." }
  }

  count = headings.size - 1
  (outcome_name, policy) = read_outcome_heading(headings[count])
  var opened = Sheet(title, headings[..count].map(heading => read_heading(heading)), outcome_name)
  opened.policy = policy else :must_agree
  for at, line in lines[1..] {
    if line.size != headings.size {
      fail Unreadable { reason: "Row {at + 1} should have {headings.size} cells." }
    }

    opened.add_row(line[..count], line[count])
  }

  opened
}

// In a download, '-' is a marked -'. In any other file, it's a dash in quotes.
fn without_marks(raw: [List<Text>], file: Str) -> List<List<Text>> {
  unmarked = raw.map(line => line.map(cell => csv.unescape_formula(cell)))
  if not raw.any(line => line.any(is_in_quotes)) or is_download_of(unmarked, file) {
    return unmarked
  }

  raw.map(line => line.map(unmarked_unless_in_quotes))
}

fn unmarked_unless_in_quotes(cell: Str) -> Text {
  if is_in_quotes(cell) { cell } else { csv.unescape_formula(cell) }
}

fn is_in_quotes(cell: Str) -> Bool {
  cell.size >= 2 and cell.starts_with("'") and not cell.starts_with("''") and cell.ends_with("'")
}

// The earliest downloads have no quotes added to their first cell.
fn is_download_of(lines: [List<Text>], file: Str) -> Bool {
  if lines[0].size < 2 { return false }
  written = for_spreadsheets(lines[0], lines[1..])
  file == with_first_cell_quoted(written) or file == written
}

// The name ends at the last colon that has no backslash before it. So a colon among the values is
// given one, and a name that ends in one is given a space.
fn heading_text(input: Input) -> Text {
  name = input.name.trim()
  space = if name.ends_with(`\`) { " " } else { "" }
  "{name}{space}: {input.values.trim().replace(":", `\:`)}"
}

fn read_heading(heading: Str) -> Input {
  for at in reverse 0..heading.size {
    if heading[at] != ':' or (at > 0 and heading[at - 1] == '\\') { continue }
    return Input { name: heading[..at].trim(), values: heading[at + 1..].replace(`\:`, ":").trim() }
  }

  Input { name: heading.trim(), values: "" }
}

fn policy_mark(policy: Policy) -> Text { "({policy.label.lower_ascii()})" }

// As in "Action (first match wins)". That rows must agree goes without saying, unless the name's
// own end would be taken for a mark.
fn outcome_heading(typed: Sheet) -> Text {
  if typed.policy == :must_agree and read_outcome_heading(typed.outcome_name).1 is none {
    return typed.outcome_name
  }

  "{typed.outcome_name} {policy_mark(typed.policy)}"
}

fn read_outcome_heading(heading: Str) -> (Text, Policy?) {
  ending = heading.trim_end().lower_ascii()
  for policy in Policy.all {
    before = ending.strip_suffix(policy_mark(policy)) else continue
    name = heading[..before.size]
    return (name.strip_suffix(" ") else name, policy)
  }

  (heading, none)
}

pub fn to_latex(typed: Sheet) -> Text {
  count = typed.inputs.size
  var lines: List<Text> = [`\begin{tabular}{` + "l".repeat(count) + `||l}`]
  lines.push(latex_line(List.filled_by(count + 1, column => typed.heading(column))))
  lines.push(latex_line(typed.inputs.map(input => input.values) + [""]))
  lines.push(`  \hline`)
  for row in typed.rows {
    if not row.is_blank() { lines.push(latex_line(row.cells + [row.outcome])) }
  }

  if typed.policy == :first_wins {
    lines.push(`  \hline`)
    lines.push(`  \multicolumn{` + "{count + 1}" + `}{l}{\emph{The first match wins.}} \\`)
  }

  lines.push(`\end{tabular}`)
  lines.join("\n")
}

fn latex_line(cells: [Text]) -> Text {
  "  " + cells.map(cell => latex_cell(cell)).join(" & ") + ` \\`
}

// TeX sets each of these pairs as one sign, so "-7--3" would look like a range that ends at 3.
const joined_signs: List<Text> = ["--", "``", "''", "!`", "?`", ",,"]

fn latex_cell(cell: Str) -> Text {
  if cell.trim() == "-" { return "--" }
  var out = "", previous = ' '
  for char in cell.trim().replace("<=", "≤").replace(">=", "≥").replace("!=", "≠").chars {
    if joined_signs.has("{previous}{char}") { out.add(`{}`) }
    out.add(latex_char(char))
    previous = char
  }

  out
}

fn latex_char(char: Char) -> Text {
  match char {
    '&' | '%' | '$' | '#' | '_' | '{' | '}' => "\\{char}"
    // At the start of a line, LaTeX would take * or [ as part of the line break before it.
    '<' | '>' | '|' | '*' | '[' | ']' => "${char}$"
    '≤' => `$\le$`
    '≥' => `$\ge$`
    '≠' => `$\ne$`
    '¬' => `$\neg$`
    '−' => "$-$"
    '\\' => `\textbackslash{}`
    '~' => `\textasciitilde{}`
    '^' => `\textasciicircum{}`
    else => "{char}"
  }
}
