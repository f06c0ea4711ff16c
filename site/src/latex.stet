// A table as LaTeX, for a paper.
import ./sheet { Sheet }

pub fn to_latex(typed: Sheet) -> Text {
  count = typed.inputs.size
  var lines: List<Text> = [`\begin{tabular}{` + "l".repeat(count) + `||l}`]
  lines.push(latex_line(List.filled_by(count + 1, column => typed.heading(column))))
  lines.push(latex_line(typed.inputs.map(input => input.values) + [""]))
  lines.push(`  \hline`)
  for row in typed.rows {
    if not row.is_blank() { lines.push(latex_line(row.cells + [row.outcome])) }
  }

  if typed.policy == :first_wins {
    lines.push(`  \hline`)
    lines.push(`  \multicolumn{` + "{count + 1}" + `}{l}{\emph{The first match wins.}} \\`)
  }

  lines.push(`\end{tabular}`)
  lines.join("\n")
}

fn latex_line(cells: [Text]) -> Text {
  "  " + cells.map(cell => latex_cell(cell)).join(" & ") + ` \\`
}

// TeX sets each of these pairs as one sign, so "-7--3" would look like a range that ends at 3.
const joined_signs: List<Text> = ["--", "``", "''", "!`", "?`", ",,"]

fn latex_cell(cell: Str) -> Text {
  if cell.trim() == "-" { return "--" }
  var out = "", previous = ' '
  for char in cell.trim().replace("<=", "≤").replace(">=", "≥").replace("!=", "≠").chars {
    if joined_signs.has("{previous}{char}") { out.add(`{}`) }
    out.add(latex_char(char))
    previous = char
  }

  out
}

fn latex_char(char: Char) -> Text {
  match char {
    '&' | '%' | '$' | '#' | '_' | '{' | '}' => "\\{char}"
    // At the start of a line, LaTeX would take * or [ as part of the line break before it.
    '<' | '>' | '|' | '*' | '[' | ']' => "${char}$"
    '≤' => `$\le$`
    '≥' => `$\ge$`
    '≠' => `$\ne$`
    '¬' => `$\neg$`
    '−' => "$-$"
    '\\' => `\textbackslash{}`
    '~' => `\textasciitilde{}`
    '^' => `\textasciicircum{}`
    else => "{char}"
  }
}
