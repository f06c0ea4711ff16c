import ./examples { from_lines }

test "LaTeX's special characters are escaped" {
  typed = from_lines("T", ["fan_rpm | Door | Out", "0..9 | a, b", "<= 5 | - | 50% & up", "||"])
  expect to_latex(typed).lines() == [
    `\begin{tabular}{ll||l}`,
    `  fan\_rpm & Door & Out \\`,
    `  0..9 & a, b &  \\`,
    `  \hline`,
    `  $\le$ 5 & -- & 50\% \& up \\`,
    `\end{tabular}`,
  ]
}

test "LaTeX says under the rows that the first match wins" {
  var typed = from_lines("T", ["A | B | Out", "0..9 | 0..9", "1 | - | on"])
  typed.policy = :first_wins
  expect to_latex(typed).lines()[4..] == [
    `  1 & -- & on \\`,
    `  \hline`,
    `  \multicolumn{3}{l}{\emph{The first match wins.}} \\`,
    `\end{tabular}`,
  ]
}

test "a range of negative numbers keeps both of its signs in LaTeX" {
  expect to_latex(from_lines("T", ["N | Out", "-9..9", "-7--3 | on"])).contains(`-7-{}-3 & on`)
}

// What TeX makes of a cell: it joins some pairs of signs, and then the escapes give what they name.
fn as_printed(latex: Str) -> Text {
  var text = copy latex
  for (written, printed) in [
    ("--", "–"), ("``", "“"), ("''", "”"), ("!`", "¡"), ("?`", "¿"), (",,", "„"), (`$\le$`, "<="),
    (`$\ge$`, ">="), (`$\ne$`, "!="), (`{}`, ""), ("$", ""), (`\`, ""),
  ] {
    text = text.replace(written, printed)
  }

  text
}

const signs = ["7", "-", "`", "'", "!", "?", ",", ".", "<", ">", "=", "*", "%", "&", "_", "#"]

test "LaTeX prints any three signs as they were typed" {
  for pair in signs.flat_map(first => signs.map(second => first + second)) {
    for last in signs { expect as_printed(latex_cell(pair + last)) == pair + last }
  }
}
