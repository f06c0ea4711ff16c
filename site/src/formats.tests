import ./examples { Example, from_lines }

test "each example comes back from CSV as it was" {
  typed = each(Example.all).sheet()
  expect from_csv(typed.title, to_csv(typed)) == typed
}

test "so does whatever is typed in a cell" (cell: Text, outcome: Text) {
  var typed = examples.blank()
  typed.add_row([cell, "=5"], outcome)
  typed.add_row(["3-7", "'on"], "a; b; c; d")
  expect from_csv(typed.title, to_csv(typed)) == typed
}

test "another program's file opens with its values left to fill in" {
  expect from_csv("T", "Speed;Brake\n>3;on\n") == from_lines("T", ["Speed | Brake", "", ">3 | on"])
}

test "a file that isn't a table is refused" {
  for text in ["", "just words", "a,b\n1,2,3", "a,\"b"] {
    expect from_csv("T", text) fails Unreadable { .. }
  }
}

test "LaTeX's special characters are escaped" {
  typed = from_lines("T", ["fan_rpm | Door | Out", "0..9 | a, b", "<= 5 | - | 50% & up", "||"])
  expect to_latex(typed).lines() == [
    `\begin{tabular}{ll||l}`,
    `  fan\_rpm & Door & Out \\`,
    `  0..9 & a, b &  \\`,
    `  \hline`,
    `  $\le$ 5 & -- & 50\% \& up \\`,
    `\end{tabular}`,
  ]
}
