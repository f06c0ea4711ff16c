import ./examples { Example, from_lines }

test "each example comes back from CSV as it was" {
  typed = each(Example.all).sheet()
  expect from_csv(typed.title, to_csv(typed)) == typed
}

test "so does whatever is typed in a cell" (cell: Text, outcome: Text) {
  var typed = examples.blank()
  typed.add_row([cell, "=5"], outcome)
  typed.add_row(["3-7", "'on"], "a; b; c; d")
  expect from_csv(typed.title, to_csv(typed)) == typed
}

// Only the spaces at the ends of an input's name and values may be lost.
fn expect_round_trip(typed: Sheet) {
  opened = from_csv(typed.title, to_csv(typed))
  expect opened.inputs
    == typed.inputs.map(input => Input { name: input.name.trim(), values: input.values.trim() })
  expect opened.outcome_name == typed.outcome_name and opened.rows == typed.rows
  expect opened.policy == typed.policy
}

test "so do any names and headings" (first: Input, more: List<Input>, last: Text, row: Text?) {
  var typed = Sheet("T", [first] + more, last)
  if row is some(text) { typed.add_row(typed.inputs.map(_ => text), text) }
  expect_round_trip(typed)
  typed.policy = :first_wins
  expect_round_trip(typed)
}

// Each of these means something in a heading, in CSV or to a spreadsheet.
const awkward = ["", "a", ":", ": ", `\`, `\:`, ",", ";", "|", "\t", "\n", `"`, "'", "=", "-1"]

test "and so does every pair of awkward signs, wherever it's typed" {
  for first in awkward {
    for second in awkward {
      for (name, values, last) in [
        (first, second, ""),
        ("a", first, second),
        (second, "b", first),
      ] {
        expect_round_trip(Sheet("T", [Input { name, values }], last))
      }

      both = first + second
      var typed = Sheet("T", List.filled(2, Input { name: both, values: both }), both)
      typed.add_row([first, second], both)
      expect_round_trip(typed)
    }
  }
}

const marks = ["(first match wins)", " (First Match Wins) ", " (rows must agree)", " "]

test "the setting comes back, whatever the outcome is called" {
  var typed = examples.blank()
  typed.policy = each(Policy.all)
  for first in awkward[..] + marks {
    for second in awkward[..] + marks {
      typed.outcome_name = first + second
      expect_round_trip(typed)
    }
  }
}

test "a file says in its last heading that the first match wins, or else its rows must agree" {
  var typed = from_lines("T", ["Level | Action", "0..100", "> 90 | trip", "- | run"])
  expect from_csv("T", "Level: 0..100,Action\n> 90,trip\n-,run\n") == typed
  typed.policy = :first_wins
  expect to_csv(typed).starts_with("\"Level: 0..100\",Action (first match wins)\r\n")
  expect from_csv("T", "Level: 0..100;Action (First match wins) \n> 90;trip\n-;run\n") == typed
}

test "a colon among the values isn't taken for the end of the name" {
  typed = from_lines("T", ["Start: local | Out", "8:00, 9:00"])
  expect to_csv(typed).starts_with(`"Start: local: 8\:00, 9\:00"`)
  expect from_csv("T", to_csv(typed)) == typed
}

test "a sign that's on every line isn't taken for the separator" {
  sign = each(";", "|", "\t")
  var typed = from_lines("T", ["Level | Out", "0..9"])
  typed.outcome_name = "valve{sign} pump"
  typed.add_row(["1"], "open{sign} on")
  expect_round_trip(typed)

  blank = Input { name: "", values: "" }
  inputs: List<Input> = [
    blank,
    Input { ..blank, values: "{sign}\r" },
    Input { ..blank, name: "{sign}\r" },
  ]
  expect_round_trip(Sheet("T", inputs, ""))
}

test "another program's separator is found, though every line has a comma" {
  for separator in [";", "\t", "|"] {
    expect from_csv("T", "Mode: a, b|Out\r\na, b|on\r\n".replace("|", separator))
      == from_lines("T", ["Mode | Out", "a, b", "a, b | on"])
    expect from_csv("T", "Mode: a, b|N: 0..9|Out\r\na, b|1|on\r\n".replace("|", separator))
      == from_lines("T", ["Mode | N | Out", "a, b | 0..9", "a, b | 1 | on"])
  }
}

test "a downloaded table isn't taken for a bar-separated one that would read better" {
  var typed = Sheet("T", [Input { name: "Mode", values: "a" }], " b|Out")
  typed.add_row(["a"], " b|on")
  expect_round_trip(typed)
}

test "another program's file opens with its values left to fill in" {
  expect from_csv("T", "Speed;Brake\n>3;on\n") == from_lines("T", ["Speed | Brake", "", ">3 | on"])
}

test "another program's file keeps the quotes round a cell, and loses a spreadsheet's marks" {
  expect from_csv("T", "\"En: '0', '1'\",Q\n'0','Z'\n'1','1'\n")
    == from_lines("T", ["En | Q", "'0', '1'", "'0' | 'Z'", "'1' | '1'"])
  expect from_csv("T", "A: -9..9,Out\n'-9..-1,'=1+1\n0..4,'-'\n5..9,'5 bar'\n")
    == from_lines("T", ["A | Out", "-9..9", "-9..-1 | =1+1", "0..4 | '-'", "5..9 | '5 bar'"])
}

test "a download's cells are marked for a spreadsheet, and open as they were typed" {
  typed = from_lines("T", [
    "A | Out", "0..9", "0 | 0'", "1 | '0'", "2 | -'", "3 | '-'", "4 | =A1'", "5..9 | =1+1",
  ])
  rows = [`0,0'`, `"1","''0'"`, `"2","'-'"`, `"3","''-'"`, `"4","'=A1'"`, `"'5..9","'=1+1"`]
  file = "\"A: 0..9\",Out\r\n{rows.join("\r\n")}\r\n"
  expect to_csv(typed) == file and from_csv("T", file) == typed

  // The page's first version put no quotes round the first heading.
  expect from_csv("T", file.replace(`"A: 0..9"`, "A: 0..9")) == typed
}

// Every text of up to four pieces that could make a spreadsheet's mark, or call for one.
fn texts_with_quotes() -> List<Text> {
  pieces: List<Text> = ["", "'", "=", "-", "1", "a", ",", " "]
  pairs = pieces.flat_map(first => pieces.map(second => first + second))
  Set.of(pairs.flat_map(first => pairs.map(second => first + second))).keys()
}

fn with_everywhere(text: Text) -> Sheet {
  var typed = Sheet("T", List.filled(2, Input { name: "A", values: "0..9" }), text)
  typed.add_row(["1", text], text)
  typed
}

test "any text in quotes opens as it's written, unless the page wrote the file" {
  separator = each(',', ';', '\t', '|')
  for text in texts_with_quotes() {
    var out = csv.Writer.for_programs(csv.Separator(separator))
    out.write_row(["A: 0..9", "A: 0..9", text])
    out.write_row(["1", text, text])
    is_quoted = text.bytes is ['\'', second, ..] and second != '\'' and text.ends_with("'")
    expect from_csv("T", out.take_text())
      == with_everywhere(if is_quoted { text } else { csv.unescape_formula(text) })
  }
}

test "any text in quotes comes back from a download as it was" {
  for text in texts_with_quotes() { expect_round_trip(with_everywhere(text)) }
}

test "a file that isn't a table is refused" {
  for text in ["", "just words", "a,b\n1,2,3", "a,\"b", "'0'", "a,b\n'0'", "a,b\n\n'0',1,2"] {
    expect from_csv("T", text) fails Unreadable { .. }
  }
}

test "LaTeX's special characters are escaped" {
  typed = from_lines("T", ["fan_rpm | Door | Out", "0..9 | a, b", "<= 5 | - | 50% & up", "||"])
  expect to_latex(typed).lines() == [
    `\begin{tabular}{ll||l}`,
    `  fan\_rpm & Door & Out \\`,
    `  0..9 & a, b &  \\`,
    `  \hline`,
    `  $\le$ 5 & -- & 50\% \& up \\`,
    `\end{tabular}`,
  ]
}

test "LaTeX says under the rows that the first match wins" {
  var typed = from_lines("T", ["A | B | Out", "0..9 | 0..9", "1 | - | on"])
  typed.policy = :first_wins
  expect to_latex(typed).lines()[4..] == [
    `  1 & -- & on \\`,
    `  \hline`,
    `  \multicolumn{3}{l}{\emph{The first match wins.}} \\`,
    `\end{tabular}`,
  ]
}

test "a range of negative numbers keeps both of its signs in LaTeX" {
  expect to_latex(from_lines("T", ["N | Out", "-9..9", "-7--3 | on"])).contains(`-7-{}-3 & on`)
}

// What TeX makes of a cell: it joins some pairs of signs, and then the escapes give what they name.
fn as_printed(latex: Str) -> Text {
  var text = copy latex
  for (written, printed) in [
    ("--", "–"), ("``", "“"), ("''", "”"), ("!`", "¡"), ("?`", "¿"), (",,", "„"), (`$\le$`, "<="),
    (`$\ge$`, ">="), (`$\ne$`, "!="), (`{}`, ""), ("$", ""), (`\`, ""),
  ] {
    text = text.replace(written, printed)
  }

  text
}

const signs = ["7", "-", "`", "'", "!", "?", ",", ".", "<", ">", "=", "*", "%", "&", "_", "#"]

test "LaTeX prints any three signs as they were typed" {
  for pair in signs.flat_map(first => signs.map(second => first + second)) {
    for last in signs { expect as_printed(latex_cell(pair + last)) == pair + last }
  }
}

test "another program's file opens with the right columns, though two signs are on every line" {
  expect from_csv("T", "Mode: a, b|Out\r\na, b|on\r\n")
    == from_lines("T", ["Mode | Out", "a, b", "a, b | on"])
  expect from_csv("T", "Level: 0..9,Valve; pump\r\n<5,open; on\r\n")
    == from_lines("T", ["Level | Valve; pump", "0..9", "<5 | open; on"])
}

test "a good table opens as it was, whichever separator another program saved it with" {
  separator = each(',', ';', '\t', '|')
  sign = each("", ",", ";", "\t", "|")
  (values, cell) = each(("0..9", "3"), ("0..9", "1, 3"), ("a, b", "a"), ("a, b", "a, b"))
  inputs = List.filled_by(each(1..=3), at => Input { name: "In {at}", values })
  var typed = Sheet("T", inputs, "valve{sign} pump")
  for _ in 0..each(0..=2) { typed.add_row(inputs.map(_ => cell), "open{sign} on") }

  var out = csv.Writer.for_programs(csv.Separator(separator))
  out.write_row(inputs.map(input => "{input.name}: {input.values}") + [typed.outcome_name])
  for row in typed.rows { out.write_row(row.cells + [row.outcome]) }
  expect from_csv("T", out.take_text()) == typed
}
