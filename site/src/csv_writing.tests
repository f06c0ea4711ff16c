// Downloads, which are tested by opening them again.
import ./csv_reading { from_csv }
import ./examples { Example, from_lines }
import ./rules { Policy }
import ./sheet { Input }

test "each example comes back from CSV as it was" {
  typed = each(Example.all).sheet()
  expect from_csv(typed.title, to_csv(typed)) == typed
}

test "so does whatever is typed in a cell" (cell: Text, outcome: Text) {
  var typed = examples.blank()
  typed.add_row([cell, "=5"], outcome)
  typed.add_row(["3-7", "'on"], "a; b; c; d")
  expect from_csv(typed.title, to_csv(typed)) == typed
}

// Only the spaces at the ends of an input's name and values may be lost.
fn expect_round_trip(typed: Sheet) {
  opened = from_csv(typed.title, to_csv(typed))
  expect opened.inputs
    == typed.inputs.map(input => Input { name: input.name.trim(), values: input.values.trim() })
  expect opened.outcome_name == typed.outcome_name and opened.rows == typed.rows
  expect opened.policy == typed.policy
}

test "so do any names and headings" (first: Input, more: List<Input>, last: Text, row: Text?) {
  var typed = Sheet("T", [first] + more, last)
  if row is some(text) { typed.add_row(typed.inputs.map(_ => text), text) }
  expect_round_trip(typed)
  typed.policy = :first_wins
  expect_round_trip(typed)
}

// Each of these means something in a heading, in CSV or to a spreadsheet.
const awkward = ["", "a", ":", ": ", `\`, `\:`, ",", ";", "|", "\t", "\n", `"`, "'", "=", "-1"]

test "and so does every pair of awkward signs, wherever it's typed" {
  for first in awkward {
    for second in awkward {
      for (name, values, last) in [
        (first, second, ""),
        ("a", first, second),
        (second, "b", first),
      ] {
        expect_round_trip(Sheet("T", [Input { name, values }], last))
      }

      both = first + second
      var typed = Sheet("T", List.filled(2, Input { name: both, values: both }), both)
      typed.add_row([first, second], both)
      expect_round_trip(typed)
    }
  }
}

const marks = ["(first match wins)", " (First Match Wins) ", " (rows must agree)", " "]

test "the setting comes back, whatever the outcome is called" {
  var typed = examples.blank()
  typed.policy = each(Policy.all)
  for first in awkward[..] + marks {
    for second in awkward[..] + marks {
      typed.outcome_name = first + second
      expect_round_trip(typed)
    }
  }
}

test "a file says in its last heading that the first match wins, or else its rows must agree" {
  var typed = from_lines("T", ["Level | Action", "0..100", "> 90 | trip", "- | run"])
  expect from_csv("T", "Level: 0..100,Action\n> 90,trip\n-,run\n") == typed
  typed.policy = :first_wins
  expect to_csv(typed).starts_with("\"Level: 0..100\",Action (first match wins)\r\n")
  expect from_csv("T", "Level: 0..100;Action (First match wins) \n> 90;trip\n-;run\n") == typed
}

test "a colon among the values isn't taken for the end of the name" {
  typed = from_lines("T", ["Start: local | Out", "8:00, 9:00"])
  expect to_csv(typed).starts_with(`"Start: local: 8\:00, 9\:00"`)
  expect from_csv("T", to_csv(typed)) == typed
}

test "a sign that's on every line isn't taken for the separator" {
  sign = each(";", "|", "\t")
  var typed = from_lines("T", ["Level | Out", "0..9"])
  typed.outcome_name = "valve{sign} pump"
  typed.add_row(["1"], "open{sign} on")
  expect_round_trip(typed)

  blank = Input { name: "", values: "" }
  inputs: List<Input> = [
    blank,
    Input { ..blank, values: "{sign}\r" },
    Input { ..blank, name: "{sign}\r" },
  ]
  expect_round_trip(Sheet("T", inputs, ""))
}

test "a downloaded table isn't taken for a bar-separated one that would read better" {
  var typed = Sheet("T", [Input { name: "Mode", values: "a" }], " b|Out")
  typed.add_row(["a"], " b|on")
  expect_round_trip(typed)
}

test "a download's cells are marked for a spreadsheet, and open as they were typed" {
  typed = from_lines("T", [
    "A | Out", "0..9", "0 | 0'", "1 | '0'", "2 | -'", "3 | '-'", "4 | =A1'", "5..9 | =1+1",
  ])
  rows = [`0,0'`, `"1","''0'"`, `"2","'-'"`, `"3","''-'"`, `"4","'=A1'"`, `"'5..9","'=1+1"`]
  file = "\"A: 0..9\",Out\r\n{rows.join("\r\n")}\r\n"
  expect to_csv(typed) == file and from_csv("T", file) == typed

  // The page's first version put no quotes round the first heading.
  expect from_csv("T", file.replace(`"A: 0..9"`, "A: 0..9")) == typed
}

// Every text of up to four pieces that could make a spreadsheet's mark, or call for one.
fn texts_with_quotes() -> List<Text> {
  pieces: List<Text> = ["", "'", "=", "-", "1", "a", ",", " "]
  pairs = pieces.flat_map(first => pieces.map(second => first + second))
  Set.of(pairs.flat_map(first => pairs.map(second => first + second))).keys()
}

fn with_everywhere(text: Text) -> Sheet {
  var typed = Sheet("T", List.filled(2, Input { name: "A", values: "0..9" }), text)
  typed.add_row(["1", text], text)
  typed
}

test "any text in quotes opens as it's written, unless the page wrote the file" {
  separator = each(',', ';', '\t', '|')
  for text in texts_with_quotes() {
    var out = csv.Writer.for_programs(csv.Separator(separator))
    out.write_row(["A: 0..9", "A: 0..9", text])
    out.write_row(["1", text, text])
    is_quoted = text.bytes is ['\'', second, ..] and second != '\'' and text.ends_with("'")
    expect from_csv("T", out.take_text())
      == with_everywhere(if is_quoted { text } else { csv.unescape_formula(text) })
  }
}

test "any text in quotes comes back from a download as it was" {
  for text in texts_with_quotes() { expect_round_trip(with_everywhere(text)) }
}
