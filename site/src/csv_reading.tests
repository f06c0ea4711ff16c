import ./examples { from_lines }
import ./sheet { Input }

test "another program's separator is found, though every line has a comma" {
  for separator in [";", "\t", "|"] {
    expect from_csv("T", "Mode: a, b|Out\r\na, b|on\r\n".replace("|", separator))
      == from_lines("T", ["Mode | Out", "a, b", "a, b | on"])
    expect from_csv("T", "Mode: a, b|N: 0..9|Out\r\na, b|1|on\r\n".replace("|", separator))
      == from_lines("T", ["Mode | N | Out", "a, b | 0..9", "a, b | 1 | on"])
  }
}

test "another program's file opens with the right columns, though two signs are on every line" {
  expect from_csv("T", "Mode: a, b|Out\r\na, b|on\r\n")
    == from_lines("T", ["Mode | Out", "a, b", "a, b | on"])
  expect from_csv("T", "Level: 0..9,Valve; pump\r\n<5,open; on\r\n")
    == from_lines("T", ["Level | Valve; pump", "0..9", "<5 | open; on"])
}

test "a good table opens as it was, whichever separator another program saved it with" {
  separator = each(',', ';', '\t', '|')
  sign = each("", ",", ";", "\t", "|")
  (values, cell) = each(("0..9", "3"), ("0..9", "1, 3"), ("a, b", "a"), ("a, b", "a, b"))
  inputs = List.filled_by(each(1..=3), at => Input { name: "In {at}", values })
  var typed = Sheet("T", inputs, "valve{sign} pump")
  for _ in 0..each(0..=2) { typed.add_row(inputs.map(_ => cell), "open{sign} on") }

  var out = csv.Writer.for_programs(csv.Separator(separator))
  out.write_row(inputs.map(input => "{input.name}: {input.values}") + [typed.outcome_name])
  for row in typed.rows { out.write_row(row.cells + [row.outcome]) }
  expect from_csv("T", out.take_text()) == typed
}

test "another program's file opens with its values left to fill in" {
  expect from_csv("T", "Speed;Brake\n>3;on\n") == from_lines("T", ["Speed | Brake", "", ">3 | on"])
}

test "another program's file keeps the quotes round a cell, and loses a spreadsheet's marks" {
  expect from_csv("T", "\"En: '0', '1'\",Q\n'0','Z'\n'1','1'\n")
    == from_lines("T", ["En | Q", "'0', '1'", "'0' | 'Z'", "'1' | '1'"])
  expect from_csv("T", "A: -9..9,Out\n'-9..-1,'=1+1\n0..4,'-'\n5..9,'5 bar'\n")
    == from_lines("T", ["A | Out", "-9..9", "-9..-1 | =1+1", "0..4 | '-'", "5..9 | '5 bar'"])
}

test "a file that isn't a table is refused" {
  for text in ["", "just words", "a,b\n1,2,3", "a,\"b", "'0'", "a,b\n'0'", "a,b\n\n'0',1,2"] {
    expect from_csv("T", text) fails Unreadable { .. }
  }
}

test "a file that no separator fits is refused for what's wrong with the likeliest" {
  expect from_csv("T", "a;b;c\n1;2\n") fails Unreadable { reason: "Row 1 should have 3 cells." }
}
