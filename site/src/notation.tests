// Returns the cell as the page would write it, or the reason that it can't be read.
fn respelled(domain_text: Str, cell: Str) -> Text {
  domain = read_domain(domain_text) catch problem { return problem.reason }
  domain.cell_text(domain.read_cell(cell)) catch problem { problem.reason }
}

test "numbers and ranges" {
  for (typed, meant) in [
    (" — ", "-"), ("-5", "-5"), ("= 5", "5"), ("3 .. 7", "3..7"), ("3 to 7", "3..7"),
    ("3–7", "3..7"), ("-7--3", "-7..-3"), ("−7..3", "-7..3"), ("<5", "-20..4"), ("≤ 5", "-20..5"),
    (">5", "6..2000"), (">= 5", "5..2000"), ("9, 1..3,4,", "1..4, 9"), ("!= 0", "-20..-1, 1..2000"),
    ("Not <0, 5", "0..4, 6..2000"), ("50..9999", "50..2000"), ("1, 500", "1, 500"), (">-99", "-"),
  ] {
    expect respelled("-20..2000", typed) == meant
  }
}

test "choices" {
  expect respelled("off, eco, boost", "Boost, off") == "off, boost"
  expect respelled("off, eco, boost", "not eco") == "off, boost"
  expect respelled("off, eco", "eco, off") == "-"
  expect respelled("ready, not ready, off", "not ready") == "not ready"
  expect respelled("ready, not ready, off", "not ready, off") == "not ready, off"
  expect respelled("ready, not ready, off", "not not ready") == "ready, off"
  expect respelled("100,200,400", "400,100") == "100, 400"
  expect respelled("0-99, 100", "100") == "100" and respelled("0-9,100-200", "0-9") == "0-9"
}

test "a mistake in a cell is explained" {
  expect respelled("0..9", " ") == "Type a value, or a dash for any value."
  expect respelled("0..9", "7..3") == "Put the smaller number first, as in 3..7."
  expect respelled("0..9", "3, >9") == "“>9” is outside 0..9."
  expect respelled("0..9", "not 0..9") == "“not 0..9” leaves no values."
  expect respelled("0..9999", "1,500").starts_with("Write a number without commas")
  expect respelled("on, off", "of") == "“of” isn't one of on, off."
  for typed in ["1.5", "3..", "1...5", "5-", "99999999999999999999", ">9223372036854775807"] {
    expect respelled("0..9", typed).starts_with("“{typed}” isn't a whole number")
  }
}

test "a mistake in a heading is explained" {
  for typed in ["", "0..", "5", "on", ">3", "0..3, 7..9"] {
    expect respelled(typed, "-").starts_with("Give a range")
  }

  for typed in ["0..1,000", "0-1,000", "0 to 1,000", "0…1,000", "−1,000–1,000,000"] {
    expect respelled(typed, "-").starts_with("Write a number without commas")
  }

  expect respelled("on, On", "-") == "“On” is listed twice."
  expect respelled("a,\u{200d}", "-") == "One choice has only invisible characters."
  expect respelled("+, -", "-") == "“-” can't be a choice."
}

test "a heading's range is read in each spelling" (whole: Span) {
  mark = each("..", " .. ", "…", "-", " - ", "–", " to ")
  expect read_domain(" {whole.low}{mark}{whole.high} ") == :numbers(whole)
}

test "a comma means “or”, and is refused where it could mean “and”" {
  expect respelled("0..9", "< 3, > 7") == "0..2, 8..9" and respelled("0..9", "1..5, 5..7") == "1..7"
  expect respelled("0..9", "> 3, < 7")
    == "“< 7” overlaps what's before it. A comma means “or”, so use a range for “and”."
  for typed in ["≥ 3, ≤ 7", "0..5, > 3", "!= 3, 0..5", "not 9, 0, < 5"] {
    expect respelled("0..9", typed).contains("A comma means “or”")
  }

  expect respelled("0..9999", "< 1,000").starts_with("Write a number without commas")
}

test "any cell that the page writes reads back the same" (first: Span, more: List<Span>) {
  domain = read_domain("{Int.min_value()}..{Int.max_value()}")
  var cell = Values.from(first)
  for span in more { cell = cell.plus(span) }
  expect domain.read_cell(domain.cell_text(cell)) == cell
}

test "no text makes a reader panic" (heading: Text, cell: Text) {
  for domain in [heading, "-9..9", "a, b"] { expect not respelled(domain, cell).is_empty() }
}

test "two baud rates aren't taken for four choices" {
  expect respelled("9,600, 19,200", "9,600").starts_with("Write a number without commas")
}

test "a heading has the choices that were listed, or is refused" (first: u32, more: List<u32>) {
  (before, after) = each(("", ""), ("< ", ""), ("0-", ""), ("", " baud"))
  numbers = Set.of([first] + more).keys()
  names: List<Text> = ["none"] + numbers.map(n => "{before}{Int(n).with_commas()}{after}")
  heading = names.join(each(", ", ",\u{a0}", " , "))
  if numbers.any(n => n >= 1000) {
    expect read_domain(heading) fails Unreadable { .. }
  } else {
    expect read_domain(heading) is :choices(choices) and choices.names == names
  }
}
