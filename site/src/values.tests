type Digit = Int where 0 <= it <= 9

fn set_of(ends: [(Digit, Digit)]) -> Values {
  var values = Values.empty()
  for (a, b) in ends {
    values = values.plus(Span { low: min(a, b), high: max(a, b) })
  }

  values
}

fn is_tidy(values: Values) -> Bool {
  every at in 1..values.spans.size { values.spans[at - 1].high + 1 < values.spans[at].low }
}

expect set_of([(4, 6), (0, 1), (2, 3)]) == set_of([(0, 6)])

test "each operation agrees with trying every value" (
  first: List<(Digit, Digit)>,
  second: List<(Digit, Digit)>,
) {
  (a, b) = (set_of(first), set_of(second))
  rest = a.complement(Span { low: 2, high: 7 })
  for value in -1..=10 {
    expect a.intersection(b).has(value) == (a.has(value) and b.has(value))
    expect a.without(b).has(value) == (a.has(value) and not b.has(value))
    expect rest.has(value) == (2 <= value <= 7 and not a.has(value))
  }

  expect a.includes(b) == every value in 0..10 { a.has(value) or not b.has(value) }
  expect a.overlaps(b) == any value in 0..10 { a.has(value) and b.has(value) }
  expect is_tidy(a.union(b)) and is_tidy(a.intersection(b)) and is_tidy(rest)
}

test "the largest and smallest numbers don't overflow" {
  whole = Span { low: Int.min_value(), high: Int.max_value() }
  ends = Values.from(Span.only(whole.high)).plus(Span.only(whole.low))
  expect ends.complement(whole).union(ends) == Values.from(whole)
  expect Values.from(whole).without(ends) == ends.complement(whole)
}
