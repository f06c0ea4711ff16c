// Sets of values for one input. A named choice is numbered by its place in its input's list, so
// everything from here to the findings deals only in whole numbers.

// The whole numbers from `low` to `high`, with both included.
pub data Span { low: Int, high: Int } where low <= high

pub fn Span.only(value: Int) -> Span { Span { low: value, high: value } }

pub fn Span.has(self, value: Int) -> Bool { @low <= value <= @high }

pub fn Span.covers(self, other: Span) -> Bool { @low <= other.low and other.high <= @high }

pub fn Span.meets(self, other: Span) -> Bool { @low <= other.high and other.low <= @high }

// Whether some number lies after this span and before the other.
fn Span.ends_well_before(self, other: Span) -> Bool { @high < other.low and @high + 1 < other.low }

// The spans are kept in order and apart, so there's only one way to write each set.
pub type Values { pub readonly spans: List<Span> }

pub fn Values.empty() -> Values { Values { spans: [] } }

pub fn Values.from(span: Span) -> Values {
  claim every value: Int { result.has(value) == span.has(value) }

  Values { spans: [span] }
}

pub fn Values.is_empty(self) -> Bool { @spans.is_empty() }

pub fn Values.has(self, value: Int) -> Bool { @spans.any(span => span.has(value)) }

pub fn Values.covers(self, other: Span) -> Bool { @spans.any(span => span.covers(other)) }

pub fn Values.meets(self, other: Span) -> Bool { @spans.any(span => span.meets(other)) }

pub fn Values.includes(self, other: Values) -> Bool {
  claim if result {
    every value: Int {
      if other.has(value) { @has(value) }
    }
  }

  other.spans.all(span => @covers(span))
}

pub fn Values.plus(self, added: Span) -> Values {
  claim every value: Int { result.has(value) == (@has(value) or added.has(value)) }

  var spans = List<Span>(), grown = added
  for span in @spans {
    if span.ends_well_before(grown) {
      spans.push(span)
    } else if grown.ends_well_before(span) {
      spans.push(grown)
      grown = span
    } else {
      grown = Span { low: min(span.low, grown.low), high: max(span.high, grown.high) }
    }
  }

  spans.push(grown)
  Values { spans }
}

pub fn Values.union(self, other: Values) -> Values {
  claim every value: Int { result.has(value) == (@has(value) or other.has(value)) }

  var all = copy self
  for span in other.spans { all = all.plus(span) }

  all
}

// Returns a value that's in both sets, if there is one.
pub fn Values.shared_with(self, other: Values) -> Int? {
  claim if result is some(value) { @has(value) and other.has(value) }
  claim if result is none {
    every value: Int { not (@has(value) and other.has(value)) }
  }

  for mine in @spans {
    for theirs in other.spans {
      if mine.meets(theirs) { return max(mine.low, theirs.low) }
    }
  }

  none
}

pub fn Values.intersection(self, other: Values) -> Values {
  var spans = List<Span>()
  for mine in @spans {
    for theirs in other.spans {
      if not mine.meets(theirs) { continue }
      spans.push(Span { low: max(mine.low, theirs.low), high: min(mine.high, theirs.high) })
    }
  }

  Values { spans }
}

// Returns the values of `whole` that aren't in this set.
pub fn Values.complement(self, whole: Span) -> Values {
  var spans = List<Span>(), low = whole.low
  for span in @intersection(Values.from(whole)).spans {
    if low < span.low { spans.push(Span { low, high: span.low - 1 }) }
    if span.high == whole.high { return Values { spans } }
    low = span.high + 1
  }

  spans.push(Span { low, high: whole.high })
  Values { spans }
}

// Returns each value of `whole` at which this set starts, or has just stopped, apart from the
// first.
pub fn Values.edges_in(self, whole: Span) -> List<Int> {
  var edges = List<Int>()
  for span in @spans {
    if whole.low < span.low <= whole.high { edges.push(span.low) }
    if whole.low <= span.high < whole.high { edges.push(span.high + 1) }
  }

  edges
}
