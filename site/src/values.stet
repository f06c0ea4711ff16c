// Sets of values for one input. A named choice is numbered by its place in its input's list, so
// everything from here to the findings deals only in whole numbers.

// The whole numbers from `low` to `high`, with both included.
pub data Span { low: Int, high: Int } where low <= high

pub fn Span.only(value: Int) -> Span { Span { low: value, high: value } }

pub fn Span.has(self, value: Int) -> Bool { @low <= value <= @high }

pub fn Span.covers(self, other: Span) -> Bool { @low <= other.low and other.high <= @high }

pub fn Span.meets(self, other: Span) -> Bool { @low <= other.high and other.low <= @high }

// Whether some number lies after this span and before the other.
fn Span.ends_well_before(self, other: Span) -> Bool { @high < other.low and @high + 1 < other.low }

pub type Values { pub readonly spans: List<Span> }
  // No value is counted twice, and there's only one way to write each set.
  claim are_in_order_and_apart(@spans)

pub spec fn are_in_order_and_apart(spans: [Span]) -> Bool {
  every later in 0..spans.size {
    every earlier in 0..later { spans[earlier].high + 1 < spans[later].low }
  }
}

pub fn Values.empty() -> Values {
  claim every value: Int { not result.has(value) }

  Values { spans: [] }
}

pub fn Values.from(span: Span) -> Values {
  claim every value: Int { result.has(value) == span.has(value) }

  Values { spans: [span] }
}

pub fn Values.is_empty(self) -> Bool { @spans.is_empty() }

pub fn Values.has(self, value: Int) -> Bool { @spans.any(span => span.has(value)) }

pub spec fn Values.size(self) -> Int { @spans.sum(span => span.high - span.low + 1) }

pub fn Values.covers(self, other: Span) -> Bool { @spans.any(span => span.covers(other)) }

// What's left after a thousand rows can have hundreds of spans, so they're searched by halves.
pub fn Values.meets(self, other: Span) -> Bool {
  claim result == any span in @spans { span.meets(other) }

  at = @spans.partition_point(span => span.high < other.low)
  at < @spans.size and @spans[at].low <= other.high
}

pub fn Values.overlaps(self, other: Values) -> Bool {
  claim result == any value: Int { @has(value) and other.has(value) }

  prove every mine in @spans {
    every theirs in other.spans {
      start = max(mine.low, theirs.low)
      if mine.meets(theirs) { @has(start) and other.has(start) }
    }
  }

  other.spans.any(span => @meets(span))
}

pub fn Values.includes(self, other: Values) -> Bool {
  claim if result {
    every value: Int {
      if other.has(value) { @has(value) }
    }
  }

  other.spans.all(span => @covers(span))
}

pub fn Values.plus(self, added: Span) -> Values {
  claim every value: Int { result.has(value) == (@has(value) or added.has(value)) }

  var spans = List<Span>(), grown = added
  for span in @spans {
    if span.ends_well_before(grown) {
      spans.push(span)
    } else if grown.ends_well_before(span) {
      spans.push(grown)
      grown = span
    } else {
      grown = Span { low: min(span.low, grown.low), high: max(span.high, grown.high) }
    }
  }

  spans.push(grown)
  Values { spans }
}

pub fn Values.union(self, other: Values) -> Values {
  claim every value: Int { result.has(value) == (@has(value) or other.has(value)) }

  var all = copy self
  for span in other.spans { all = all.plus(span) }

  all
}

// Returns a value that's in both sets, if there is one.
pub fn Values.shared_with(self, other: Values) -> Int? {
  claim if result is some(value) { @has(value) and other.has(value) }
  claim if result is none {
    every value: Int { not (@has(value) and other.has(value)) }
  }

  for mine in @spans {
    for theirs in other.spans {
      if mine.meets(theirs) { return max(mine.low, theirs.low) }
    }
  }

  none
}

pub fn Values.intersection(self, other: Values) -> Values {
  claim every value: Int { result.has(value) == (@has(value) and other.has(value)) }

  var spans = List<Span>()
  for at, mine in @spans {
    // Each span's pieces come after those of the spans before it.
    invariant every span in spans { at > 0 and span.high <= @spans[at - 1].high }

    spans.extend(other.within(mine).spans)
  }

  Values { spans }
}

pub fn Values.within(self, whole: Span) -> Values {
  claim every value: Int { result.has(value) == (@has(value) and whole.has(value)) }
  claim every span in result.spans { whole.covers(span) }

  var spans = List<Span>()
  for span in @spans {
    if not span.meets(whole) { continue }
    spans.push(Span { low: max(span.low, whole.low), high: min(span.high, whole.high) })
  }

  Values { spans }
}

spec fn is_among(spans: [Span], value: Int) -> Bool {
  any span in spans { span.low <= value <= span.high }
}

// Returns the values of `whole` that aren't in this set.
pub fn Values.complement(self, whole: Span) -> Values {
  claim every value: Int { result.has(value) == (whole.has(value) and not @has(value)) }

  inside = @within(whole).spans
  var spans = List<Span>(), low = whole.low
  for at, span in inside {
    // `spans` has just the values below `low` that the set lacks.
    invariant low == if at == 0 { whole.low } else { inside[at - 1].high + 1 }
    invariant every kept in spans { kept.high + 1 < low }
    invariant every value: Int {
      is_among(spans, value) == (whole.low <= value < low and not is_among(inside, value))
    }

    if low < span.low { spans.push(Span { low, high: span.low - 1 }) }
    if span.high == whole.high { return Values { spans } }
    low = span.high + 1
  }

  spans.push(Span { low, high: whole.high })
  Values { spans }
}

pub fn Values.without(self, other: Values) -> Values {
  claim every value: Int { result.has(value) == (@has(value) and not other.has(value)) }

  other.complement(Span { low: Int.min_value(), high: Int.max_value() }).intersection(self)
}

// Returns each value of `whole` at which this set starts, or has just stopped, apart from the
// first.
pub fn Values.edges_in(self, whole: Span) -> List<Int> {
  var edges = List<Int>()
  for span in @spans {
    if whole.low < span.low <= whole.high { edges.push(span.low) }
    if whole.low <= span.high < whole.high { edges.push(span.high + 1) }
  }

  edges
}
