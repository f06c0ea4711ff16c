// Reads what people type in a column's heading and in its cells, and writes cells for them.
import unicode
import ./grammar {
  cell_allows, could_mean_and, heading_gives, is_possible, is_range, is_spelling_of, item_allows,
  items_among, items_in, list_allows, lists_choices, negation_size, number_in, overlaps,
  term_allows, with_plain_signs,
}
import ./values { Span, Values }

const digits = ascii_set("0123456789")

// The values that an input can take.
pub type Domain = numbers(Span) | choices(Choices)

pub type Choices { pub readonly names: List<Text> }
  claim @names.size >= 1

  // Whatever is typed names one choice at most.
  claim are_distinct(@names)

pub spec fn are_distinct(names: [Text]) -> Bool {
  every later in 0..names.size {
    every earlier in 0..later { not is_spelling_of(names[earlier], names[later]) }
  }
}

// Why some text can't be read, in words for the person who typed it.
pub data Unreadable { reason: Text }

pub fn Domain.span(self) -> Span {
  claim every value: Int { result.has(value) == is_possible(self, value) }

  match self {
    :numbers(span) => span
    :choices(choices) => Span { low: 0, high: choices.names.size - 1 }
  }
}

// Reads a range such as "0..100", or a list of choices such as "off, eco, boost".
pub fn read_domain(typed: Str) -> Domain fails Unreadable {
  claim if succeeds { heading_gives(typed, result) }

  text = unicode.trim(typed)

  // Otherwise "0-1,000" would be two choices, and "9,600, 19,200" would be four.
  is_one_range = text.contains("..") or read_ends(in_ascii(text.replace(",", ""))) is not none
  is_spaced_list = text.split(',').list().any(piece => unicode.trim(piece) != piece)
  if is_one_range or is_spaced_list { refuse_thousands_commas(text) }

  if text.has(',') and not text.contains("..") { return :choices(read_choices(text)) }
  (low, high) = read_ends(in_ascii(text))
    else fail Unreadable { reason: "Give a range such as 0..100, or choices such as on, off." }
  :numbers(ordered_span(low, high))
}

fn read_choices(text: Str) -> Choices fails Unreadable {
  claim if succeeds { result.names == items_in(text) }

  var names = List<Text>()
  for name in items(text) {
    // In a cell, a dash means any value. That a choice can't have a colon is just one of the limits
    // in README.md.
    if is_dash(name) or name.has(':') { fail Unreadable { reason: "“{name}” can't be a choice." } }

    // A row that had only such a choice would be taken for a blank one.
    if is_invisible(name) {
      fail Unreadable { reason: "One choice has only invisible characters." }
    }

    if position(names, name) is not none { fail Unreadable { reason: "“{name}” is listed twice." } }
    names.push(name)
  }

  Choices { names }
}

// Reads a dash, or a list of values and ranges, which may begin with "not".
pub fn Domain.read_cell(self, typed: Str) -> Values fails Unreadable {
  claim if succeeds {
    every value: Int { result.has(value) == cell_allows(self, typed, value) }
  }

  // Read as "or", "> 3, < 7" would cover every number and hide the gaps on both sides.
  claim if succeeds { not could_mean_and(self, typed) }

  text = unicode.trim(typed)
  if is_dash(text) { return Values.from(@span()) }

  // A choice may be called something like "not ready".
  if without_negation(text) is some(excluded) and not @has_all_choices(text) {
    rest = @read_list(excluded).complement(@span())
    @refuse_overlap(excluded)
    if rest.is_empty() { fail Unreadable { reason: "“{text}” leaves no values." } }
    return rest
  }

  listed = @read_list(text)
  if in_ascii(text).has('<') or in_ascii(text).has('>') { @refuse_overlap(text) }
  listed
}

fn Domain.refuse_overlap(self, text: Str) fails Unreadable {
  claim if succeeds and self is :numbers(_) { not overlaps(self, text) }

  if self is :choices(_) { return }
  var earlier = Values.empty()
  listed = items(text)
  for at, item in listed {
    invariant every value: Int {
      listed[..at].count(done => item_allows(self, done, value)) == Int(earlier.has(value))
    }

    span = @read_item(item)
    if earlier.meets(span) {
      fail Unreadable {
        reason: "“{item}” overlaps what's before it. A comma means “or”, so use a range for “and”.",
      }
    }

    earlier = earlier.plus(span)
  }
}

fn without_negation(text: Str) -> Text? {
  claim (result is not none) == (negation_size(text) > 0)
  claim if result is some(rest) { rest == text.bytes[negation_size(text)..].utf8_lossy() }

  lower = text.lower_ascii()
  sign = try ["not ", "!=", "/=", "<>", "≠", "!", "¬"].first_where(sign => lower.starts_with(sign))
  text.bytes[sign.size..].utf8_lossy()
}

fn Domain.has_all_choices(self, text: Str) -> Bool fails Unreadable {
  claim if succeeds { result == lists_choices(self, text) }

  self is :choices(choices) and items(text).all(item => position(choices.names, item) is not none)
}

fn Domain.read_list(self, text: Str) -> Values fails Unreadable {
  claim if succeeds {
    every value: Int { result.has(value) == list_allows(self, text, value) }
  }

  if self is :numbers(_) { refuse_thousands_commas(text) }
  var listed = Values.empty()
  for item in items(text) { listed = listed.plus(@read_item(item)) }
  listed
}

fn Domain.read_item(self, item: Str) -> Span fails Unreadable {
  claim if succeeds {
    every value: Int { result.has(value) == item_allows(self, item, value) }
  }

  match self {
    :choices(choices) => {
      at = position(choices.names, item)
        else fail Unreadable { reason: "“{item}” isn't one of {choices.names.join(", ")}." }
      Span.only(at)
    }
    :numbers(whole) => {
      (low, high) = read_range(in_ascii(item)) else fail Unreadable {
        reason: "“{item}” isn't a whole number, or a range such as 3..7 or >= 5.",
      }

      span = ordered_span(low, high)
      if not span.meets(whole) {
        fail Unreadable { reason: "“{item}” is outside {@span_text(whole)}." }
      }

      Span { low: max(low, whole.low), high: min(high, whole.high) }
    }
  }
}

// Reads a number, a comparison or a range, and returns the least and the most that it allows.
fn read_range(text: Str) -> (Int, Int)? {
  claim if result is some((low, high)) {
    every value: Int { term_allows(text, value) == (low <= value <= high) }
  }

  proof grammar.range_is_nothing_else(text)
  (least, most) = (Int.min_value(), Int.max_value())
  if number(text.strip_prefix("=") else text) is some(only) { return (only, only) }
  if number_after("<=", text) is some(high) { return (least, high) }
  if number_after(">=", text) is some(low) { return (low, most) }
  if number_after("<", text) is some(limit) { return (least, try limit.checked_sub(1)) }
  if number_after(">", text) is some(limit) { return (try limit.checked_add(1), most) }
  (low, high) = try read_ends(text)
  proof grammar.range_has_one_reading(text, low, high)
  (low, high)
}

// Reads "3..7", "3 to 7" or "3-7". Either end may be negative.
fn read_ends(text: Str) -> (Int, Int)? {
  claim if result is some((low, high)) { is_range(text, low, high) }

  for mark in ["..", " to "] {
    if text.cut_text(mark) is (low, some(high)) { return (try number(low), try number(high)) }
  }

  sign = if text.starts_with("-") { "-" } else { "" }
  (low, high) = (text.strip_prefix("-") else text).cut('-')
  (try number("{sign}{low}"), try number(try high))
}

fn number(text: Str) -> Int? {
  claim if result is some(n) { number_in(text) == some(n) }

  text.trim().to_int()
}

fn number_after(sign: Str, text: Str) -> Int? { number(try text.strip_prefix(sign)) }

fn ordered_span(low: Int, high: Int) -> Span fails Unreadable {
  if low > high {
    fail Unreadable { reason: "Put the smaller number first, as in {high}..{low}." }
  }

  Span { low, high }
}

// "1,500" could be one number or two, and a wrong guess would go unnoticed.
fn refuse_thousands_commas(text: Str) fails Unreadable {
  for at, piece in text.split(',').list() {
    if at > 0 and piece.bytes.skip(0, digits) == 3 {
      fail Unreadable {
        reason: "Write a number without commas, and put a space after a list's commas.",
      }
    }
  }
}

// Text that's pasted from a paper has these signs.
fn in_ascii(text: Str) -> Text {
  claim result == with_plain_signs(text)

  text.replace("≤", "<=").replace("≥", ">=").replace("−", "-").replace("–", "-").replace("…", "..")
}

// Pasted text can have direction marks and soft hyphens, which `is_blank` doesn't know.
pub fn is_invisible(text: Str) -> Bool {
  claim if text.is_blank() { result }

  text.is_blank() or text.chars.all(char => char.is_space() or unicode.is_default_ignorable(char))
}

fn is_dash(text: Str) -> Bool { text is "-" | "–" | "—" | "−" | "*" }

// A trailing comma is ignored, so that a list stays readable while it's being typed.
fn items(text: Str) -> List<Text> fails Unreadable {
  claim if succeeds { result == items_in(text) and result.size >= 1 }

  var found = List<Text>()
  for piece in text.split(',') {
    invariant found + items_among(_rest.remaining()) == items_in(text)

    item = unicode.trim(piece)
    if not item.is_empty() { found.push(item) }
  }

  if found.is_empty() {
    fail Unreadable { reason: "Type a value, or a dash for any value." }
  }

  found
}

fn position(names: [Text], name: Str) -> Size? {
  claim if result is some(at) { at < names.size and is_spelling_of(name, names[at]) }
  claim if result is none {
    every other in names { not is_spelling_of(name, other) }
  }

  if names.find_where(other => other == name) is some(at) { return at }
  names.find_where(other => unicode.lower(other) == unicode.lower(name))
}

pub fn Domain.value_text(self, value: Int) -> Text {
  // An example is shown as the value that it is.
  claim match self {
    :numbers(_) => parsed_int(result) == some(value)
    :choices(choices) => choices.names.get(value) == result
  }

  @span_text(Span.only(value))
}

pub fn Domain.span_text(self, span: Span) -> Text {
  match self {
    :choices(choices) => choices.names[span.low..span.high + 1].join(", ")
    :numbers(_) => if span.low == span.high { "{span.low}" } else { "{span.low}..{span.high}" }
  }
}

pub fn Domain.cell_text(self, cell: Values) -> Text {
  if cell.covers(@span()) { return "-" }
  cell.spans.map(span => @span_text(span)).join(", ")
}
