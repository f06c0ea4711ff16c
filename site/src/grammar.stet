// What typed text means, said one value at a time. None of it runs. notation.stet is proved against
// it, so the two share no code.
import unicode
import ./notation { Domain }

part proofs/grammar

// A heading gives a range by its two ends, or else lists the choices.
pub spec fn heading_gives(typed: Str, domain: Domain) -> Bool {
  text = unicode.trim(typed)
  match domain {
    :numbers(whole) => is_range(with_plain_signs(text), whole.low, whole.high)
    :choices(choices) => text.has(',') and choices.names == items_in(text)
  }
}

pub spec fn is_possible(domain: Domain, value: Int) -> Bool {
  match domain {
    :numbers(whole) => whole.low <= value <= whole.high
    :choices(choices) => 0 <= value < choices.names.size
  }
}

// Whether a cell's text allows a value. That's only asked of a cell that isn't marked as a mistake.
pub spec fn cell_allows(domain: Domain, typed: Str, value: Int) -> Bool {
  text = unicode.trim(typed)
  if not is_possible(domain, value) { return false }
  if text is "-" | "–" | "—" | "−" | "*" { return true }

  // A choice may be called something like "not ready".
  if negation_size(text) > 0 and not lists_choices(domain, text) {
    return not list_allows(domain, text.bytes[negation_size(text)..].utf8_lossy(), value)
  }

  list_allows(domain, text, value)
}

// Beside a comparison or after a "not", a comma reads just as well as "and". But nobody means that
// unless some value is in two of the items.
pub spec fn could_mean_and(domain: Domain, typed: Str) -> Bool {
  text = unicode.trim(typed)
  list = text.bytes[negation_size(text)..].utf8_lossy()
  domain is :numbers(_) and (negation_size(text) > 0 or compares(text)) and overlaps(domain, list)
}

pub spec fn compares(text: [u8]) -> Bool {
  with_plain_signs(text).has('<') or with_plain_signs(text).has('>')
}

pub spec fn overlaps(domain: Domain, list: Str) -> Bool {
  any value: Int {
    items_in(list).count(item => item_allows(domain, item, value)) > 1
  }
}

// The number of bytes in the "not" that begins the text, however it's spelled, or else 0.
pub spec fn negation_size(text: [u8]) -> Int {
  claim 0 <= result <= text.size

  if text.lower_ascii().starts_with("not ") { return 4 }
  if text.starts_with("≠") { return 3 }
  if text.starts_with("!=")
      or text.starts_with("/=")
      or text.starts_with("<>")
      or text.starts_with("¬") {
    return 2
  }

  Int(text.starts_with("!"))
}

pub spec fn lists_choices(domain: Domain, text: Str) -> Bool {
  domain is :choices(choices) and every item in items_in(text) {
    any name in choices.names { is_spelling_of(item, name) }
  }
}

pub spec fn list_allows(domain: Domain, text: Str, value: Int) -> Bool {
  any item in items_in(text) { item_allows(domain, item, value) }
}

pub spec fn items_in(text: Str) -> List<[u8]> { items_among(text.bytes.parts(',')) }

pub spec fn items_among(pieces: [List<u8>]) -> List<[u8]> {
  pieces.map(piece => trimmed(piece)).filter(item => item.size > 0)
}

// Typed text always passes this test, but a proof's bytes needn't.
pub spec fn trimmed(text: [u8]) -> [u8] {
  if text.size <= Size.max_items() and is_utf8(text) { unicode.trim(text) } else { text }
}

pub spec fn item_allows(domain: Domain, item: [u8], value: Int) -> Bool {
  match domain {
    :choices(choices) => choices.names.get(value) is some(name) and is_spelling_of(item, name)
    :numbers(whole) =>
      whole.low <= value <= whole.high and term_allows(with_plain_signs(item), value)
  }
}

pub spec fn is_spelling_of(typed: [u8], name: [u8]) -> Bool {
  unicode.lowered(typed) == unicode.lowered(name)
}

pub spec fn with_plain_signs(text: [u8]) -> [u8] {
  text.replace("≤", "<=").replace("≥", ">=").replace("−", "-").replace("–", "-").replace("…", "..")
}

// The number that the text is, if it's nothing else.
pub spec fn number_in(text: [u8]) -> Int? { parsed_int(text.trim()) }

pub spec fn number_behind(sign: [u8], text: [u8]) -> Int? {
  if text.starts_with(sign) { number_in(text[sign.size..]) } else { none }
}

// The text is these two numbers, with a mark between them that runs from `start` to `end`.
pub spec fn is_range_at(text: [u8], start: Int, end: Int, low: Int, high: Int) -> Bool {
  0 <= start < end <= text.size
    and (text[start..end] == ".." or text[start..end] == " to " or text[start..end] == "-")
    and number_in(text[..start]) == some(low)
    and number_in(text[end..]) == some(high)
}

pub spec fn is_range(text: [u8], low: Int, high: Int) -> Bool {
  any start in 0..text.size {
    any end in 0..=text.size { is_range_at(text, start, end, low, high) }
  }
}

// The forms are in no order, so the proof also shows that no text has two readings.
pub spec fn term_allows(text: [u8], value: Int) -> Bool {
  (number_in(text) is some(n) and value == n)
    or (number_behind("=", text) is some(n) and value == n)
    or (number_behind("<", text) is some(n) and value < n)
    or (number_behind("<=", text) is some(n) and value <= n)
    or (number_behind(">", text) is some(n) and value > n)
    or (number_behind(">=", text) is some(n) and value >= n)
    or any low: Int {
      any high: Int { is_range(text, low, high) and low <= value <= high }
    }
}
