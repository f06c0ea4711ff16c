// What typed text means, said one value at a time. None of it runs. notation.stet is proved against
// it, so the two share no code.
part proofs/grammar

// The number that the text is, if it's nothing else.
pub spec fn number_in(text: [u8]) -> Int? { parsed_int(text.trim()) }

pub spec fn number_behind(sign: [u8], text: [u8]) -> Int? {
  if text.starts_with(sign) { number_in(text[sign.size..]) } else { none }
}

// The text is these two numbers, with a mark between them that runs from `start` to `end`.
pub spec fn is_range_at(text: [u8], start: Int, end: Int, low: Int, high: Int) -> Bool {
  0 <= start < end <= text.size
    and (text[start..end] == ".." or text[start..end] == " to " or text[start..end] == "-")
    and number_in(text[..start]) == some(low)
    and number_in(text[end..]) == some(high)
}

pub spec fn is_range(text: [u8], low: Int, high: Int) -> Bool {
  any start in 0..text.size {
    any end in 0..=text.size { is_range_at(text, start, end, low, high) }
  }
}

// The forms are in no order, so the proof also shows that no text has two readings.
pub spec fn term_allows(text: [u8], value: Int) -> Bool {
  (number_in(text) is some(n) and value == n)
    or (number_behind("=", text) is some(n) and value == n)
    or (number_behind("<", text) is some(n) and value < n)
    or (number_behind("<=", text) is some(n) and value <= n)
    or (number_behind(">", text) is some(n) and value > n)
    or (number_behind(">=", text) is some(n) and value >= n)
    or any low: Int {
      any high: Int { is_range(text, low, high) and low <= value <= high }
    }
}
