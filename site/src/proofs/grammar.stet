// Why a range can be read in only one way, though a minus sign looks like its mark.
part of grammar

pub proof fn range_has_one_reading(text: [u8], low: Int, high: Int) {
  require is_range(text, low, high)
  claim every a: Int {
    every b: Int {
      if is_range(text, a, b) { a == low and b == high }
    }
  } by {
    prove every start in 0..text.size {
      every end in 0..=text.size {
        if is_range_at(text, start, end, low, high) { a == low and b == high }
      }
    } by {
      prove every other in 0..text.size {
        every other_end in 0..=text.size {
          if is_range_at(text, other, other_end, a, b) { other == start and other_end == end }
        }
      } by {
        prove end - start < 4 or text[start + 1] == text[start..end][1]
        prove other_end - other < 4 or text[other + 1] == text[other..other_end][1]
        if start < other { mark_ends_number(text, start, end, low, high, other) }
        if other < start { mark_ends_number(text, other, other_end, a, b, start) }
      }
    }
  }
}

pub proof fn range_is_nothing_else(text: [u8]) {
  claim every low: Int {
    every high: Int {
      if is_range(text, low, high) {
        number_in(text) is none and text[0] != '=' and text[0] != '<' and text[0] != '>'
      }
    }
  } by {
    prove every start in 0..text.size {
      every end in 0..=text.size {
        if is_range_at(text, start, end, low, high) {
          number_in(text) is none and text[0] != '=' and text[0] != '<' and text[0] != '>'
        }
      }
    } by {
      mark_ends_number(text, start, end, low, high, text.size)
    }
  }
}

// No number runs on into a range's mark, apart from the space that begins " to ".
proof fn mark_ends_number(text: [u8], start: Int, end: Int, low: Int, high: Int, size: Int) {
  require is_range_at(text, start, end, low, high)
  require start < size <= text.size and (end - start < 4 or start + 1 < size)
  claim number_in(text[..size]) is none

  shape_of_number(text[..start])
  if number_in(text[..size]) is not none {
    shape_of_number(text[..size])
    prove text[..size][start] == text[start..end][0]
    prove end - start < 4 or text[..size][start + 1] == text[start..end][1]
    prove every at in 0..start { text[..start][at] == text[..size][at] }
  }
}

// A number has a digit, and only digits, spaces and a sign, which no digit comes before.
pub proof fn shape_of_number(text: [u8]) {
  require number_in(text) is not none
  claim any byte in text { byte.is_digit() }
  claim every byte in text { byte.is_digit() or byte <= ' ' or byte == '+' or byte == '-' }
  claim every later in 0..text.size {
    every earlier in 0..later { not (text[earlier].is_digit() and text[later] == '-') }
  }
}
