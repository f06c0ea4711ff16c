// Puts numbers and findings into words.
import big { Integer }
import ./rules { Policy }

pub fn count_text(count: Integer) -> Text {
  digits = count.decimal()
  var text = ""
  for at, digit in digits.bytes {
    if at > 0 and (digits.size - at) % 3 == 0 { text.push(',') }
    text.push(digit)
  }

  text
}

expect [0, 999, 1000, 123_456].map(n => count_text(Integer.from_int(n)))
  == ["0", "999", "1,000", "123,456"]

test "a count is written as any other number is" (count: Size) {
  expect count_text(Integer.from_int(count)) == count.with_commas()
}

pub fn combinations_text(count: Integer) -> Text {
  if count.to_int() == 1 { "1 combination" } else { "{count_text(count)} combinations" }
}

// Takes positions, which count from 0.
pub fn rows_text(rows: [Size]) -> Text {
  last = rows.last() else return "no row"
  if rows.size == 1 { return "row {last + 1}" }
  "rows {rows[..rows.size - 1].map(row => "{row + 1}").join(", ")} and {last + 1}"
}

expect rows_text([]) == "no row" and rows_text([2]) == "row 3"
expect rows_text([0, 1, 4]) == "rows 1, 2 and 5"

// `gaps` or `unused` is none if the table was too intricate to look for them.
pub data Standing {
  policy: Policy,
  gaps: Size?,
  conflicts: Size,
  has_more_conflicts: Bool,
  unused: Size?,
  slips: Size,
}

pub fn Standing.is_sound(self) -> Bool {
  @gaps == 0 and @conflicts == 0 and @unused == 0 and @slips == 0
}

pub fn Standing.headline(self) -> Text {
  claim (result == "Complete and consistent") == (@is_sound() and @policy == :must_agree)
  claim (result == "Complete, and every row is used") == (@is_sound() and @policy == :first_wins)

  if @is_sound() {
    return match @policy {
      :must_agree => "Complete and consistent"
      :first_wins => "Complete, and every row is used"
    }
  }

  too_many = "than {@conflicts.with_commas()} conflicts"
  gap_count = @gaps else {
    return "Too intricate to check for gaps"
      + if @has_more_conflicts { ", and more {too_many}" } else { "" }
  }

  unused_count = @unused else return "Too intricate to check for unused rows"
  var parts = List<Text>()
  if gap_count > 0 { parts.push(gap_count.with_noun("gap", "gaps")) }
  if @has_more_conflicts {
    parts.push(if parts.is_empty() { "More {too_many}" } else { "more {too_many}" })
  } else if @conflicts > 0 {
    parts.push(@conflicts.with_noun("conflict", "conflicts"))
  }

  if unused_count > 0 {
    parts.push(unused_count.with_noun("unused row", "unused rows"))
  }

  if parts.is_empty() {
    "{@slips.with_noun("cell", "cells")} to finish"
  } else {
    parts.join(" and ")
  }
}
