// Puts numbers and findings into words.
import big { Integer }
import ./standing { Standing }

pub fn count_text(count: Integer) -> Text {
  digits = count.decimal()
  var text = ""
  for at, digit in digits.bytes {
    if at > 0 and (digits.size - at) % 3 == 0 { text.push(',') }
    text.push(digit)
  }

  text
}

expect [0, 999, 1000, 123_456].map(n => count_text(Integer.from_int(n)))
  == ["0", "999", "1,000", "123,456"]

test "a count is written as any other number is" (count: Size) {
  expect count_text(Integer.from_int(count)) == count.with_commas()
}

pub fn combinations_text(count: Integer) -> Text {
  if count.to_int() == 1 { "1 combination" } else { "{count_text(count)} combinations" }
}

// Takes positions, which count from 0.
pub fn rows_text(rows: [Size]) -> Text {
  last = rows.last() else return "no row"
  if rows.size == 1 { return "row {last + 1}" }
  "rows {rows[..rows.size - 1].map(row => "{row + 1}").join(", ")} and {last + 1}"
}

expect rows_text([]) == "no row" and rows_text([2]) == "row 3"
expect rows_text([0, 1, 4]) == "rows 1, 2 and 5"

pub fn headline(standing: Standing) -> Text {
  claim (result == "Complete and consistent")
    == (standing.is_sound() and standing.policy == :must_agree)
  claim (result == "Complete, and every row is used")
    == (standing.is_sound() and standing.policy == :first_wins)

  if standing.is_sound() {
    return match standing.policy {
      :must_agree => "Complete and consistent"
      :first_wins => "Complete, and every row is used"
    }
  }

  gaps = standing.gaps else {
    return "Too intricate to check for gaps"
      + if standing.has_more_conflicts { ", and {conflicts_text(standing)}" } else { "" }
  }

  unused = standing.unused else return "Too intricate to check for unused rows"
  var faults = List<Text>()
  if gaps > 0 { faults.push(gaps.with_noun("gap", "gaps")) }
  if standing.conflicts > 0 { faults.push(conflicts_text(standing)) }
  if unused > 0 { faults.push(unused.with_noun("unused row", "unused rows")) }
  if faults.is_empty() {
    return "{standing.slips.with_noun("cell", "cells")} to finish"
  }

  capitalized(faults.join(" and "))
}

fn conflicts_text(standing: Standing) -> Text {
  listed = standing.conflicts.with_noun("conflict", "conflicts")
  if standing.has_more_conflicts { "more than {listed}" } else { listed }
}

fn capitalized(phrase: Str) -> Text { phrase[..1].upper_ascii() + phrase[1..] }
