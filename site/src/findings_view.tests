import test_tabs { css, open_tab }
import ./page_helpers {
  answer, decided_counts, open_alarms, open_example, open_hidden_rows, open_table,
  open_twelve_alarms, setting, summary, typed_rows,
}
import ./written_tables { digit }

with test_tabs

// There are 51 × 101 × 3 combinations. The gaps have 1 × 101 and 10 × 101 of them.
test "the thermostat's counts, conflict and gaps are as worked out by hand" {
  tab = open_tab("/")
  expect summary(tab) == "2 gaps and 1 conflict 14,342 + 1,111 = 15,453"
  expect tab.is_visible("Rows disagree on 30 of those covered.")
  expect tab.texts(css(".is-conflict :is(small, p, .witness)")) == [
    "30 combinations",
    "Row 3 says dry, but row 4 says cool.",
    "Temperature = 25, Humidity = 71, Mode = home",
  ]
  expect tab.texts(css(".is-gap :is(small, p, .witness)")) == [
    "101 combinations",
    "No row covers Temperature 18, Mode home.",
    "Temperature = 18, Humidity = 0, Mode = home",
    "1,010 combinations",
    "No row covers Temperature 31..40, Mode away.",
    "Temperature = 31, Humidity = 0, Mode = away",
  ]
  for (kind, percent) in [("covered", "92.61"), ("conflict", "0.19"), ("gap", "7.18")] {
    expect (tab.attribute(css(".shares .{kind}"), "style") else "").contains("width: {percent}")
  }
}

// There are 2^72 combinations, and the gap has (2^32 - 2001) × 256.
test "the counts are exact beyond 64 bits" {
  tab = open_tab("/")
  open_example(tab, "Watchdog with 32-bit timers")
  expect tab.texts(css(".sum dd"))
    == ["4,722,366,481,770,134,098,176", "+ 1,099,511,115,520", "= 4,722,366,482,869,645,213,696"]
}

test "findings follow each key, and a half-typed row is left out" {
  tab = open_tab("/")
  tab.type("Temperature, row 1", "<=")
  expect tab.attribute("Temperature, row 1", "aria-invalid") == "true"
  expect summary(tab) == "2 gaps and 1 conflict 11,514 + 3,939 = 15,453"
  tab.click("Row 1, Temperature")
  expect tab.is_focused("Temperature, row 1")
  tab.type("Temperature, row 1", "<= 18")
  tab.type("Temperature, row 3", "19..24")
  expect summary(tab) == "1 gap 14,443 + 1,010 = 15,453"
}

test "a half-typed heading stops the check, and a new choice opens a gap" {
  tab = open_tab("/")
  tab.type("Values of Mode", "home")
  expect summary(tab) == "An input needs its values"
  expect tab.texts(css(".finding h3")) == ["Heading of Mode"]
  tab.type("Values of Mode", "home, away, off, night")
  expect tab.texts(css(".sum dd")) == ["14,342", "+ 6,262", "= 20,604"]
}

test "a long list of conflicts is counted in full, and shown when asked for" {
  tab = open_tab("/")
  tab.type("Mode, row 8", "-")
  tab.type("Action, row 8", "stop")
  expect summary(tab) == "8 conflicts 15,453 + 0 = 15,453"
  tab.click("Show more conflicts (3 left)")
  expect tab.count(css(".is-conflict")) == 8
}

test "up to 10,000 conflicts are counted, and past that every row is still marked" {
  set_time_limit(120s)
  tab = open_table(digit + List.filled(100, "- | a") + List.filled(100, "- | b"))
  expect summary(tab) == "10,000 conflicts 10 + 0 = 10"
  tab.press("alt+r")
  tab.type("A, row 201", "-")
  tab.type("Out, row 201", "b")
  expect summary(tab) == "More than 10,000 conflicts 10 + 0 = 10"
  expect tab.is_visible("Show more conflicts (9,995 left)")
  expect tab.texts(css(".in-conflict")).last() == "201"
  expect tab.count(css(".row-number:not(.in-conflict)")) == 0
}

// Rows 1 and 2 share 2 levels in 2 modes, and rows 2 and 3 share 3 levels in 1.
test "each card has its own count, where cells have holes in them" {
  tab = open_table([
    "Level    | Mode    | Out",
    "0..9     | a, b, c",
    "not 2..8 | not b   | on",
    ">= 1     | -       | off",
    "2, 4, 6  | b       | on",
  ])
  expect summary(tab) == "1 gap and 2 conflicts 29 + 1 = 30"
  expect tab.texts(css(".is-conflict :is(small, .witness)"))
    == ["4 combinations", "Level = 1, Mode = a", "3 combinations", "Level = 2, Mode = b"]
  expect tab.texts(css(".is-gap :is(small, .witness)")) == ["1 combination", "Level = 0, Mode = b"]
}

test "a table with no rows is one gap" {
  tab = open_tab("/")
  tab.click("New")
  tab.click("Delete row 1")
  expect summary(tab) == "1 gap 0 + 202 = 202" and tab.is_visible("No row covers any input.")
}

test "rows in order of priority conflict until the first match wins, which Undo takes back" {
  tab = open_alarms(policy: :must_agree)
  rows = typed_rows(tab)
  expect summary(tab) == "3 conflicts 101 + 0 = 101" and decided_counts(tab).is_empty()
  tab.click("First match wins")
  expect summary(tab) == "Complete, and every row is used 101 + 0 = 101"
  expect decided_counts(tab) == ["10", "20", "71"] and typed_rows(tab) == rows
  expect tab.count(css(".finding, .in-conflict, .is-unused")) == 0
  tab.click("Undo")
  expect setting(tab) == "Rows must agree" and summary(tab) == "3 conflicts 101 + 0 = 101"
  tab.click("Redo")
  tab.reload()
  expect setting(tab) == "First match wins" and typed_rows(tab) == rows
}

test "a row that's moved under a wider one is unused" {
  tab = open_alarms()
  tab.press_in("Level, row 2", "alt+up")
  expect summary(tab) == "1 unused row 101 + 0 = 101" and typed_rows(tab)[1] == "> 90 | trip"
  expect tab.texts(css(".finding :is(h3, p, .witness)"))
    == ["Unused row", "Row 2 is hidden by row 1.", "Level = 91"]
  expect decided_counts(tab) == ["30", "unused 0", "71"]
  expect tab.texts(css(".row-number.is-unused")) == ["2"]
  expect answer(tab) == "warn, by row 1, overriding rows 2 and 3"
  tab.press("ctrl+z")
  expect decided_counts(tab) == ["10", "20", "71"]
}

test "an unused row's card names just the rows that decide its combinations" {
  tab = open_hidden_rows()
  expect summary(tab) == "1 gap and 2 unused rows 15 + 5 = 20"
  expect tab.texts(css(".finding.is-unused p"))
    == ["Row 3 is hidden by rows 1 and 2.", "Row 4 is hidden by rows 1 and 2."]
  tab.press("alt+g")
  expect typed_rows(tab)[4] == "5..9 | off | " and setting(tab) == "First match wins"
  expect decided_counts(tab) == ["10", "5", "unused 0", "unused 0", "5"]
}

test "a row that can't be read is a mistake, and not an unused row" {
  tab = open_alarms()
  tab.type("Level, row 1", "zz")
  expect summary(tab) == "1 cell to finish 101 + 0 = 101"
    and decided_counts(tab) == ["0", "30", "71"]
}

// The last row decides 81^12 combinations.
test "twelve alarms and an “otherwise” are counted exactly" {
  tab = open_twelve_alarms()
  expect summary(tab).starts_with("Complete, and every row is used")
  expect decided_counts(tab)[12] == "79,766,443,076,872,509,863,361"
}

// The last two rows share 151 pressures and 76 water levels.
test "the boiler has a row that can never fire, until it's moved up" {
  tab = open_tab("/")
  open_example(tab, "Boiler alarms, by priority")
  expect setting(tab) == "First match wins" and summary(tab) == "1 unused row 40,602 + 0 = 40,602"
  expect decided_counts(tab) == ["4,040", "3,620", "5,460", "4,530", "unused 0", "11,476", "11,476"]
  expect tab.is_visible("Row 5 is hidden by rows 1, 2 and 3.")
  tab.click("Move row 5 up")
  tab.click("Move row 4 up")
  expect summary(tab) == "Complete, and every row is used 40,602 + 0 = 40,602"
}

test "a mistyped row, a blank one and one with no outcome are in no conflict, and aren't unused" {
  tab = open_table(digit + ["0..4 | x", "5.. | y", "|", "3..9 |", "4 | z"])
  expect summary(tab) == "1 conflict 10 + 0 = 10" and tab.texts(css(".in-conflict")) == ["1", "5"]
  tab.click("First match wins")
  expect summary(tab) == "1 unused row 10 + 0 = 10" and tab.is_visible("Row 5 is hidden by row 1.")
  expect decided_counts(tab) == ["5", "0", "5", "unused 0"]
  expect tab.texts(css("tr:has(.decided-count) .row-number")) == ["1", "2", "4", "5"]
}

test "an outcome of “?” or “-” is finished, and the heading [0, 100] is two choices" {
  tab = open_table(["A | B | Out", "0..9 | [0, 100]", "< 5 | - | run", ">= 5 | - | ?"])
  expect summary(tab) == "Complete and consistent 20 + 0 = 20"
  tab.type("Out, row 2", "-")
  expect summary(tab) == "Complete and consistent 20 + 0 = 20"
  tab.type("Out, row 2", "")
  expect summary(tab) == "1 cell to finish 20 + 0 = 20"
}
