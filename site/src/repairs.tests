import test_tabs { BrowserTab, css, open_tab }
import ./page_helpers {
  decided_counts, open_alarms, open_example, open_hidden_rows, open_table, open_twelve_alarms,
  setting, summary, typed_rows,
}
import ./written_tables { digit, digit_and_switch }

with test_tabs

test "the thermostat is mended from the keyboard" {
  tab = open_tab("/")
  tab.type("Temperature, row 3", "19..24")
  tab.press("alt+g")
  expect tab.is_focused("Action, row 9")
  tab.press("alt+g")
  tab.press("alt+g")
  expect tab.is_visible("No gap has been found.")
  expect typed_rows(tab)[8..] == ["18 | - | home | ", "31..40 | - | away | "]
  expect summary(tab) == "2 cells to finish 15,453 + 0 = 15,453"

  tab.type("Action, row 9", "heat")
  tab.type("Action, row 10", "cool")
  tab.press("alt+m")
  expect not tab.is_focused("Action, row 9")
  tab.press("alt+m")
  tab.press("alt+m")
  expect tab.is_visible("No two rows can be merged.")
  expect typed_rows(tab)[0] == "-10..18 | - | home | heat"
  expect typed_rows(tab)[5..]
    == ["8..30 | - | away | idle", "- | - | off | idle", "31..40 | - | away | cool"]
  expect summary(tab) == "Complete and consistent 15,453 + 0 = 15,453"
}

test "a gap's button fills that gap, and the Undo key works from the cell" {
  tab = open_tab("/")
  tab.click("Make a row for Temperature 31..40, Mode away")
  expect typed_rows(tab)[8..] == ["31..40 | - | away | "]
  tab.press("ctrl+z")
  expect typed_rows(tab).size == 8
  tab.press("ctrl+shift+z")
  expect typed_rows(tab).size == 9
}

test "merging keeps a gap open, and merging all is one step for Undo" {
  tab = open_tab("/")
  open_example(tab, "Two-out-of-three voter")
  tab.click("Merge rows 1 and 3")
  expect typed_rows(tab)[0] == "ok | - | ok | run"
  tab.press("alt+shift+m")
  expect typed_rows(tab)[3] == "- | trip | trip | stop" and outcomes(tab) == "run run run stop stop"
  expect summary(tab) == "1 gap 7 + 1 = 8"
  tab.click("Undo")
  expect typed_rows(tab).size == 6
}

test "the cursor reaches a new row at the end of a long table" {
  tab = open_table(["Code | Reply", "0..150"] + List.filled_by(150, code => "{code} | ok"))
  tab.press("alt+g")
  expect tab.is_focused("Reply, row 151")
  tab.type("Reply, row 151", "stop")
  tab.click("Merge all")
  expect typed_rows(tab) == ["0..149 | ok", "150 | stop"]
}

test "the keys do nothing behind the help" {
  tab = open_tab("/")
  tab.click("Help")
  expect tab.has_text(css("dialog"), "Turn a gap into a row")
  expect tab.has_text(css("dialog"), "gathers each outcome's rows")
  tab.press("alt+g")
  tab.click("Close")
  expect typed_rows(tab).size == 8
}

test "the key fills the gap that was picked on the map" {
  tab = open_tab("/")
  tab.click("Map Mode away")
  tab.click("gap: Temperature 31..40; Humidity 0..100")
  expect tab.texts(css(".is-gap:has(kbd) small")) == ["1,010 combinations"]
  tab.press("alt+g")
  expect typed_rows(tab)[8..] == ["31..40 | - | away | "]
}

test "if the first match wins, a merge is offered only where it changes no outcome" {
  tab = open_table(digit + ["0..2 | x", "2..6 | y", "5..9 | x"], policy: :first_wins)
  expect tab.count(css(".is-merge")) == 0
  tab.type("A, row 2", "2..4")
  tab.press("alt+m")
  expect typed_rows(tab) == ["0..2, 5..9 | x", "2..4 | y"]
  tab.click("Undo")
  tab.type("A, row 2", "3..6")
  expect tab.count(css(".is-merge")) == 1
  tab.press("alt+m")
  expect typed_rows(tab) == ["3..6 | y", "0..2, 5..9 | x"]
  expect tab.is_visible("Merged row 1 into row 3. No outcome has changed.")
}

test "if the first match wins, no merge passes a row whose condition is still to be mended" {
  middle = each("5..8. | stop", " | stop", "5..8. | run", "5..8. | ")
  rows: List<Text> = ["0..2 | run", middle, "3..6 | run", "- | idle"]
  tab = open_table(digit + rows, policy: :first_wins)
  expect tab.count(css(".is-merge")) == 0
  tab.press("alt+m")
  tab.press("alt+shift+m")
  expect typed_rows(tab) == rows

  tab.type("A, row 2", "5..8")
  tab.type("Out, row 2", "stop")
  tab.press("alt+shift+m")
  expect typed_rows(tab) == ["5..8 | stop", "0..6 | run", "- | idle"]
}

const scattered: List<Text> = [
  "< 3 | off | heat",
  "< 3 | on | idle",
  "3..6 | off | idle",
  "3..6 | on | heat",
  "7..9 | off | cool",
  "7..9 | on | cool",
]

const together: List<Text> = [
  "< 3 | off | heat",
  "3..6 | on | heat",
  "< 3 | on | idle",
  "3..6 | off | idle",
  "7..9 | - | cool",
]

fn outcomes(tab: BrowserTab) -> Text {
  typed_rows(tab).map(row => "{row.cut_last(' ').1 else ""}").join(" ")
}

test "Merge all gathers each outcome's rows, in one step for Undo" {
  tab = open_table(digit_and_switch + scattered)
  tab.press("alt+shift+m")
  expect typed_rows(tab) == together and summary(tab) == "Complete and consistent 20 + 0 = 20"
  expect tab.is_visible(
    "Merged 6 rows into 5, and moved rows to gather them by outcome. No outcome has changed."
  )
  tab.click("Undo")
  expect typed_rows(tab) == scattered
}

test "one merge gathers nothing, and Merge all gathers even if nothing merges" {
  tab = open_table(digit_and_switch + scattered)
  merged = scattered[..4].list() + ["7..9 | - | cool"]
  tab.press("alt+m")
  expect typed_rows(tab) == merged and not tab.is_visible("Merge all")
  tab.press("alt+shift+m")
  expect typed_rows(tab) == together
  expect tab.is_visible("Moved rows to gather them by outcome. No outcome has changed.")
  tab.press("alt+shift+m")
  expect typed_rows(tab) == together and tab.is_visible("There's nothing to merge or move.")
  tab.click("Undo")
  expect typed_rows(tab) == merged
}

test "Merge all doesn't say that rows were moved if none was" {
  tab = open_table(digit_and_switch + together[..4].list() + scattered[4..])
  tab.press("alt+shift+m")
  expect tab.is_visible("Merged 6 rows into 5. No outcome has changed.")
}

test "Merge all puts a blank row last" {
  tab = open_table(digit_and_switch + scattered[..2].list() + ["||"] + scattered[2..])
  tab.press("alt+shift+m")
  expect typed_rows(tab) == together + [" |  | "]
}

test "a table with a mistake is merged, but not gathered" {
  tab = open_table(digit_and_switch + scattered)
  tab.type("A, row 1", "zz")
  merged = typed_rows(tab)[..4].list() + ["7..9 | - | cool"]
  tab.press("alt+shift+m")
  expect typed_rows(tab) == merged
  expect tab.is_visible("Merged 6 rows into 5. No outcome has changed.")
}

test "a mistake in a heading keeps every row where it is" {
  tab = open_table(digit_and_switch + scattered)
  tab.type("Values of A", "0..")
  tab.press("alt+shift+m")
  expect typed_rows(tab) == scattered
  expect tab.is_visible("No two rows can be merged, and a table with a mistake isn't gathered.")
}

test "outcomes that differ in case are gathered apart" {
  tab = open_table(digit_and_switch + scattered)
  tab.type("Out, row 4", "Heat")
  tab.press("alt+shift+m")
  expect outcomes(tab) == "heat idle idle Heat cool"
}

test "a conflict is gathered too, and is reported by its rows' new numbers" {
  tab = open_table(digit_and_switch + scattered)
  tab.type("A, row 3", "2..6")
  tab.press("alt+shift+m")
  expect outcomes(tab) == "heat heat idle idle cool"
  expect tab.texts(css(".is-conflict p")) == ["Row 1 says heat, but row 4 says idle."]
  expect tab.texts(css(".is-conflict .witness")) == ["A = 2, B = off"]
}

test "if the first match wins, gathered rows take their counts with them" {
  tab = open_table(digit_and_switch + scattered)
  tab.click("First match wins")
  tab.press("alt+shift+m")
  expect typed_rows(tab) == together and decided_counts(tab) == ["3", "4", "3", "4", "6"]
}

test "rows that can only merge once they're gathered are merged, in the same step for Undo" {
  rows: List<Text> = [
    "9 | on | y", "0..2 | - | x", "2..3 | on | z", "4..5 | off | y", "5..7 | - | x",
  ]
  tab = open_table(digit_and_switch + rows)
  tab.click("First match wins")
  expect tab.count(css(".is-merge")) == 0
  tab.press("alt+shift+m")
  expect typed_rows(tab) == ["9 | on | y", "4..5 | off | y", "0..2, 5..7 | - | x", "2..3 | on | z"]
  tab.click("Undo")
  expect typed_rows(tab) == rows
}

test "the button and the key both gather a three-out-of-five voter" {
  set_time_limit(120s)
  var lines: List<Text> = ["A|B|C|D|E|Plant", List.filled(5, "ok, trip").join("|")]
  for code in 0..32 {
    votes = [16, 8, 4, 2, 1].map(bit => if code / bit % 2 == 1 { "trip" } else { "ok" })
    plant = if votes.count(vote => vote == "trip") >= 3 { "stop" } else { "run" }
    lines.push("{votes.join("|")}|{plant}")
  }

  tab = open_table(lines)
  if each(true, false) { tab.click("Merge all") } else { tab.press("alt+shift+m") }
  expect outcomes(tab) == ("run ".repeat(10) + "stop ".repeat(11)).trim()
}

test "spelling out makes the rows agree, in one step for Undo" {
  tab = open_alarms()
  rows = typed_rows(tab)
  tab.click("Spell out")
  expect typed_rows(tab) == ["> 90 | trip", "71..90 | warn", "0..70 | run"]
  expect setting(tab) == "Rows must agree" and not tab.is_visible("Spell out")
  expect summary(tab) == "Complete and consistent 101 + 0 = 101"
  tab.click("Undo")
  expect typed_rows(tab) == rows and setting(tab) == "First match wins"
}

test "spelling out drops the unused rows, and keeps the gap" {
  tab = open_hidden_rows()
  tab.click("Spell out")
  expect typed_rows(tab) == ["< 5 | - | x", ">= 5 | on | y"] and summary(tab) == "1 gap 15 + 5 = 20"
  expect tab.is_visible("No row covers A 5..9, B off.")
}

test "twelve alarms and an “otherwise” are spelled out as 13 rows" {
  tab = open_twelve_alarms()
  tab.click("Spell out")
  expect tab.count(css(".row-number")) == 13 and summary(tab).starts_with("Complete and consistent")
}

test "a table with a mistake isn't spelled out" {
  tab = open_alarms()
  tab.type("Action, row 2", "")
  tab.click("Spell out")
  expect tab.is_visible("This table can't be spelled out. It has a mistake to mend first.")
  expect typed_rows(tab) == ["> 90 | trip", "> 70 | ", "- | run"]
  expect setting(tab) == "First match wins"
}

test "a merged row keeps the spelling of the row whose place it takes" {
  tab = open_table(
    digit_and_switch + ["<= 2 | ON | run", "3..6 | - | stop", ">= 5 | not off | run"]
  )
  tab.click("First match wins")
  expect decided_counts(tab) == ["3", "8", "3"] and summary(tab).ends_with(" 14 + 6 = 20")
  tab.press("alt+m")
  expect typed_rows(tab) == ["3..6 | - | stop", "0..2, 5..9 | not off | run"]
  expect decided_counts(tab) == ["8", "6"] and summary(tab).ends_with(" 14 + 6 = 20")

  tab.click("Undo")
  tab.click("Rows must agree")
  expect summary(tab).ends_with(" 14 + 6 = 20")
  tab.press("alt+m")
  expect typed_rows(tab) == ["0..2, 5..9 | ON | run", "3..6 | - | stop"]
  expect summary(tab).ends_with(" 14 + 6 = 20")
}

test "a merge that writes a dash covers a choice that's added later" {
  tab = open_table(["Mode | Out", "home, away", "home | heat", "away | heat"])
  tab.press("alt+m")
  expect typed_rows(tab) == ["- | heat"]
  tab.type("Values of Mode", "home, away, off")
  expect summary(tab) == "Complete and consistent 3 + 0 = 3"
}

test "a merge that writes a range doesn't cover numbers that are added later" {
  tab = open_table(["A | Out", "0..100", "< 50 | off", "50..70 | on", "> 70 | on"])
  tab.press("alt+m")
  expect typed_rows(tab) == ["< 50 | off", "50..100 | on"]
  tab.type("Values of A", "0..120")
  expect summary(tab) == "1 gap 101 + 20 = 121"
}

test "spelling out rewrites only the cell that it trims" {
  tab = open_table(
    digit_and_switch + ["≥ 7 | ON | trip", "3 to 8 | On | warn", "* | not on | idle"]
  )
  tab.click("First match wins")
  expect summary(tab) == "1 gap 17 + 3 = 20"
  tab.click("Spell out")
  expect typed_rows(tab) == ["≥ 7 | ON | trip", "3..6 | On | warn", "* | not on | idle"]
  expect summary(tab) == "1 gap 17 + 3 = 20"
}
