import test_tabs { css, open_tab }
import ./page_helpers {
  open_alarms, open_example, open_hidden_rows, open_table, open_twelve_alarms, setting, summary,
  typed_rows,
}

with test_tabs

test "the thermostat is mended from the keyboard" {
  tab = open_tab("/")
  tab.type("Temperature, row 3", "19..24")
  tab.press("alt+g")
  expect tab.is_focused("Action, row 9")
  tab.press("alt+g")
  tab.press("alt+g")
  expect tab.is_visible("No gap has been found.")
  expect typed_rows(tab)[8..] == ["18 | - | home | ", "31..40 | - | away | "]
  expect summary(tab) == "2 cells to finish 15,453 + 0 = 15,453"

  tab.type("Action, row 9", "heat")
  tab.type("Action, row 10", "cool")
  tab.press("alt+m")
  expect not tab.is_focused("Action, row 9")
  tab.press("alt+m")
  tab.press("alt+m")
  expect tab.is_visible("No two rows can be merged.")
  expect typed_rows(tab)[0] == "-10..18 | - | home | heat"
  expect typed_rows(tab)[5..]
    == ["8..30 | - | away | idle", "- | - | off | idle", "31..40 | - | away | cool"]
  expect summary(tab) == "Complete and consistent 15,453 + 0 = 15,453"
}

test "a gap's button fills that gap, and the Undo key works from the cell" {
  tab = open_tab("/")
  tab.click("Make a row for Temperature 31..40, Mode away")
  expect typed_rows(tab)[8..] == ["31..40 | - | away | "]
  tab.press("ctrl+z")
  expect typed_rows(tab).size == 8
  tab.press("ctrl+shift+z")
  expect typed_rows(tab).size == 9
}

test "merging keeps a gap open, and merging all is one step for Undo" {
  tab = open_tab("/")
  open_example(tab, "Two-out-of-three voter")
  tab.click("Merge rows 1 and 3")
  expect typed_rows(tab)[0] == "ok | - | ok | run"
  tab.press("alt+shift+m")
  expect typed_rows(tab)[2] == "- | trip | trip | stop" and summary(tab) == "1 gap 7 + 1 = 8"
  tab.click("Undo")
  expect typed_rows(tab).size == 6
}

test "the cursor reaches a new row at the end of a long table" {
  tab = open_table(["Code | Reply", "0..150"] + List.filled_by(150, code => "{code} | ok"))
  tab.press("alt+g")
  expect tab.is_focused("Reply, row 151")
  tab.type("Reply, row 151", "stop")
  tab.click("Merge all")
  expect typed_rows(tab) == ["0..149 | ok", "150 | stop"]
}

test "the keys do nothing behind the help" {
  tab = open_tab("/")
  tab.click("Help")
  expect tab.has_text(css("dialog"), "Turn a gap into a row")
  tab.press("alt+g")
  tab.click("Close")
  expect typed_rows(tab).size == 8
}

test "the key fills the gap that was picked on the map" {
  tab = open_tab("/")
  tab.click("Map Mode away")
  tab.click("gap: Temperature 31..40; Humidity 0..100")
  expect tab.texts(css(".is-gap:has(kbd) small")) == ["1,010 combinations"]
  tab.press("alt+g")
  expect typed_rows(tab)[8..] == ["31..40 | - | away | "]
}

test "if the first match wins, a merge is offered only where it changes no outcome" {
  tab = open_table(["A | Out", "0..9", "0..2 | x", "2..6 | y", "5..9 | x"], policy: :first_wins)
  expect tab.count(css(".is-merge")) == 0
  tab.type("A, row 2", "2..4")
  tab.press("alt+m")
  expect typed_rows(tab) == ["0..2, 5..9 | x", "2..4 | y"]
  tab.click("Undo")
  tab.type("A, row 2", "3..6")
  expect tab.count(css(".is-merge")) == 1
  tab.press("alt+m")
  expect typed_rows(tab) == ["3..6 | y", "0..2, 5..9 | x"]
  expect tab.is_visible("Merged row 1 into row 3. No outcome has changed.")
}

test "spelling out makes the rows agree, in one step for Undo" {
  tab = open_alarms()
  rows = typed_rows(tab)
  tab.click("Spell out")
  expect typed_rows(tab) == ["> 90 | trip", "71..90 | warn", "0..70 | run"]
  expect setting(tab) == "Rows must agree" and not tab.is_visible("Spell out")
  expect summary(tab) == "Complete and consistent 101 + 0 = 101"
  tab.click("Undo")
  expect typed_rows(tab) == rows and setting(tab) == "First match wins"
}

test "spelling out drops the unused rows, and keeps the gap" {
  tab = open_hidden_rows()
  tab.click("Spell out")
  expect typed_rows(tab) == ["< 5 | - | x", ">= 5 | on | y"] and summary(tab) == "1 gap 15 + 5 = 20"
  expect tab.is_visible("No row covers A 5..9, B off.")
}

test "twelve alarms and an “otherwise” are spelled out as 13 rows" {
  tab = open_twelve_alarms()
  tab.click("Spell out")
  expect tab.count(css(".row-number")) == 13 and summary(tab).starts_with("Complete and consistent")
}

test "a table with a mistake isn't spelled out" {
  tab = open_alarms()
  tab.type("Action, row 2", "")
  tab.click("Spell out")
  expect tab.is_visible("This table can't be spelled out. It has a mistake to mend first.")
  expect typed_rows(tab) == ["> 90 | trip", "> 70 | ", "- | run"]
  expect setting(tab) == "First match wins"
}
