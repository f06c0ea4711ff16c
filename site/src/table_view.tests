import test_tabs { BrowserTab, css, open_blank_tab, open_tab, wait }
import ./page_helpers { open_example, open_table, setting, typed_rows }
import ./written_tables { digit }

with test_tabs

test "a table is typed with Enter and the arrows" {
  tab = open_tab("/")
  tab.click("New")
  tab.type("Level, row 1", "< 5")
  tab.press("enter")
  expect tab.is_focused("Switch, row 1")
  tab.type("Switch, row 1", "-")
  tab.type("Outcome, row 1", "fill")
  tab.press("enter")
  expect tab.is_focused("Level, row 2")
  tab.press_in("Outcome, row 2", "enter")
  expect typed_rows(tab) == ["< 5 | - | fill", " |  | "]
  tab.press("up")
  expect tab.is_focused("Outcome, row 1")
  tab.press("down")
  expect tab.is_focused("Outcome, row 2")
}

test "rows and inputs come and go, but the last input stays" {
  tab = open_tab("/")
  tab.click("Delete row 2")
  tab.click("Delete input Humidity")
  tab.click("Add input")
  expect tab.is_focused("Name of input 3")
  expect typed_rows(tab)[..2] == ["< 18 | home | - | heat", "19..25 | home | - | dry"]
  tab.click("Delete input Input 3")
  tab.click("Delete input Temperature")
  expect typed_rows(tab)[0] == "home | heat" and tab.count(css("th button")) == 0
}

test "a run of typing in one field is one step for Undo" {
  tab = open_tab("/")
  tab.type("Action, row 1", "w")
  tab.type("Action, row 1", "warm")
  tab.type("Mode, row 1", "away")
  tab.click("Undo")
  expect typed_rows(tab)[0] == "< 18 | - | home | warm"
  tab.click("Undo")
  expect typed_rows(tab)[0] == "< 18 | - | home | heat" and tab.is_disabled("Undo")
  tab.click("Redo")
  expect typed_rows(tab)[0] == "< 18 | - | home | warm"
}

test "work survives a reload, and Undo brings it back after an example" {
  tab = open_tab("/")
  tab.type("Action, row 1", "warm")
  tab.reload()
  open_example(tab, "Two-out-of-three voter")
  tab.click("Replace it")
  expect typed_rows(tab)[0] == "ok | ok | ok | run"
  tab.click("Undo")
  expect typed_rows(tab)[0] == "< 18 | - | home | warm"
}

test "two tabs share the table, and Undo in one can't erase the other's work" {
  (first, second) = (open_tab("/"), open_tab("/"))
  first.type("Action, row 1", "warm")
  second.type("Action, row 2", "rest")
  wait(1s)
  expect first.value("Action, row 2") == "rest" and second.value("Action, row 1") == "warm"
  expect first.is_disabled("Undo")
}

test "typing in the same field after an Undo is a new step" {
  tab = open_tab("/")
  tab.type("Action, row 1", "warm")
  tab.press("ctrl+z")
  tab.type("Action, row 1", "burn")
  expect tab.is_disabled("Redo")
  tab.press("ctrl+z")
  expect tab.value("Action, row 1") == "heat"
}

test "the Undo key in a “Try” field undoes the table's last change" {
  tab = open_table(digit + ["- | x"])
  tab.type("Out, row 1", "y")
  tab.type("Try A", "7")
  tab.press_in("Try A", "ctrl+z")
  expect typed_rows(tab) == ["- | x"]
}

test "Undo keeps 200 steps" {
  set_time_limit(4m)
  tab = open_table(digit + ["- | x"])
  for step in 0..201 {
    tab.click(if step % 2 == 0 { "First match wins" } else { "Rows must agree" })
  }

  for _ in 0..199 { tab.press("ctrl+z") }
  expect not tab.is_disabled("Undo")
  tab.click("Undo")
  expect tab.is_disabled("Undo") and setting(tab) == "First match wins"
}

fn three_rows() -> BrowserTab { open_table(["N | Out", "0..9", "1 | a", "2 | bcd", "3 | e"]) }

test "Alt and an arrow move the row with the cursor, and do nothing at the ends" {
  tab = three_rows()
  tab.press_in("N, row 1", "alt+up")
  expect tab.is_focused("N, row 1") and tab.is_disabled("Undo")
  tab.press_in("Out, row 3", "alt+down")
  expect tab.is_focused("Out, row 3") and tab.is_disabled("Undo")
  tab.press("alt+up")
  tab.press("alt+up")
  expect typed_rows(tab) == ["3 | e", "1 | a", "2 | bcd"] and tab.is_focused("Out, row 1")
  tab.press("alt+down")
  expect typed_rows(tab) == ["1 | a", "3 | e", "2 | bcd"] and tab.is_focused("Out, row 2")
  tab.press("ctrl+z")
  expect typed_rows(tab) == ["3 | e", "1 | a", "2 | bcd"]
}

test "the cursor keeps its place in the text of a row that moves" {
  tab = three_rows()
  tab.type("Out, row 2", "bd")
  tab.press("left")
  tab.press("alt+up")
  tab.press("c")
  expect typed_rows(tab) == ["2 | bcd", "1 | a", "3 | e"]
}

test "a row's buttons move it, and the keys work from them too" {
  tab = three_rows()
  tab.click("Move row 1 down")
  expect typed_rows(tab) == ["2 | bcd", "1 | a", "3 | e"] and tab.is_focused("Move row 2 down")
  tab.press("enter")
  tab.press("enter")
  expect typed_rows(tab) == ["2 | bcd", "3 | e", "1 | a"] and tab.is_focused("Move row 3 down")
  tab.press_in("Try row 2", "alt+up")
  expect typed_rows(tab) == ["3 | e", "2 | bcd", "1 | a"] and tab.is_focused("Try row 1")
}

test "a finger moves a row" {
  tab = open_blank_tab()
  tab.add_touch_screen()
  tab.visit("/")
  tab.tap("Move row 2 up")
  expect typed_rows(tab)[..2] == ["19..24 | <= 70 | home | idle", "< 18 | - | home | heat"]
}

test "the cursor follows its row past the rows that were in view" {
  set_time_limit(120s)
  tab = open_table(["Code | Reply", "0..150"] + List.filled_by(150, code => "{code} | ok"))
  tab.focus("Code, row 1")
  for _ in 0..45 { tab.press("alt+down") }
  expect tab.is_focused("Code, row 46") and tab.value("Code, row 46") == "0"
}
