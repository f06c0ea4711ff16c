import test_tabs { BrowserTab, css, open_tab }
import ./page_helpers { answer, open_alarms, open_example }

with test_tabs

test "a conflict's example lights up both rows, and a gap's lights up none" {
  tab = open_tab("/")
  expect answer(tab) == "dry or cool, by rows 3 and 4"
  expect tab.texts(css(".matched")) == ["3", "4"]
  tab.click("e.g. Temperature = 31, Humidity = 0, Mode = away")
  expect answer(tab) == "No row matches" and tab.value("Try Temperature") == "31"
  expect tab.count(css(".matched")) == 0 and tab.texts(css(".in-conflict")) == ["3", "4"]
}

test "inputs can be tried by hand, but only possible ones" {
  tab = open_tab("/")
  tab.type("Try Mode", "away")
  expect answer(tab) == "idle, by row 7"
  tab.type("Try Temperature", "-99")
  tab.press("enter")
  expect answer(tab) == "heat, by row 5" and tab.value("Try Temperature") == "-10"
}

test "the inputs that are being tried give way if an edit rules them out" {
  tab = open_tab("/")
  tab.click("Try row 8")
  expect answer(tab) == "idle, by row 8"
  tab.type("Action, row 8", "")
  expect answer(tab) == "No outcome yet, by row 8"
  tab.type("Values of Mode", "home, away")
  expect answer(tab) == "dry or cool, by rows 3 and 4"
  tab.click("Try row 1")
  tab.click("Delete input Humidity")
  expect answer(tab) == "idle or dry, by rows 2 and 3"
}

test "a filled gap is looked at, until another table is opened at its own first fault" {
  tab = open_tab("/")
  tab.press("alt+g")
  expect answer(tab) == "No outcome yet, by row 9"
  open_example(tab, "Reactor safety injection")
  tab.click("Replace it")
  expect answer(tab) == "inject or blocked, by rows 2 and 3"
}

fn try_level(tab: BrowserTab, level: Int) -> Text {
  tab.type("Try Level", "{level}")
  tab.press("enter")
  answer(tab)
}

test "if the first match wins, it's named with the rows that it overrides" {
  tab = open_alarms()
  expect try_level(tab, 95) == "trip, by row 1, overriding rows 2 and 3"
  expect tab.texts(css(".matched")) == ["1"]
  expect try_level(tab, 70) == "run, by row 3"
}

test "a row with no outcome still decides, and one that can't be read doesn't" {
  tab = open_alarms()
  tab.type("Action, row 2", "")
  expect try_level(tab, 80) == "No outcome yet, by row 2, overriding row 3"
  tab.type("Action, row 2", "warn")
  tab.type("Level, row 1", "zz")
  expect try_level(tab, 95) == "warn, by row 2, overriding row 3"
}

test "a row's number tries inputs that it decides, or else some that it matches" {
  tab = open_alarms()
  tab.press_in("Level, row 1", "alt+down")
  tab.type("Level, row 1", "< 50")
  tab.click("Try row 3")
  expect answer(tab) == "run, by row 3" and tab.value("Try Level") == "50"
  tab.type("Level, row 2", "7")
  tab.click("Try row 2")
  expect answer(tab) == "warn, by row 1, overriding rows 2 and 3"
}
