import random
import test_tabs { css, open_tab }
import ./page_helpers {
  answer, decided_counts, open_example, open_table, setting, summary, typed_rows,
}

with test_tabs

test "the example in README.md runs as shown" {
  tab = open_tab("/")
  tab.click("New")
  expect tab.value("Values of Level") == "0..100" and tab.value("Values of Switch") == "off, on"
  tab.click("Level, row 1")
  for at, cell in ["< 20", "on", "fill", "20..80", "-", "hold", ">= 80", "-", "drain"] {
    if at > 0 { tab.press("enter") }
    tab.type(css("input:focus"), cell)
  }

  expect summary(tab) == "1 gap and 1 conflict 182 + 20 = 202"
  expect tab.is_visible("No row covers Level 0..19, Switch off.")
  tab.press("alt+g")
  tab.type(css("input:focus"), "hold")
  expect typed_rows(tab)[3] == "0..19 | off | hold"

  expect tab.texts(css(".is-conflict :is(p, .witness)"))
    == ["Row 2 says hold, but row 3 says drain.", "Level = 80, Switch = off"]
  tab.type("Level, row 3", "> 80")
  expect summary(tab) == "Complete and consistent 202 + 0 = 202"
}

// Ten inputs, and rows whose ranges have nothing to do with each other.
fn tangle(rows: Size = 150) -> List<Text> {
  var rng = random.new(1)
  var lines: List<Text> = ["|".repeat(10), List.filled(10, "0..999").join("|")]
  for row in 0..rows {
    var line = ""
    for _ in 0..10 { line.add("{rng.below(400)}..{600 + rng.below(400)}|") }
    lines.push("{line}{row % 2}")
  }

  lines
}

test "a table that's too intricate is never called complete, and still shows its conflicts" {
  set_time_limit(120s)
  tab = open_table(tangle())
  expect summary(tab) == "Too intricate to check for gaps"

  // Each of the 75 odd rows overlaps each of the 75 even ones.
  expect tab.count(css(".is-conflict")) == 5 and tab.is_visible("Show more conflicts (5,620 left)")
}

test "a table that's too intricate still says that it has more than 10,000 conflicts" {
  set_time_limit(120s)
  tab = open_table(tangle(rows: 201))
  expect summary(tab) == "Too intricate to check for gaps, and more than 10,000 conflicts"
  expect tab.has_text(css(".summary .hint"), "Every row in a conflict is still marked.")
}

test "if the first match wins, a table that's too intricate calls no row unused, and still merges" {
  set_time_limit(120s)
  has_otherwise = each(false, true)
  lines = tangle()
  otherwise: List<Text> = if has_otherwise { ["{"-|".repeat(10)}run"] } else { [] }

  // The first row is there twice.
  tab = open_table(lines[..3].list() + lines[2..].list() + otherwise, policy: :first_wins)
  sought = if has_otherwise { "unused rows" } else { "gaps" }
  expect tab.texts(css(".summary h2")) == ["Too intricate to check for {sought}"]
  expect tab.count(css(".is-unused")) == 0 and decided_counts(tab)[..2] == ["?", "?"]
  tab.click("Try row 3")
  expect answer(tab).starts_with("1, by row 3")
  tab.click("Spell out")
  expect tab.is_visible("This table can't be spelled out. It's too intricate.")
  tab.press("alt+m")
  expect tab.is_visible("Merged row 2 into row 1. No outcome has changed.")
}

test "a table that's too intricate is gathered where its rows don't overlap" {
  set_time_limit(120s)

  // Nothing in the tangle has a 1000.
  var lines = tangle()
  lines[1] = List.filled(10, "0..1000").join("|")
  lines.insert(2, "1000|0..4|{"-|".repeat(8)}high")
  lines.push("1000|5..9|0|{"-|".repeat(7)}high")
  tab = open_table(lines, policy: :first_wins)
  expect decided_counts(tab)[0] == "?"
  tab.press("alt+shift+m")
  expect List.filled_by(6, row => tab.value(css("#cell-{row}-10")))
    == ["high", "high", "0", "1", "0", "1"]
}

test "six rows that all overlap in ten inputs are still counted" {
  set_time_limit(120s)
  tab = open_table(tangle()[..8])
  expect summary(tab).ends_with("= 1" + ",000".repeat(10))
}

test "an input can take every 64-bit value" {
  tab = open_table([
    "N | Sign",
    "{Int.min_value()}..{Int.max_value()}",
    "< {Int.max_value()} | fine",
  ])
  expect summary(tab) == "1 gap 18,446,744,073,709,551,615 + 1 = 18,446,744,073,709,551,616"
  expect tab.value("Try N") == "9223372036854775807"
  tab.press("alt+g")
  expect typed_rows(tab)[1] == "9223372036854775807 | "
}

test "the table can still be edited when the browser's storage is full" {
  tab = open_tab("/")
  tab.set_storage_full(true)
  tab.type("Temperature, row 3", "19..24")
  tab.type("Temperature, row 1", "<= 18")
  expect summary(tab) == "1 gap 14,443 + 1,010 = 15,453"
}

test "a saved table that has been damaged gives way to the example" {
  tab = open_tab("/")
  tab.store(:local, "decision-table", `{"title":"","inputs":[],"outcome_name":"","rows":[]}`)
  tab.reload()
  expect tab.value("Title") == "Thermostat"
}

test "a table that was saved before there was a setting opens with rows that must agree" {
  tab = open_tab("/")
  inputs = `"inputs":[{"name":"N","values":"0..9"}]`
  rows = `"rows":[{"cells":["5"],"outcome":"a"},{"cells":["-"],"outcome":"b"}]`
  tab.store(:local, "decision-table", `{"title":"Old","outcome_name":"",` + "{inputs},{rows}" + `}`)
  tab.reload()
  expect setting(tab) == "Rows must agree" and summary(tab) == "1 conflict 10 + 0 = 10"
}

test "a mistake that's typed and then mended leaves the whole page as it was" {
  set_time_limit(120s)
  tab = open_tab("/")
  tab.type("Mode, row 8", "-")
  tab.type("Action, row 8", "stop")
  tab.click("Show more conflicts (3 left)")
  tab.type("Across", "Mode")
  tab.type("Down", "Temperature")
  tab.click("Try row 5")
  before = tab.screen()
  for field in ["Values of Humidity", "Values of Mode", "Mode, row 5", "Action, row 5"] {
    text = tab.value(field)
    tab.type(field, "")
    tab.type(field, text)
    expect tab.screen() == before
  }
}

test "the page fits a phone" {
  tab = open_tab("/")
  tab.resize(360, 740)
  expect not tab.overflows_horizontally(css("html"))
}

test "a first-match table fits a phone, and random use of it never panics" {
  set_time_limit(120s)
  tab = open_tab("/")
  tab.resize(360, 740)
  open_example(tab, "Boiler alarms, by priority")
  expect not tab.overflows_horizontally(css("html"))
  tab.run_random_steps(80)
}

test "random use never panics" {
  set_time_limit(120s)
  open_tab("/").run_random_steps(150)
}
