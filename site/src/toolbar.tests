import test_tabs { BrowserTab, TestFile, css, open_tab }
import ./page_helpers { open_alarms, open_example, open_table, setting, summary, typed_rows }
import ./written_tables { digit }

with test_tabs

fn open_csv(tab: BrowserTab, name: Str, body: [u8]) {
  tab.add_file(name, "text/csv", body)
  tab.type(css("input[type=file]"), name)
}

fn download_csv(tab: BrowserTab) -> TestFile {
  tab.click("Export")
  tab.click("Download as CSV")
  [saved] = tab.downloads() else panic("there's one download")
  saved
}

fn copied_latex(tab: BrowserTab) -> Text {
  tab.click("Export")
  tab.click("Copy as LaTeX")
  tab.copied() else ""
}

test "a CSV file is opened, checked and exported again" {
  tab = open_tab("/")
  open_csv(tab, "Brakes.csv", "Speed: 0..9,Brake\n>3,on\n")
  expect tab.value("Title") == "Brakes" and summary(tab) == "1 gap 6 + 4 = 10"
  saved = download_csv(tab)
  expect saved.name == "Brakes.csv"
  expect saved.body == "\u{feff}\"Speed: 0..9\",Brake\r\n\">3\",\"on\"\r\n".bytes
  expect copied_latex(tab).contains(`$>$3 & on \\`)
}

test "a downloaded file opens again, though its outcomes have semicolons" {
  tab = open_table(["Level | Valve; pump", "0..9", "< 5 | open; on", "6..9 | shut; off"])
  saved = download_csv(tab)
  tab.click("New")
  open_csv(tab, saved.name, saved.body)
  expect typed_rows(tab) == ["< 5 | open; on", "6..9 | shut; off"]
  expect summary(tab) == "1 gap 9 + 1 = 10"
}

test "a download keeps its setting, and a new table or a file that doesn't say has rows that must agree" {
  tab = open_alarms()
  rows = typed_rows(tab)
  saved = download_csv(tab)
  tab.click("New")
  expect setting(tab) == "Rows must agree"
  open_csv(tab, saved.name, saved.body)
  tab.reload()
  expect setting(tab) == "First match wins" and typed_rows(tab) == rows
  expect tab.value("Name of the outcome") == "Action"

  open_csv(tab, "Plain.csv", "Level: 0..100,Action\n> 90,trip\n-,run\n")
  tab.click("Replace it")
  expect setting(tab) == "Rows must agree" and summary(tab) == "1 conflict 101 + 0 = 101"
}

test "a file of quoted bits is complete, and its download opens the same" {
  tab = open_tab("/")
  open_csv(tab, "Bits.csv", "\"En: '0', '1'\",Q\n'0','Z'\n'1','1'\n")
  expect typed_rows(tab) == ["'0' | 'Z'", "'1' | '1'"]
  expect summary(tab) == "Complete and consistent 2 + 0 = 2"

  tab.type("Q, row 1", "-'")
  saved = download_csv(tab)
  tab.click("New")
  open_csv(tab, "Again.csv", saved.body)
  expect typed_rows(tab) == ["'0' | -'", "'1' | '1'"]
}

test "a broken file is explained, and leaves the table alone" {
  tab = open_tab("/")
  open_csv(tab, "bad.csv", "a,b\n1\n")
  expect tab.is_visible("bad.csv couldn't be opened. Row 1 should have 2 cells.")
  expect typed_rows(tab).size == 8
}

test "a file that isn't UTF-8 is refused, and leaves the table alone" {
  tab = open_table(digit + ["<= 9 | v <= 1"])
  open_csv(tab, "old.csv", concat(["A: 0..9,", [u8(0xe9)], "\n"]))
  expect tab.is_visible("old.csv couldn't be opened. It isn't UTF-8 text.")
  expect typed_rows(tab) == ["<= 9 | v <= 1"]
}

test "a table with no title is downloaded as table.csv, and LaTeX rewrites its outcome too" {
  tab = open_table(digit + ["<= 9 | v <= 1"])
  tab.type("Title", "")
  expect download_csv(tab).name == "table.csv"
  expect copied_latex(tab).lines().has(`  $\le$ 9 & v $\le$ 1 \\`)
}

test "a table that was never downloaded outlasts a click on New and a reload" {
  tab = open_tab("/")
  tab.type("Action, row 1", "warm")
  tab.click("New")
  tab.reload()
  expect typed_rows(tab)[0] == "< 18 | - | home | warm"
}

type Past = untouched | typed | renamed | reloaded | downloaded | typed_after_download | opened
type Replacement = blank | example | file

const brakes = "Speed: 0..9,Action\n>3,on\n"

fn table_after(past: Past) -> BrowserTab {
  tab = open_tab("/")
  match past {
    :untouched => {}
    :renamed => tab.type("Title", "Mine")
    :opened => open_csv(tab, "Mine.csv", brakes)
    else => tab.type("Action, row 1", "warm")
  }

  if past is :downloaded | :typed_after_download { _ = download_csv(tab) }
  if past == :typed_after_download { tab.type("Action, row 1", "burn") }
  if past == :reloaded { tab.reload() }
  tab
}

fn start_replacing(tab: BrowserTab, way: Replacement) {
  match way {
    :blank => tab.click("New")
    :example => open_example(tab, "Two-out-of-three voter")
    :file => open_csv(tab, "Brakes.csv", brakes)
  }
}

test "a table is replaced only if there's a copy of it, or the person agrees" {
  set_time_limit(4m)
  (past, way) = (each(Past.all), each(Replacement.all))
  tab = table_after(past)
  before = (tab.value("Title"), typed_rows(tab))
  start_replacing(tab, way)
  if past is not :untouched | :downloaded | :opened {
    expect (tab.value(css(".title")), typed_rows(tab)) == before
    tab.click("Keep it")
    expect (tab.value("Title"), typed_rows(tab)) == before
    start_replacing(tab, way)
    tab.click("Replace it")
  }

  expect tab.value("Title") == ["Untitled table", "Two-out-of-three voter", "Brakes"][Int(way)]
  tab.click("Undo")
  expect (tab.value("Title"), typed_rows(tab)) == before
}
