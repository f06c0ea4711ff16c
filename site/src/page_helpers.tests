import json
import test_tabs { BrowserTab, css, open_tab }
import ./rules { Policy }
import ./written_tables { table_of }

// The table's rows as they're typed, each with bars between its cells.
pub fn typed_rows(tab: BrowserTab) -> List<Text> {
  columns = tab.count(css("input.name"))
  List.filled_by(tab.count(css(".row-number")), row => {
    List.filled_by(columns, column => tab.value(css("#cell-{row}-{column}"))).join(" | ")
  })
}

pub fn open_example(tab: BrowserTab, label: Str) {
  tab.click("Examples")
  tab.click(label)
}

// The headline, and then the covered, uncovered and total counts.
pub fn summary(tab: BrowserTab) -> Text { tab.texts(css(".summary h2, .sum dd")).join(" ") }

// Opens the page on a table that's written as `table_of` takes it.
pub fn open_table(lines: [Text], policy: Policy = :must_agree) -> BrowserTab {
  tab = open_tab("/")
  tab.store(:local, "decision-table", json.encode(table_of(lines, policy: policy)))
  tab.reload()
  tab
}

pub fn open_alarms(policy: Policy = :first_wins) -> BrowserTab {
  open_table(["Level | Action", "0..100", "> 90 | trip", "> 70 | warn", "- | run"], policy: policy)
}

// What "Try" says.
pub fn answer(tab: BrowserTab) -> Text { tab.texts(css(".probe output")).join("") }

pub fn decided_counts(tab: BrowserTab) -> List<Text> { tab.texts(css(".decided-count")) }

pub fn setting(tab: BrowserTab) -> Text {
  tab.texts(css(".segmented [aria-pressed=true]")).join("")
}

// Rows 3 and 4 are hidden only by the first two together, and row 3 has the outcome of one of them.
pub fn open_hidden_rows() -> BrowserTab {
  open_table(
    [
      "A    | B       | Out",
      "0..9 | off, on",
      "< 5  | -       | x",
      ">= 5 | on      | y",
      "4..6 | on      | y",
      "3..7 | on      | z",
    ],
    policy: :first_wins,
  )
}

// Each row has an input of its own, and the last says "otherwise".
pub fn open_twelve_alarms() -> BrowserTab {
  headings: List<Text> = ["|".repeat(12), List.filled(12, "0..100").join("|")]
  alarms = List.filled_by(12, at => "{"-|".repeat(at)}> 80|{"-|".repeat(11 - at)}alarm {at + 1}")
  open_table(headings + alarms + ["{"-|".repeat(12)}run"], policy: :first_wins)
}
