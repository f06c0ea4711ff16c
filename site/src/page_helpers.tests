import json
import test_tabs { BrowserTab, css, open_tab }
import ./examples
import ./rules { Policy }

// The table's rows as they're typed, each with bars between its cells.
pub fn typed_rows(tab: BrowserTab) -> List<Text> {
  columns = tab.count(css("input.name"))
  List.filled_by(tab.count(css(".row-number")), row => {
    List.filled_by(columns, column => tab.value(css("#cell-{row}-{column}"))).join(" | ")
  })
}

pub fn open_example(tab: BrowserTab, label: Str) {
  tab.click("Examples")
  tab.click(label)
}

// The headline, and then the covered, uncovered and total counts.
pub fn summary(tab: BrowserTab) -> Text { tab.texts(css(".summary h2, .sum dd")).join(" ") }

// Opens the page on a table that's written as `examples.from_lines` takes it.
pub fn open_table(lines: [Text], policy: Policy = :must_agree) -> BrowserTab {
  tab = open_tab("/")
  var typed = examples.from_lines("Test", lines.map(line => line[..]))
  typed.policy = policy
  tab.store(:local, "decision-table", json.encode(typed))
  tab.reload()
  tab
}

pub fn open_alarms(policy: Policy = :first_wins) -> BrowserTab {
  open_table(["Level | Action", "0..100", "> 90 | trip", "> 70 | warn", "- | run"], policy: policy)
}

// What "Try" says.
pub fn answer(tab: BrowserTab) -> Text { tab.texts(css(".probe output")).join("") }
