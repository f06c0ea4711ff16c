import json
import test_tabs { BrowserTab, css, open_tab }
import ./examples

// The table's rows as they're typed, each with bars between its cells.
pub fn typed_rows(tab: BrowserTab) -> List<Text> {
  columns = tab.count(css("input.name"))
  List.filled_by(tab.count(css(".row-number")), row => {
    List.filled_by(columns, column => tab.value(css("#cell-{row}-{column}"))).join(" | ")
  })
}

pub fn open_example(tab: BrowserTab, label: Str) {
  tab.click("Examples")
  tab.click(label)
}

// The headline, and then the covered, uncovered and total counts.
pub fn summary(tab: BrowserTab) -> Text { tab.texts(css(".summary h2, .sum dd")).join(" ") }

// Opens the page on a table that's written as `examples.from_lines` takes it.
pub fn open_table(lines: [Text]) -> BrowserTab {
  tab = open_tab("/")
  typed = examples.from_lines("Test", lines.map(line => line[..]))
  tab.store(:local, "decision-table", json.encode(typed))
  tab.reload()
  tab
}
