import test_tabs { BrowserTab, css }

// The table's rows as they're typed, each with bars between its cells.
pub fn typed_rows(tab: BrowserTab) -> List<Text> {
  columns = tab.count(css("input.name"))
  List.filled_by(tab.count(css(".row-number")), row => {
    List.filled_by(columns, column => tab.value(css("#cell-{row}-{column}"))).join(" | ")
  })
}

pub fn open_example(tab: BrowserTab, label: Str) {
  tab.click("Examples")
  tab.click(label)
}

// The headline, and then the covered, uncovered and total counts.
pub fn summary(tab: BrowserTab) -> Text { tab.texts(css(".summary h2, .sum dd")).join(" ") }
