import test_tabs { BrowserTab, css, open_tab, wait }
import ./page_helpers { open_alarms, open_table }

with test_tabs

// Each tile's words and the squares that it's drawn over, measured on the screen.
fn drawn(tab: BrowserTab) -> List<Text> {
  plot = tab.bounding_box(css(".plot .tiles"))
  wide = plot.width / F64(tab.count(css(".across li")))
  tall = plot.height / F64(max(tab.count(css(".down li")), 1))
  var found = List<Text>()
  for at, caption in tab.texts(css(".plot .tile")) {
    box = tab.bounding_box(css(".plot .tile:nth-child({at + 1})"))
    corner = "{((box.x - plot.x) / wide).to_fixed(0)},{((box.y - plot.y) / tall).to_fixed(0)}"
    found.push(
      "{corner} {(box.width / wide).to_fixed(0)}x{(box.height / tall).to_fixed(0)} {caption}"
    )
  }

  found.sorted()
}

test "the map draws each region where its labels say" {
  tab = open_tab("/")
  expect tab.texts(css(".across li"))
    == ["-10..7", "8..17", "18", "19..24", "25", "26..30", "31..40"]
  expect tab.texts(css(".down li")) == ["0..70", "71..100"]
  expect drawn(tab) == [
    "0,0 2x2 heat", "2,0 1x2 gap", "3,0 1x1 idle", "3,1 1x1 dry", "4,0 1x1 cool",
    "4,1 1x1 conflict", "5,0 2x2 cool",
  ]
  expect [1, 2, 3].map(n => tab.count(css(".thumbnails > :nth-child({n}) :is(.gap, .conflict)")))
    == [2, 1, 0]
  tab.click("Map Mode away")
  expect drawn(tab) == ["0,0 1x2 heat", "1,0 5x2 idle", "6,0 1x2 gap"]
}

test "a click tries the square under the pointer, and the pin goes there" {
  tab = open_tab("/")
  tab.click("Map Mode away")
  tab.point_at("idle: Temperature 8..30; Humidity 0..100", 100, 10)
  tab.pointer_down()
  tab.pointer_up()
  expect tab.value("Try Temperature") == "18" and tab.value("Try Humidity") == "0"
  pin = tab.attribute(css(".tiles .pin"), "style") else ""
  expect pin.contains("left: 28.57") and pin.contains("top: 0%")

  tab.point_at("idle: Temperature 8..30; Humidity 0..100", 100, 130)
  tab.pointer_down()
  tab.pointer_up()
  expect tab.value("Try Humidity") == "71"
}

test "the axes swap, and survive the loss of their inputs" {
  tab = open_tab("/")
  tab.type("Down", "Mode")
  tab.type("Across", "Mode")
  expect tab.texts(css(".across li")) == ["home", "away", "off"] and tab.count(css(".down li")) == 7
  tab.click("Delete input Mode")
  tab.click("Delete input Temperature")
  expect drawn(tab) == ["0,0 2x1 conflict"]
}

test "a large map scrolls to the fault" {
  tab = open_table(["Code | Reply", "0..150"] + List.filled_by(150, code => "{code} | ok"))
  wait(1s)
  (frame, gap) = (tab.bounding_box(css(".plot")), tab.bounding_box("gap: Code 150"))
  expect frame.x < gap.x < frame.x + frame.width
}

test "an outcome has a tint of its own, on the map and in the table" {
  tab = open_tab("/")
  expect tab.texts(css(".plot .tint-2")) == ["dry"]
  expect tab.texts(css("tr:has(.tint-2) .row-number")) == ["3"]
}

test "the chosen axes outlast a heading that's half typed" {
  tab = open_tab("/")
  tab.type("Down", "Mode")
  tab.type("Values of Humidity", "0..")
  tab.type("Values of Humidity", "0..99")
  expect tab.texts(css(".down li")) == ["home", "away", "off"]
}

test "if the first match wins, the map shows the deciding outcome" {
  tab = open_alarms()
  expect drawn(tab) == ["0,0 1x1 run", "1,0 1x1 warn", "2,0 1x1 trip"]
  tab.type("Action, row 2", "")
  expect drawn(tab) == ["0,0 1x1 run", "1,0 1x1 no outcome yet", "2,0 1x1 trip"]
}

test "an input with many bands has thumbnails for the nearest six" {
  headings: List<Text> = ["A | B | C | Out", "0..1 | 0..1 | 0..7"]
  tab = open_table(headings + List.filled_by(8, n => "- | - | {n} | out {n}"))
  expect tab.texts(css(".held h3 small")) == ["nearest 6 of 8"]
  expect tab.texts(css(".thumbnails button")) == ["0", "1", "2", "3", "4", "5"]
  tab.click("Try row 8")
  expect tab.texts(css(".thumbnails button")) == ["2", "3", "4", "5", "6", "7"]
}
