import test_tabs { BrowserTab, css, open_tab }
import ../testing/by_hand { open_small_block }
import ../testing/helpers { figures_for, open_with }
import ../testing/limited_blocks { two_low_cars }

with test_tabs

fn row(tab: BrowserTab, name: Str) -> Text { figures_for(tab, name).join(" | ") }

test "the table has each bank's figures, and those from before the work" {
  tab = open_small_block()
  expect row(tab, "Before the work") == "3 | 40.0 | 114.3 | 1.3 | 1.2 | 2.2 | 26 s | 9 s | 9 s wait"
  expect row(tab, "All floors") == "2 | 40.0 | 76.2 | 1.5 | 1.3 | 2.3 | 28 s | 14 s | 12 s wait"
  expect row(tab, "Floor 1") == "1 | 20.0 | 54.5 | 1.4 | 1.0 | 1.0 | 21 s | 21 s | 9 s wait"
  expect row(tab, "Floor 3") == "1 | 20.0 | 40.0 | 1.6 | 1.0 | 3.0 | 29 s | 29 s | 17 s wait"
}

test "a bank that can't keep up has a queue in the table, and no wait" {
  tab = open_small_block()
  tab.type("Residents per floor", "100")
  expect row(tab, "Floor 3")
    == "1 | 50.0 | 40.0 | 2.0 | 1.0 | 3.0 | 30 s | 30 s | queue grows to 10 people"
}

fn names(tab: BrowserTab) -> List<Text> { tab.texts(css("#figures td:first-child .figure")) }

test "a heading sorts the rows by its times, and another click reverses them" {
  tab = open_tab("/")
  tab.click(css("#figures th button", text: "Round trip"))
  quickest_first: List<Text> = [
    "Floors 1–21", "Before the work", "Floors 22–40", "Odd floors", "Even floors", "All floors",
  ]
  expect names(tab) == quickest_first
  expect figures_for(tab, "Floors 1–21")[6] == "2 min 54 s"
  expect figures_for(tab, "All floors")[6] == "4 min 22 s"

  tab.click(css("#figures th button", text: "Round trip"))
  expect names(tab) == quickest_first.reversed()

  tab.click(css("#figures th button", text: "A car every"))
  expect names(tab).first() == "Before the work" and names(tab).last() == "Even floors"
  expect figures_for(tab, "Before the work")[7] == "43 s"
  expect figures_for(tab, "Even floors")[7] == "2 min 2 s"
}

const headings: List<Text> = [
  "Cars", "People leaving", "Room for", "People a trip", "Stops a trip", "Highest stop",
  "Round trip", "A car every", "Result",
]

test "on a phone, each figure has its name beside it" {
  tab = open_small_block()
  tab.resize(390, 800)
  expect tab.texts(css("#figures tbody tr:first-child :is(.card-label, .figure)")) == [
    "Before the work", "Cars", "3", "People leaving", "40.0", "Room for", "114.3", "People a trip",
    "1.3", "Stops a trip", "1.2", "Highest stop", "2.2", "Round trip", "26 s", "A car every", "9 s",
    "Result", "9 s wait",
  ]

  labels = tab.bounding_boxes(css("#figures .card-label"))
  figures = tab.bounding_boxes(css("#figures .card-label + .figure"))
  expect labels.size == 4 * headings.size
  for i, label in labels {
    expect figures[i].y.is_near(label.y, 2.0)
    expect 0.0 <= label.x and label.x + label.width <= figures[i].x
    expect figures[i].x + figures[i].width <= 390.0
  }
}

// The table chooses when its rows become cards, and figures.css has to follow it.
test "at any width, a figure has either a heading or a label" {
  tab = open_small_block()
  for width in [320, 600, 768, 769, 1000, 1400] {
    tab.resize(width, 800)
    above = tab.texts(css("#figures th:not(:first-child)"))
    beside = tab.texts(css("#figures tbody tr:last-child .card-label"))
    expect above + beside == headings
    expect not tab.overflows_horizontally(css("html"))
  }
}

test "two banks from before the work have a row each, and the table still fits a laptop" {
  tab = open_with(two_low_cars())
  expect row(tab, "Before the work, floors 1–15").starts_with("2 | 168.0 | ")
  expect row(tab, "Before the work, floors 16–40").starts_with("3 | 268.8 | ")

  tab.resize(1280, 800)
  (table, panel) = (tab.bounding_box(css("#figures table")), tab.bounding_box(css("#figures")))
  expect table.x + table.width <= panel.x + panel.width
}
