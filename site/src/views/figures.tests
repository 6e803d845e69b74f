import test_tabs { BrowserTab, css }
import ./by_hand { open_small_block }

with test_tabs

fn row(tab: BrowserTab, name: Str) -> Text {
  cells = tab.texts(css("#figures tbody td"))
  at = cells.find(name) else panic("there's no such row")
  cells[at + 1..at + 10].join(" | ")
}

test "the table has each bank's figures, and those from before the work" {
  tab = open_small_block()
  expect row(tab, "Before the work") == "3 | 40.0 | 114.3 | 1.3 | 1.2 | 2.2 | 26 s | 9 s | 9 s wait"
  expect row(tab, "All floors") == "2 | 40.0 | 76.2 | 1.5 | 1.3 | 2.3 | 28 s | 14 s | 12 s wait"
  expect row(tab, "Floor 1") == "1 | 20.0 | 54.5 | 1.4 | 1.0 | 1.0 | 21 s | 21 s | 9 s wait"
  expect row(tab, "Floor 3") == "1 | 20.0 | 40.0 | 1.6 | 1.0 | 3.0 | 29 s | 29 s | 17 s wait"
}

test "a bank that can't keep up has a queue in the table, and no wait" {
  tab = open_small_block()
  tab.type("Residents per floor", "100")
  expect row(tab, "Floor 3")
    == "1 | 50.0 | 40.0 | 2.0 | 1.0 | 3.0 | 30 s | 30 s | queue grows to 10 people"
}
