// A small block whose answers were worked out by hand, for the page tests to share.
//
// Two cars are running, and each holds two people. A hop of n floors takes 2n + 2 seconds, the
// doors take 5 at each stop, and each person takes 2 in all. Floors 1 and 3 have 40 residents each,
// and half of them leave in ten minutes.
//
// | Floors | Trip with one | Trip with two | Capacity of a car |
// |-|-|-|-|
// | Both | 24 s | 31.5 s | 38.09 |
// | 1 | 20 s | 22 s | 54.54 |
// | 3 | 28 s | 30 s | 40 |
import test_tabs { BrowserTab, open_tab }
import ./helpers { set_residents }

pub fn open_small_block() -> BrowserTab {
  tab = open_tab("/")
  entries = [
    ("Floors above the lobby", "3"), ("Floor height", "4"), ("Residents per floor", "40"),
    ("Share who leave", "50"), ("Length of the peak", "10"), ("Cars before the work", "3"),
    ("People who fit in a car", "2"), ("Full speed", "2"), ("Acceleration", "1"),
    ("Doors opening", "2"), ("Doors held and closing", "3"), ("One person in or out", "1"),
  ]
  for (label, text) in entries { tab.type(label, text) }
  set_residents(tab, 2, "0")
  tab
}
