import test_tabs { BrowserTab, css, open_tab }
import ./by_hand { set_residents }

with test_tabs

fn heading(tab: BrowserTab) -> Text { tab.texts(css("#verdict h2"))[0] }

fn reason(tab: BrowserTab) -> Text { tab.texts(css("#verdict .reason"))[0] }

// Most people live on the three lowest floors.
fn open_uneven_block() -> BrowserTab {
  tab = open_tab("/")
  tab.type("Residents per floor", "4")
  for floor in 1..=3 { set_residents(tab, floor, "200") }
  tab.type("Share who leave", "50")
  tab
}

test "a short average doesn't hide a zone that waits much longer" {
  tab = open_uneven_block()
  expect heading(tab) == "Divide the block above floor 17"
  expect reason(tab).starts_with(
    "Residents will wait about 27 s on average. Those on floors 1–17 wait 19 s, and those on floors 18–40 wait 1 min 20 s."
  )
}
