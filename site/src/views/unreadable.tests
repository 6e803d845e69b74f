// Nothing that was saved gives way to a default without a word.
import test_tabs { BrowserTab, css, open_tab, role }

with test_tabs

fn messages(tab: BrowserTab) -> List<Text> { tab.texts(css("#entries .unreadable")) }

test "a damaged block gives way to the example, and the form says so until something is entered" {
  tab = open_tab("/")
  expect messages(tab) == []
  tab.store(:local, "block", `{"floors":12,"floor_h`)
  tab.reload()
  expect tab.value("Floors above the lobby") == "40"
  expect tab.texts(role(:alert)) == ["The saved entries couldn't be read, so this is the example."]

  tab.type("Floors above the lobby", "30")
  expect messages(tab) == []
  tab.reload()
  expect messages(tab) == [] and tab.value("Floors above the lobby") == "30"
}
