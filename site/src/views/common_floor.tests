// The common floor, from its field in the form to the lobby notices.
import test_tabs { BrowserTab, open_tab, role }

with test_tabs

fn enter(tab: BrowserTab, text: Str) {
  tab.type("Common floor", text)
  tab.press("tab")
}

test "the common floor is saved, restored and undone with the block" {
  tab = open_tab("/")
  expect tab.value("Common floor") == "" and tab.is_disabled("Restore the example")
  enter(tab, "25")
  tab.reload()
  expect tab.value("Common floor") == "25"
  tab.click("Restore the example")
  expect tab.value("Common floor") == ""
  tab.click("Undo")
  expect tab.value("Common floor") == "25"

  enter(tab, " ")
  expect tab.count(role(:alert)) == 0 and tab.is_disabled("Restore the example")
}

test "no part of a refused common floor is kept, and restoring the example clears its text" {
  tab = open_tab("/")
  tab.type("Share who leave", "60")
  enter(tab, "81")
  expect tab.texts(role(:alert)) == [
    "Enter a whole number from 1 to 80, or leave it blank. The results are for no common floor.",
  ]
  expect open_tab("/").value("Common floor") == ""
  tab.click("Restore the example")
  expect tab.value("Common floor") == "" and tab.count(role(:alert)) == 0
}
