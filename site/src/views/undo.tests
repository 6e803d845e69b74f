// Undo takes back the restoring of the example, and nothing else.
import test_tabs { css, open_tab }

with test_tabs

const floors = "Floors above the lobby"
const share = "Share who leave"

test "one Undo takes back two restores, and keeps the floor that was chosen between them" {
  set_time_limit(120s)

  tab = open_tab("/")
  tab.type(floors, "33")
  tab.click("Restore the example")
  tab.click(css("#divide-30"))
  tab.click("Restore the example")
  tab.click("Undo")
  expect tab.value(floors) == "33"
  expect tab.texts(css("#dividing h3")) == ["Divided above floor 30: 1 min 23 s wait"]
}

test "it keeps a share that was entered between them too" {
  set_time_limit(120s)

  tab = open_tab("/")
  tab.type(floors, "33")
  tab.click("Restore the example")
  tab.type(share, "25")
  tab.click("Restore the example")
  tab.click("Undo")
  expect [tab.value(floors), tab.value(share)] == ["33", "25"]
}
