import test_tabs { css, open_tab, role }
import ../testing/helpers { edit_saved_block, set_residents }

with test_tabs

test "the population follows the floors and their residents" {
  tab = open_tab("/")
  expect tab.texts(css("#population")) == ["1,248 residents. Floor 25 is empty."]
  tab.type("Floors above the lobby", "12")
  tab.type("Residents per floor", "20")
  expect tab.texts(css("#population")) == ["240 residents. Every floor is alike."]
}

test "a floor can have its own number, until it's left blank" {
  tab = open_tab("/")
  tab.click("Edit floor by floor")
  tab.type("Residents on floor 3", "50")
  tab.press("enter")
  expect tab.texts(css("#population")) == ["1,266 residents. 2 floors differ."]
  tab.type("Residents on floor 25", "")
  tab.click("Done")
  expect tab.texts(css("#population")) == ["1,298 residents. Floor 3 has 50."]
}

test "closing the list of floors with Escape keeps the last entry too" {
  tab = open_tab("/")
  tab.click("Edit floor by floor")
  tab.type("Residents on floor 25", "50")
  tab.press("escape")
  expect tab.count(css(".floor-list")) == 0
  expect tab.texts(css("#population")) == ["1,298 residents. Floor 25 has 50."]
}

test "a floor's corrected number loses its mark, and is kept" {
  set_time_limit(120s)

  tab = open_tab("/")
  tab.click("Edit floor by floor")
  tab.type("Residents on floor 25", "250")
  tab.press("enter")
  expect tab.count(css(".floors input:invalid")) == 1
  tab.type("Residents on floor 25", "20")
  expect tab.count(css(".floors input:invalid")) == 0
  if each(true, false) { tab.press("escape") } else { tab.click("Done") }
  expect tab.texts(css("#population")) == ["1,268 residents. Floor 25 has 20."]
  expect tab.count(role(:alert)) == 0
  expect tab.texts(css("#verdict h2")) == ["Divide the block above floor 21"]
  expect tab.has_text(css("#verdict"), "about 1 min 37 s on average")
}

test "Escape abandons a floor's number that wasn't corrected, and says so" {
  tab = open_tab("/")
  tab.click("Edit floor by floor")
  tab.type("Residents on floor 25", "250")
  tab.press("enter")
  tab.press("escape")
  expect tab.texts(css("#population")) == ["1,248 residents. Floor 25 is empty."]
  expect tab.has_text(role(:alert), "Residents on floor 25: This isn't valid.")
}

test "the list of floors takes any script's digits, with spaces or a sign" {
  tab = open_tab("/")
  tab.type("Floors above the lobby", "1")
  tab.click("Edit floor by floor")
  for i, text in ["１０", "\u{661}\u{661}", "\u{3000}12 ", "+13", "\u{200e}014"] {
    tab.type("Residents on floor 1", text)
    tab.press("enter")
    expect tab.texts(css("#population")) == ["{10 + i} residents. Floor 1 has {10 + i}."]
  }
}

test "full-width digits are refused in a setting and a landing, but taken in the list of floors" {
  tab = open_tab("/")
  tab.type("Residents per floor", "２０")
  expect tab.texts(css("#problem-usual_residents"))
    == ["Enter a whole number from 0 to 200. The results are for 32."]

  tab.click("Edit the landings")
  tab.type("Highest landing of car A", "２０")
  expect tab.texts(css(".landings .problem"))
    == ["Enter a whole number from 1 to 80, or leave it blank. The results are for every floor."]
  tab.click("Done")

  set_residents(tab, 25, "２０")
  expect tab.texts(css("#population")) == ["1,268 residents. Floor 25 has 20."]
}

test "a speed that's refused can be mended with a decimal comma, and is then saved" {
  tab = open_tab("/")
  tab.type("Full speed", "11")
  expect tab.texts(role(:alert)) == ["Enter a number from 0.5 to 10. The results are for 2.5."]
  tab.type("Full speed", "1,75")
  tab.reload()
  expect tab.texts(css("#verdict h2")) == ["Divide the block above floor 22"]
  expect tab.has_text(css("#verdict"), "about 2 min 9 s on average")
}

test "an entry that's out of range isn't used, and the page says why" {
  tab = open_tab("/")
  tab.type("Cars before the work", "1")
  expect tab.texts(role(:alert)) == ["Enter a whole number from 2 to 10. The results are for 5."]
  expect tab.is_disabled("Restore the example")
  tab.type("Cars before the work", "4")
  expect tab.count(role(:alert)) == 0
}

test "nor are the first digits of an entry that's out of range" {
  tab = open_tab("/")
  tab.type("Residents per floor", "250")
  expect tab.texts(role(:alert)) == ["Enter a whole number from 0 to 200. The results are for 32."]
  tab.reload()
  expect tab.value("Residents per floor") == "32"
}

test "a refused entry stays marked while the rest of the form is filled in" {
  tab = open_tab("/")
  tab.type("Cars before the work", "12")
  tab.type("People who fit in a car", "20")
  expect tab.value("Cars before the work") == "12"
  expect tab.texts(role(:alert)) == ["Enter a whole number from 2 to 10. The results are for 5."]
}

test "a floor's entry that's out of range isn't used" {
  tab = open_tab("/")
  tab.click("Edit floor by floor")
  tab.type("Residents on floor 3", "500")
  tab.click("Done")
  expect tab.texts(css("#population")) == ["1,248 residents. Floor 25 is empty."]
}

test "a number isn't respelled while it's being typed" {
  tab = open_tab("/")
  tab.type("Full speed", "2.0")
  expect tab.value("Full speed") == "2.0"
}

test "an entry in another tab reaches this one" {
  (tab, other) = (open_tab("/"), open_tab("/"))
  tab.type("Full speed", "fast")
  other.type("Full speed", "3")
  tab.type("Floor height", "3.1")
  expect tab.value("Full speed") == "3" and other.value("Floor height") == "3.1"
}

test "so does a floor's own number, while the list of floors is open" {
  (tab, other) = (open_tab("/"), open_tab("/"))
  tab.click("Edit floor by floor")
  set_residents(other, 3, "50")
  expect tab.value("Residents on floor 3") == "50"
}

test "an entry doesn't erase one that another tab has only just saved" {
  tab = open_tab("/")
  tab.type("Share who leave", "60")
  edit_saved_block(tab, `"cars":5`, `"cars":7`)
  tab.type("Full speed", "3")
  tab.reload()
  expect tab.value("Full speed") == "3" and tab.value("Cars before the work") == "7"
}

test "the entries are still there after a reload" {
  tab = open_tab("/")
  tab.type("Full speed", "1.75")
  tab.reload()
  expect tab.value("Full speed") == "1.75"
}

test "restoring the example clears an entry that was refused" {
  tab = open_tab("/")
  tab.type("Share who leave", "60")
  tab.type("Full speed", "fast")
  tab.click("Restore the example")
  expect tab.value("Full speed") == "2.5"
}

test "a block with no residents asks for some" {
  tab = open_tab("/")
  tab.type("Residents per floor", "0")
  expect tab.is_visible("Nobody lives in this block yet. Enter some residents to see their waits.")
}
