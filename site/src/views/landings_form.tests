import test_tabs { BrowserTab, css, open_tab, role }
import ../testing/helpers { edit_saved_block, limits, set_landings }

with test_tabs

fn open_landings() -> BrowserTab {
  tab = open_tab("/")
  tab.click("Edit the landings")
  tab
}

test "the form sums up the limits, which are still there after a reload" {
  tab = open_tab("/")
  expect limits(tab) == "Every car opens on every floor."
  set_landings(tab, [
    ("Highest landing of car A", "20"), ("Highest landing of car C", " 20 "),
    ("Lowest landing of car B", "21"), ("Floors of car B", "Odd floors"),
    ("Lowest landing of car D", "1"), ("Highest landing of car D", "80"),
  ])
  tab.reload()
  expect limits(tab)
    == "Cars A and C open on floors up to 20. Car B opens on odd floors from 21 up. Car D opens on floors 1–80."

  tab.click("Edit the landings")
  expect tab.value("Lowest landing of car B") == "21"
    and tab.value("Highest landing of car B") == ""
  expect tab.value("Floors of car B") == "odd"
}

test "a lowest landing above the highest is refused, until either is mended" {
  set_time_limit(120s)

  tab = open_landings()
  tab.type("Lowest landing of car A", "30")
  tab.type("Highest landing of car A", "20")
  expect tab.texts(role(:alert))
    == ["The lowest landing can't be above the highest. The results are for floors from 30 up."]
  expect limits(open_tab("/")) == "Car A opens on floors from 30 up."

  tab.type("Lowest landing of car A", "20")
  expect tab.count(role(:alert)) == 0
  expect limits(open_tab("/")) == "Car A opens on floor 20."
}

test "no part of a refused landing is kept, and the other end can still be entered" {
  set_time_limit(120s)

  tab = open_landings()
  tab.type("Lowest landing of car A", "5")
  tab.type("Highest landing of car A", "20")
  for text in ["30", "81", "0", "1.5", "2 or so", "-1"] {
    tab.type("Lowest landing of car A", text)
    tab.press("tab")
    expect tab.attribute("Lowest landing of car A", "aria-invalid") == "true"
    expect tab.texts(role(:alert))[0].ends_with("The results are for floors 5–20.")
  }

  tab.type("Highest landing of car A", "25")
  expect tab.texts(role(:alert))
    == ["Enter a whole number from 1 to 80, or leave it blank. The results are for floors 5–25."]
  tab.reload()
  expect limits(tab) == "Car A opens on floors 5–25."
}

test "the landings of a car beyond the number of cars are kept but ignored" {
  tab = open_tab("/")
  set_landings(tab, [("Highest landing of car E", "10")])
  tab.type("Cars before the work", "4")
  tab.reload()
  expect limits(tab) == "Every car opens on every floor."
  expect tab.has_text(css("#verdict"), "With all 4 cars serving every floor")
  tab.type("Cars before the work", "5")
  expect limits(tab) == "Car E opens on floors up to 10."
}

test "clearing the landings by hand leaves the example" {
  tab = open_tab("/")
  set_landings(tab, [("Floors of car A", "Even floors"), ("Lowest landing of car A", "2")])
  expect tab.is_enabled("Restore the example")
  set_landings(tab, [("Floors of car A", "Every floor"), ("Lowest landing of car A", "")])
  expect tab.is_disabled("Restore the example")
}

test "another tab's landings reach this one, and aren't erased if it hasn't heard of them" {
  tab = open_landings()
  set_landings(open_tab("/"), [("Highest landing of car A", "20")])
  expect tab.value("Highest landing of car A") == "20"

  edit_saved_block(tab, `"highest":20`, `"highest":30`)
  tab.type("Lowest landing of car A", "5")
  tab.reload()
  expect limits(tab) == "Car A opens on floors 5–30."
}
