import test_tabs { css, open_tab }
import ../testing/by_hand { open_small_block }
import ../testing/helpers { open_with, set_residents }
import ../testing/limited_blocks { two_low_cars }

with test_tabs

test "each option shows its wait, its cars and how full they are" {
  tab = open_small_block()

  // All floors: 10.74 seconds for a car, and 1.53 for room in it.
  expect tab.texts(css("#card-all_floors strong")) == ["12 s"]
  expect tab.texts(css("#card-all_floors li span:not(:empty):not(.gauge)"))
    == ["All floors, cars A and B", "53% of capacity"]

  // Zones: 8.19 + 0.99 seconds on floor 1, and 14.56 + 2.55 on floor 3.
  expect tab.texts(css("#card-zones strong")) == ["13 s"]
  expect tab.texts(css("#card-zones .name")) == ["Floor 1, car A", "Floor 3, car B"]
  expect tab.texts(css("#card-zones .percent")) == ["37% of capacity", "50% of capacity"]

  // A gauge is full at 125%.
  expect tab.attribute(css("#card-zones .second .gauge span"), "style") == "width: 40%;"

  expect tab.texts(css(".best h3")) == ["All floors"]
}

test "an option that can't keep up shows a queue, and no wait" {
  tab = open_small_block()
  tab.type("Share who leave", "100")

  // 80 people leave, and two cars carry 76.19. Floor 3's own car carries just its 40.
  expect tab.texts(css("#card-all_floors .headline > *")) == [
    "Queue grows",
    "By 0.4 people a minute, to 4 people when the peak ends. It takes 1 min more to clear.",
  ]
  expect tab.texts(css("#card-zones .percent")) == ["74% of capacity", "100% of capacity"]
  expect tab.has_text(css("#card-zones"), "Average wait")
  expect not tab.has_text(css("#card-all_floors"), "Average wait")

  // Only the cars that can't keep up are marked, and those at just 100% can.
  expect tab.texts(css(".choices li.queue .percent")) == ["106% of capacity"]
}

test "an option isn't offered if one of its banks would have no residents" {
  tab = open_small_block()
  expect tab.texts(css(".unavailable")) == ["This takes residents on both odd and even floors."]
  set_residents(tab, 1, "0")
  expect tab.texts(css("#card-zones p"))
    == ["Only one floor is occupied, so there's nothing to divide."]
}

test "one car can only serve all floors" {
  tab = open_tab("/")
  tab.type("Cars before the work", "2")
  expect tab.count(
    css(".unavailable", text: "This takes at least two cars, and only one is running.")
  ) == 2
  expect tab.texts(css(".choices .name")) == ["All floors, car A"]
}

test "cars that can't serve all floors stand idle in that option alone" {
  tab = open_with(two_low_cars())
  expect tab.texts(css("#card-all_floors :is(.name, li.idle)"))
    == ["All floors, cars C and D", "Cars A and B stand idle."]
  expect tab.has_text(css("#card-all_floors .headline"), "to 231 people")
  expect tab.count(css("#card-zones li.idle")) == 0
}
