import test_tabs { css, open_tab }
import ../testing/by_hand { open_small_block }
import ../testing/helpers { open_with, set_residents }
import ../testing/limited_blocks { one_middle_car, two_low_cars }

with test_tabs

test "each option shows its wait, its cars and how full they are" {
  tab = open_small_block()

  // All floors: 10.74 seconds for a car, and 1.53 for room in it.
  expect tab.texts(css("#card-all_floors strong")) == ["12 s"]
  expect tab.texts(css("#card-all_floors li span:not(:empty):not(.gauge)"))
    == ["All floors, cars A and B", "53% of capacity"]

  // Zones: 8.19 + 0.99 seconds on floor 1, and 14.56 + 2.55 on floor 3.
  expect tab.texts(css("#card-zones strong")) == ["13 s"]
  expect tab.texts(css("#card-zones .name")) == ["Floor 1, car A", "Floor 3, car B"]
  expect tab.texts(css("#card-zones .percent")) == ["37% of capacity", "50% of capacity"]

  // A gauge is full at 125%.
  expect tab.attribute(css("#card-zones .second .gauge span"), "style") == "width: 40%;"

  expect tab.texts(css(".best h3")) == ["All floors"]
  expect tab.texts(css("#verdict h2")) == ["Let every car serve every floor"]
  expect tab.texts(css("#verdict .reason")) == [
    "Residents will wait about 12 s on average. With all 3 cars serving every floor, the wait is 9 s.",
  ]
}

test "an option that can't keep up shows a queue, and no wait" {
  tab = open_small_block()
  tab.type("Share who leave", "100")

  // 80 people leave, and two cars carry 76.19. Floor 3's own car carries just its 40.
  expect tab.texts(css("#card-all_floors .headline > *")) == [
    "Queue grows",
    "By 0.4 people a minute, to 4 people when the peak ends. It takes 1 min more to clear.",
  ]
  expect tab.texts(css("#card-zones .percent")) == ["74% of capacity", "100% of capacity"]
  expect tab.has_text(css("#card-zones"), "Average wait")
  expect not tab.has_text(css("#card-all_floors"), "Average wait")

  // Only the cars that can't keep up are marked, and those at just 100% can.
  expect tab.texts(css(".choices li.queue .percent")) == ["106% of capacity"]
  expect tab.count(css("#verdict.overloaded")) == 0
  expect tab.texts(css("#verdict h2")) == ["Divide the block above floor 1"]
}

test "when nothing keeps up, the verdict says how long the peak would have to be" {
  tab = open_small_block()
  tab.type("Share who leave", "100")
  tab.type("Residents per floor", "70")

  // The zones leave 15.46 and 30 behind, and floor 3 needs 17.5 minutes where all floors
  // would need 18.4. Three cars carry 114.28.
  expect tab.texts(css("#verdict h2"))
    == ["No option keeps up. Divide the block above floor 1 to clear the queue soonest"]
  expect tab.has_text(css("#verdict"), "The queue grows by 4.5 people a minute, to 46 people.")
  expect tab.has_text(css("#verdict"), "spread over at least 18 minutes.")
  expect tab.has_text(css("#verdict"), "a queue already grows to 26 people.")
  expect tab.count(css("#verdict.overloaded")) == 1
  expect tab.has_text(css("#card-zones"), "It takes 8 min more to clear.")
  expect tab.has_text(css("#card-all_floors"), "It takes 9 min more to clear.")

  tab.type("Length of the peak", "18")
  expect tab.has_text(css("#verdict"), "Residents will wait")
}

test "a peak that's only just long enough leaves no queue" {
  // 151.2 people leave floor 2, and the one car carries 14 of them every 50 seconds.
  tab = open_small_block()
  tab.type("Floors above the lobby", "2")
  tab.type("Cars before the work", "2")
  tab.type("People who fit in a car", "14")
  tab.type("Share who leave", "90")
  tab.type("Length of the peak", "5")
  set_residents(tab, 1, "0")
  set_residents(tab, 2, "168")
  expect tab.has_text(css("#verdict"), "spread over at least 9 minutes.")

  tab.type("Length of the peak", "8")
  expect tab.has_text(css("#verdict"), "No option keeps up")
  tab.type("Length of the peak", "9")
  expect tab.has_text(css("#verdict"), "Residents will wait")
  expect tab.texts(css(".percent")) == ["100% of capacity"]
}

test "odd and even floors are advised when serving all floors can't keep up" {
  // Floors 1 and 2 send 45 people each. Two cars that serve both carry 84.2, and a car to each
  // floor carries 54.5 and 46.1. The zones are the same plan, and the simpler name wins the tie.
  tab = open_small_block()
  tab.type("Floors above the lobby", "2")
  set_residents(tab, 2, "")
  tab.type("Residents per floor", "45")
  tab.type("Share who leave", "100")
  expect tab.texts(css("#verdict h2")) == ["Split the cars between odd and even floors"]
  expect tab.texts(css(".best h3")) == ["Odd and even"]
  expect tab.texts(css("#card-odd_even .name")) == ["Odd floors, car A", "Even floors, car B"]
  expect tab.texts(css("#card-odd_even .percent")) == ["83% of capacity", "98% of capacity"]
}

test "an option that would strand someone or idle a car isn't offered" {
  tab = open_small_block()
  expect tab.texts(css(".unavailable")) == ["This takes residents on both odd and even floors."]
  set_residents(tab, 1, "0")
  expect tab.texts(css("#card-zones p"))
    == ["Only one floor is occupied, so there's nothing to divide."]
}

test "one car can only serve all floors" {
  tab = open_tab("/")
  tab.type("Cars before the work", "2")
  expect tab.count(
    css(".unavailable", text: "This takes at least two cars, and only one is running.")
  ) == 2
  expect tab.texts(css("#verdict .eyebrow")) == ["With 1 car of 2 running"]
  expect tab.texts(css(".choices .name")) == ["All floors, car A"]
}

test "the results follow the car that's closed in the form" {
  tab = open_tab("/")
  tab.type("Closed car", "B")
  expect tab.texts(css("#verdict h2")) == ["Divide the block above floor 21"]
  expect tab.has_text(css("#verdict"), "about 1 min 33 s on average")
  expect tab.texts(css("#verdict .cars"))
    == ["Car B is closed. Cars A and C serve floors 1–21. Cars D and E serve floors 22–40."]
  expect tab.texts(css("#card-zones .name"))
    == ["Floors 1–21, cars A and C", "Floors 22–40, cars D and E"]
}

test "cars that can't serve all floors stand idle in that option alone" {
  tab = open_with(two_low_cars())
  expect tab.texts(css("#verdict h2"))
    == ["No option keeps up. Divide the block above floor 15 to clear the queue soonest"]
  expect tab.has_text(css("#verdict"), "to 53 people.")
  expect tab.texts(css("#card-all_floors :is(.name, li.idle)"))
    == ["All floors, cars C and D", "Cars A and B stand idle."]
  expect tab.has_text(css("#card-all_floors .headline"), "to 231 people")
  expect tab.count(css("#card-zones li.idle")) == 0
}

test "a car that fits neither zone stands idle, and isn't counted as running" {
  tab = open_with(one_middle_car())
  expect tab.texts(css("#verdict :is(.eyebrow, h2, .cars)")) == [
    "With 3 cars of 5 running",
    "Divide the block above floor 15",
    "Car E is closed. Car B serves floors 1–15. Cars C and D serve floors 16–40. Car A stands idle.",
  ]
  expect tab.has_text(css("#verdict"), "about 1 min 37 s on average")
  expect tab.texts(css("#card-zones :is(.name, li.idle)"))
    == ["Floors 1–15, car B", "Floors 16–40, cars C and D", "Car A stands idle."]

  tab.type("Share who leave", "2")
  expect tab.texts(css("#verdict h2")) == ["Let cars B, C and D serve every floor"]
}
