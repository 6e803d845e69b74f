// What the page says when an option can't be run, or none can.
import test_tabs { BrowserTab, css, open_tab }
import ../rules/block { Block, example }
import ../rules/landings { Landings }
import ../testing/helpers { limits, open_with, set_landings, set_residents }
import ../testing/limited_blocks { limited, low_and_high, odd_and_even, one_tall_car, three_zones }

with test_tabs

fn verdict(tab: BrowserTab) -> List<Text> { tab.texts(css("#verdict > *")) }

fn expect_no_advice(tab: BrowserTab) {
  expect tab.count(css(".unavailable")) == 3
  expect tab.count(
    css(".headline, .morning, .choices button, .player, #dividing, #trips, #figures")
  ) == 0
}

test "low cars and high cars can only be run as zones, and were before the work" {
  tab = open_with(low_and_high())
  expect verdict(tab) == [
    "With 4 cars of 5 running",
    "Divide the block above floor 20",
    "Residents will wait about 1 min 35 s on average. Those on floors 1–20 wait 1 min 8 s, and those on floors 21–40 wait 2 min 4 s. Before the work, the best option is to divide the block above floor 20, and the wait is 1 min 12 s.",
    "Demand from floors 21–40 is at 96% of capacity, so a slightly busier morning could bring a growing queue.",
    "Car E is closed. Cars A and B serve floors 1–20. Cars C and D serve floors 21–40.",
  ]
  expect tab.texts(css(".unavailable")) == [
    "No working car opens on every occupied floor.",
    "No working car opens on all of the odd floors, or on all of the even floors.",
  ]
  expect tab.texts(css("#figures td:first-child .figure")) == [
    "Before the work, floors 1–20",
    "Before the work, floors 21–40",
    "Floors 1–20",
    "Floors 21–40",
  ]
}

test "odd cars and even cars can only be run as odd and even" {
  tab = open_with(odd_and_even())
  expect tab.texts(css(".headline strong")) == ["1 min 35 s"]
  expect tab.texts(css(".best h3")) == ["Odd and even"]
  expect tab.texts(css("#card-zones .unavailable"))
    == ["No dividing floor gives each zone a working car that opens on all of its floors."]
  expect verdict(tab)[2].ends_with(
    "the best option is to split the cars between odd and even floors, and the wait is 1 min 16 s."
  )
}

test "the card says which bank has no car, or that they'd need the same one" {
  (odd, low) = (Landings { parity: :odd }, Landings { highest: 10 })
  tab = open_with(limited(Block { ..example(), cars: 3 }, [odd, low]))
  expect tab.texts(css("#card-odd_even .unavailable"))
    == ["No working car opens on all of the even floors."]
  tab.type("Closed car", "A")
  expect tab.texts(css("#card-odd_even .unavailable"))
    == ["Only car C fits the odd or the even floors, and each needs a car of its own."]
}

test "floors that are cut off are named, and there's no advice until they're empty" {
  tab = open_with(one_tall_car())
  expect verdict(tab)[..2]
    == ["With car E closed", "Floors 39 and 40 are cut off, with 64 residents"]
  expect verdict(tab)[2].starts_with("No working car opens there. Before the work, the best option")
  expect_no_advice(tab)

  set_residents(tab, 39, "0")
  expect verdict(tab)[1] == "Floor 40 is cut off, with 32 residents"
  set_residents(tab, 40, "0")
  expect tab.count(css(".unavailable")) == 0
  expect tab.has_text(css("#verdict"), "With all 5 cars serving every floor")
}

test "an even car and a low one cut off the higher odd floors, and the card says why" {
  tab = open_tab("/")
  tab.type("Cars before the work", "3")
  set_landings(tab, [("Floors of car A", "Even floors"), ("Highest landing of car B", "10")])
  expect limits(tab) == "Car A opens on even floors. Car B opens on floors up to 10."
  expect verdict(tab)[1]
    == "Floors 11, 13, 15, 17, 19, 21, 23, 27, 29, 31, 33, 35, 37 and 39 are cut off, with 448 residents"
  expect tab.texts(css("#card-odd_even .unavailable"))
    == ["No working car opens on all of the odd floors."]
}

test "three zones fit no option, whichever car is closed, or with none closed" {
  tab = open_with(three_zones())
  for letter in ["A", "B", "C", "D", "E", "F"] {
    tab.type("Closed car", letter)
    expect verdict(tab) == [
      "With car {letter} closed",
      "The landings fit none of the three options",
      "Every occupied floor has a working car, but this page doesn't plan for three or more zones.",
    ]
    expect_no_advice(tab)
  }
}

test "a notice goes when the car that's picked on it leaves no advice" {
  tab = open_with(one_tall_car())
  tab.type("Closed car", "A")
  tab.click("Lobby notice for Low and high zones")
  tab.type(css(".notice select"), "E")
  expect tab.count(css(".notice")) == 0
  expect_no_advice(tab)
  tab.type("Closed car", "A")
  expect tab.count(css(".notice")) == 0 and tab.count(css(".best")) > 0
}
