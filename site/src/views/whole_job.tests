import test_tabs { BrowserTab, css, open_tab }
import ../rules/block { Block, example }
import ../rules/landings { Landings }
import ../testing/helpers { no_difference, open_with, set_residents }
import ../testing/limited_blocks {
  limited, low_and_high, odd_and_even, one_middle_car, one_tall_car, three_zones, two_low_cars,
  wordy_blocks,
}

with test_tabs

fn row(tab: BrowserTab, car: Int) -> List<Text> {
  tab.texts(css("#job tbody tr:nth-child({car + 1}) :is(.advice, .duties, .result)"))
}

fn worst(tab: BrowserTab) -> List<Text> { tab.texts(css("#job tr:has(.badge) .row-link")) }

test "with no limits, one sentence replaces the table" {
  expect open_tab("/").texts(css("#job")) == [no_difference]
}

test "closing either low car brings a queue, and both are the worst" {
  tab = open_with(low_and_high())
  expect tab.texts(css("#job .row-link")) == ["Car A", "Car B", "Car C", "Car D", "Car E"]
  expect row(tab, 0)[..2] == [
    "No option keeps up. Divide the block above floor 20 to clear the queue soonest",
    "Car B serves floors 1–20. Cars C, D and E serve floors 21–40.",
  ]

  // One low car carries 135 of the 224 who leave in 30 minutes, so the other 89 take nearly 20.
  expect row(tab, 0)[2].starts_with("queue grows to 89 people, and takes 19 min ")
  expect row(tab, 1)[2] == row(tab, 0)[2]
  expect row(tab, 4) == [
    "Divide the block above floor 20",
    "Cars A and B serve floors 1–20. Cars C and D serve floors 21–40.",
    "1 min 35 s wait",
  ]
  expect worst(tab) == ["Car A", "Car B"]
}

test "picking a row closes that car" {
  tab = open_with(two_low_cars())
  expect worst(tab) == ["Car C", "Car D", "Car E"]
  expect tab.texts(css("#job [aria-current=true]")) == ["Car E"]
  tab.click("Close car A")
  expect tab.value("Closed car") == "0" and tab.texts(css("#job [aria-current=true]")) == ["Car A"]
  expect tab.texts(css("#verdict :is(h2, .cars)")) == [
    "Divide the block above floor 12",
    "Car A is closed. Car B serves floors 1–12. Cars C, D and E serve floors 13–40.",
  ]
  expect tab.has_text(css("#verdict"), "about 1 min 35 s on average")
}

test "no row is the worst when they all tie" {
  (block, result) = each((odd_and_even(), "1 min 35 s wait"), (three_zones(), "no advice"))
  tab = open_with(block)
  expect tab.texts(css("#job .result")) == List.filled(block.cars, "{result}")
  expect worst(tab) == []
}

test "the table stays when floors are cut off, and goes when they're empty" {
  tab = open_with(one_tall_car())
  expect row(tab, 4) == ["Floors 39 and 40 are cut off, with 64 residents", "no advice"]
  expect worst(tab) == ["Car E"]
  expect row(tab, 0) == [
    "Divide the block above floor 30",
    "Cars B, C and D serve floors 1–30. Car E serves floors 31–40.",
    "1 min 38 s wait",
  ]

  for floor in [39, 40] { set_residents(tab, floor, "0") }
  expect tab.texts(css("#job")) == [no_difference]
}

test "a row names an idle car, and ignores a chosen floor" {
  tab = open_with(one_middle_car())
  tab.click(css("#divide-5"))
  expect [row(tab, 0)[0], row(tab, 0)[2]] == ["Divide the block above floor 11", "1 min 6 s wait"]
  expect row(tab, 4) == [
    "Divide the block above floor 15",
    "Car B serves floors 1–15. Cars C and D serve floors 16–40. Car A stands idle.",
    "1 min 37 s wait",
  ]
  expect worst(tab) == ["Car B", "Car C", "Car D", "Car E"]
}

test "every row that ties for worst is marked, on screen and on the sheet" {
  set_time_limit(120s)

  (low, high) = (Landings { highest: 20 }, Landings { lowest: 21 })
  crowded = Block { ..example(), cars: 8, usual_residents: 60 }
  (block, letters, result) = each(
    (limited(example(), [Landings { lowest: 10, highest: 30 }]), "BCDE", "72 people"),
    (
      limited(crowded, [low, low, high, Landings { parity: :odd }]),
      "ABEFGH",
      "79 people, and takes 5 min 48 s to clear",
    ),
  )

  tab = open_with(block)
  cars = letters.chars.list().map(letter => "Car {letter}")
  expect worst(tab) == cars
  expect tab.texts(css("#job tr:has(.badge) .result")).all(it => it.contains(result))
  tab.click("Print the table")
  expect tab.texts(css(".job-sheet tr:has(.badge) b")) == cars
}

test "no part of a row is cut off at any width, and a phone has them one above another" {
  set_time_limit(120s)

  tab = open_with(each(two_low_cars(), wordy_blocks()[1]))
  for width in [320, 390, 768, 769, 1000, 1400] {
    tab.resize(width, 800)
    expect not tab.overflows_horizontally(css("html"))
    cells = ["1", "2", "3"].map(at => css("#job tbody tr:nth-child(3) td:nth-child({at})"))
    expect not cells.any(cell => tab.overflows_horizontally(cell))

    (advice, result) = (tab.bounding_box(cells[1]), tab.bounding_box(cells[2]))
    expect result.x + result.width <= F64(width)
    if width <= 390 { expect result.y >= advice.y + advice.height }
  }
}

test "a click anywhere on a row picks it" {
  tab = open_with(two_low_cars())
  tab.resize(each(390, 1280), 2400)
  box = tab.bounding_box(css("#job tbody tr:nth-child(2)"))
  tab.point_at(css("#job tbody tr:nth-child(2)"), box.width - 20.0, box.height - 10.0)
  tab.pointer_down()
  tab.pointer_up()
  expect tab.has_text(css("#verdict"), "Car B is closed.")
}
