import random
import test_tabs { css, open_tab, role }
import ./rules/block { Block, example }
import ./rules/landings { Landings }
import ./rules/samples { extreme_blocks }
import ./testing/helpers { open_with, read_notice, store_block }
import ./testing/limited_blocks { limited }

with test_tabs

test "the example in README.md runs as it's shown" {
  tab = open_tab("/")
  tab.type("Floors above the lobby", "30")
  tab.type("Residents per floor", "48")
  tab.type("Common floor", "25")
  tab.type("Closed car", "B")
  expect tab.texts(css("#verdict > :not(.eyebrow)")) == [
    "Divide the block above floor 15",
    "Residents will wait about 1 min 18 s on average. Those on floors 1–15 wait 1 min 1 s, and those on floors 16–30 wait 1 min 36 s. With all 5 cars serving every floor, the wait is 59 s.",
    "Demand from floors 16–30 is at 91% of capacity, so a slightly busier morning could bring a growing queue.",
    "Car B is closed. Cars A and C serve floors 1–15. Cars D and E serve floors 16–30.",
  ]
  expect read_notice(tab, :zones, "h2, h3, p, ul") == [
    "Which car do I take?",
    "Car B is closed while it's being replaced.",
    "Floors 1–15",
    "A C",
    "Stops at G, 1, 2, 3, 4, 5, 6, 7, 8, 9, 10, 11, 12, 13, 14, 15, 25",
    "Floors 16–30",
    "D E",
    "Stops at G, 16, 17, 18, 19, 20, 21, 22, 23, 24, 25, 26, 27, 28, 29, 30",
    "For floor 25, take car A, C, D or E.",
    "Please allow extra time in the morning. Thank you for your patience.",
  ]
}

test "the largest block is worked out, and fits a phone" {
  set_time_limit(120s)

  tab = open_tab("/")
  tab.resize(360, 740)
  expect not tab.overflows_horizontally(css("html"))
  tab.type("Residents per floor", "200")
  tab.type("Share who leave", "100")
  tab.type("Length of the peak", "120")
  tab.type("Cars before the work", "10")
  tab.type("People who fit in a car", "30")
  tab.type("Floors above the lobby", "80")
  expect tab.count(css(".column")) == 79 and tab.count(css(".car")) == 27
  expect tab.count(css(".headline.queue")) == 3
  expect not tab.overflows_horizontally(css("html"))
}

test "the whole job is worked out for 80 floors and ten different cars" {
  set_time_limit(120s)

  landings = List.filled_by(10, car => {
    if car < 5 { Landings { highest: 80 - car } } else { Landings { lowest: car - 3 } }
  })

  tab = open_with(limited(Block { ..example(), floors: 80, cars: 10, capacity: 30 }, landings))
  tab.type("Full speed", "3")
  expect tab.count(css("#job .duties")) == 10 and tab.count(css(".column")) == 79
}

test "the smallest block is worked out" {
  tab = open_tab("/")
  tab.type("Floors above the lobby", "1")
  tab.type("Residents per floor", "1")
  tab.type("Share who leave", "1")

  // That's the 3.7 seconds that a car takes to climb one floor.
  expect tab.texts(css(".headline strong")) == ["4 s"]
  expect tab.count(css("#dividing")) == 0
}

test "an extreme block is drawn in full, with a number wherever one belongs" {
  set_time_limit(120s)

  var blocks = extreme_blocks(), rng = random.new(2027)
  rng.shuffle(edit blocks)
  tab = open_tab("/")
  for i, block in blocks[..18] {
    cars = 2 + i % 9
    store_block(tab, Block { ..block, cars })
    tab.type("Time into the peak", "{rng.below(300)}")
    expect tab.count(css("#card-all_floors .car")) == cars - 1
    expect tab.count(css(".trip-chart svg")) == 1 and tab.count(role(:alert)) == 0
    expect tab.count(css(`[points*="NaN"], [style*="NaN"], [transform*="NaN"]`)) == 0
    expect not tab.has_text(css("main"), "NaN")
  }
}

test "clicking and typing at random breaks nothing" {
  set_time_limit(120s)

  tab = open_tab("/")
  tab.set_frame_rate(2)
  tab.type("Floors above the lobby", "8")
  tab.run_random_steps(80)
}
