import random
import test_tabs { css, open_tab, role }
import ./rules/block { Block, example }
import ./rules/landings { Landings }
import ./rules/samples { extreme_blocks }
import ./testing/helpers { open_with, store_block }
import ./testing/limited_blocks { limited }

with test_tabs

test "the largest block is worked out, and fits a phone" {
  set_time_limit(120s)

  tab = open_tab("/")
  tab.resize(360, 740)
  expect not tab.overflows_horizontally(css("html"))
  tab.type("Residents per floor", "200")
  tab.type("Share who leave", "100")
  tab.type("Length of the peak", "120")
  tab.type("Cars before the work", "10")
  tab.type("People who fit in a car", "30")
  tab.type("Floors above the lobby", "80")
  expect tab.count(css(".column")) == 79 and tab.count(css(".car")) == 27
  expect tab.count(css(".headline.queue")) == 3
  expect not tab.overflows_horizontally(css("html"))
}

test "the whole job is worked out for 80 floors and ten different cars" {
  set_time_limit(120s)

  landings = List.filled_by(10, car => {
    if car < 5 { Landings { highest: 80 - car } } else { Landings { lowest: car - 3 } }
  })

  tab = open_with(limited(Block { ..example(), floors: 80, cars: 10, capacity: 30 }, landings))
  tab.type("Full speed", "3")
  expect tab.count(css("#job .duties")) == 10 and tab.count(css(".column")) == 79
}

test "the smallest block is worked out" {
  tab = open_tab("/")
  tab.type("Floors above the lobby", "1")
  tab.type("Residents per floor", "1")
  tab.type("Share who leave", "1")

  // That's the 3.7 seconds that a car takes to climb one floor.
  expect tab.texts(css(".headline strong")) == ["4 s"]
  expect tab.count(css("#dividing")) == 0
}

test "an extreme block is drawn in full, with a number wherever one belongs" {
  set_time_limit(120s)

  var blocks = extreme_blocks(), rng = random.new(2027)
  rng.shuffle(edit blocks)
  tab = open_tab("/")
  for i, block in blocks[..18] {
    cars = 2 + i % 9
    store_block(tab, Block { ..block, cars })
    tab.type("Time into the peak", "{rng.below(300)}")
    expect tab.count(css("#card-all_floors .car")) == cars - 1
    expect tab.count(css(".trip-chart svg")) == 1 and tab.count(role(:alert)) == 0
    expect tab.count(css(`[points*="NaN"], [style*="NaN"], [transform*="NaN"]`)) == 0
    expect not tab.has_text(css("main"), "NaN")
  }
}

test "clicking and typing at random breaks nothing" {
  set_time_limit(120s)

  tab = open_tab("/")
  tab.set_frame_rate(2)
  tab.type("Floors above the lobby", "8")
  tab.run_random_steps(80)
}
