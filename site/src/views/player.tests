import test_tabs { BrowserTab, css, open_tab, wait }
import ../rules/block { Block, example }
import ../rules/morning
import ../testing/by_hand { open_small_block }
import ../testing/helpers { open_with, set_residents }
import ../testing/limited_blocks { low_and_high, one_middle_car }

with test_tabs

fn clock(tab: BrowserTab) -> Text { tab.texts(css("#clock"))[0] }

fn waiting(tab: BrowserTab) -> List<Int> {
  tab.texts(css(".waiting b")).map(text => text.to_int() else panic("it isn't a number"))
}

test "a morning plays from its start, pauses, goes faster, and stops at its end" {
  tab = open_small_block()
  tab.set_frame_rate(5)
  expect clock(tab) == "10:00 of 10 min"
  tab.click("Play a morning")
  wait(5s)
  tab.click("Pause")
  paused = clock(tab)
  expect paused.starts_with("1:1")
  wait(5s)
  expect clock(tab) == paused

  tab.click("60×")
  tab.click("Play a morning")
  wait(10s)
  expect clock(tab) == "10:00 of 10 min" and tab.is_visible("Play a morning")
}

test "moving the slider pauses, and a shorter peak keeps the time inside it" {
  tab = open_tab("/")
  tab.click("Play a morning")
  tab.type("Time into the peak", "1200")
  wait(1s)
  expect clock(tab) == "20:00 of 30 min"
  tab.type("Length of the peak", "15")
  expect clock(tab) == "10:00 of 15 min"
}

test "before any car has arrived, everyone who has called is waiting in every tower" {
  tab = open_tab("/")
  tab.type("Full speed", "0.5")
  tab.type("Share who leave", "100")
  tab.type("Time into the peak", "5")
  called = morning.calls(Block { ..example(), peak_percent: 100 }, 1).count(call => call.at <= 5.0)
  expect called > 0 and waiting(tab) == [called, called, called]
}

test "a tower has a dot for each person waiting, and a car in each working shaft" {
  tab = open_tab("/")
  for i, card in ["all_floors", "odd_even", "zones"] {
    expect tab.count(css("#card-{card} .person")) == waiting(tab)[i]
    expect tab.count(css("#card-{card} .car")) == 4
  }

  expect tab.count(css("#card-zones .second .landing")) == 18
  expect waiting(tab)[0] > waiting(tab)[2]
}

test "each zone's car is drawn in its own shaft, at its own floors" {
  tab = open_small_block()
  tab.type("Residents per floor", "200")

  // The shafts are 16 wide and the floors 26 high, and the lobby's floor is at 346.
  var lows = List<F64>(), highs = List<F64>()
  for second in 60..100 by 3 {
    tab.type("Time into the peak", "{second}")
    lows.push(floor_of(tab, ".bank:not(.second)", "34.5"))
    highs.push(floor_of(tab, ".second", "50.5"))
  }

  expect (lows.min(), lows.max()) == (some(0.0), some(1.0))
  expect (highs.min(), highs.max()) == (some(0.0), some(3.0))
}

test "people and landings are drawn at their own floor's label, and the last shaft is closed" {
  tab = open_small_block()
  set_residents(tab, 1, "0")
  tab.type("Residents per floor", "200")
  tab.type("Share who leave", "100")

  // Floor 3 runs from 242 down to 268, and the third shaft from 64 across to 80.
  expect tab.attribute(css(".storey", text: "3"), "y") == "255"
  expect tab.attribute(css(".landing"), "y") == "242.5"
  expect tab.count(css(".person")) > 0 and tab.count(css(`.person:not([cy="255"])`)) == 0
  expect tab.attribute(css(".closed"), "x1") == "72"
}

test "each car is in the shaft under its letter, whether it's running, idle or closed" {
  tab = open_with(one_middle_car())
  tab.type("Closed car", "C")

  // The shafts' middles are at 40, 56, 72, 88 and 104, and a car starts 5.5 to the left of its own.
  expect tab.attribute(css("#card-zones .letter", text: "C"), "x") == "72"
  expect tab.attribute(css("#card-zones .closed"), "x1") == "72"
  for (selector, lefts) in [
    (".idle", ["34.5"][..]),
    (".bank:not(.second)", ["50.5"][..]),
    (".second", ["82.5", "98.5"][..]),
  ] {
    expect tab.count(css("#card-zones {selector} .car")) == lefts.size
    for x in lefts {
      expect tab.count(css("#card-zones {selector} .car[transform^='translate({x} ']")) == 1
    }
  }

  // Cars D and E have doors in the lobby and on the 24 occupied floors above 15, and A has none.
  expect ["33", "49", "65", "81", "97"].map(x => tab.count(css("#card-zones .doors[x='{x}']")))
    == [0, 16, 0, 25, 25]
}

fn floor_of(tab: BrowserTab, bank: Str, x: Str) -> F64 {
  transform = tab.attribute(css("#card-zones {bank} .car"), "transform") else ""
  y = transform.strip_prefix("translate({x} ")?.strip_suffix(")")?.to_float()
    else panic("wrong shaft")
  (346.0 - y) / 26.0
}

test "a crowd that doesn't fit on its landing is counted" {
  tab = open_small_block()
  set_residents(tab, 1, "0")
  tab.type("Residents per floor", "200")
  tab.type("Share who leave", "100")
  dots = tab.count(css(".person"))
  expect tab.texts(css(".more")) == ["+{waiting(tab)[0] - dots}"]

  // Of the 200 who leave, the cars carry 80, give or take a load each.
  expect 116 <= waiting(tab)[0] <= 124

  // The queue is at its longest as the peak ends, which is the top right of its chart.
  points = tab.attribute(css(".queue-chart polygon"), "points") else ""
  expect points.starts_with("0,100 0.0,100.0 ") and points.ends_with(" 100.0,0.0 100,100")
}

test "each chart ends at its own tower's queue, on a scale that they share" {
  tab = open_tab("/")
  tab.type("Share who leave", "100")
  counts = waiting(tab)
  longest = F64(counts.max() else 0)
  for i, card in ["all_floors", "odd_even", "zones"] {
    y = 100.0 - 100.0 * F64(counts[i]) / longest
    points = tab.attribute(css("#card-{card} polygon"), "points") else ""
    expect points.ends_with(" 100.0,{y.to_fixed(1)} 100,100")
  }
}

test "a car is drawn empty on its way up, and full on its way down" {
  tab = open_small_block()
  tab.type("Residents per floor", "200")
  var heights = List<Text>()
  for second in 300..330 by 5 {
    tab.type("Time into the peak", "{second}")
    heights.push(tab.attribute(css("#card-zones .second .load"), "height") else "")
  }

  expect Set.of(heights).size == 2 and heights.has("0") and heights.has("24")
}

test "another morning has other people, and the same estimates" {
  tab = open_tab("/")
  (before, estimates) = (waiting(tab), tab.texts(css(".headline")))
  tab.click("Another morning")
  expect waiting(tab) != before and tab.texts(css(".headline")) == estimates
}

test "the block can be changed, or emptied, while a morning plays" {
  tab = open_tab("/")
  tab.set_frame_rate(5)
  tab.click("Play a morning")
  wait(3s)
  tab.type("Floors above the lobby", "2")
  tab.type("Cars before the work", "2")
  wait(1s)
  expect tab.count(css(".car")) == 1
  tab.type("Residents per floor", "0")
  wait(1s)
  tab.type("Residents per floor", "9")
  expect tab.count(css(".landing")) == 2
}

fn expect_towers_clear_of_the_bar(tab: BrowserTab, height: Int) {
  bar = tab.bounding_box(css(".player"))
  boxes = tab.bounding_boxes(css(".morning > svg, .queue-chart"))
  expect boxes.size == 6 and bar.y + bar.height <= F64(height) + 0.5
  for box in boxes { expect box.y >= 0.0 and box.y + box.height <= bar.y }
}

test "Play leaves the towers and their charts in view on a laptop, clear of the bar" {
  tab = open_tab("/")
  tab.resize(1280, 800)
  tab.set_frame_rate(2)
  before = tab.bounding_box(css(".play"))
  tab.click("Play a morning")
  wait(1s)
  expect_towers_clear_of_the_bar(tab, 800)

  // Pause is still under the pointer.
  expect tab.bounding_box(css(".play")).y.is_near(before.y, 2.0)
}

test "Play shows the towers and charts wherever they're side by side, from any scroll" {
  set_time_limit(120s)

  (width, height) = each((640, 900), (768, 1024), (1024, 640), (1280, 800), (1440, 700))
  tab = open_tab("/")
  tab.resize(width, height)
  tab.set_frame_rate(2)

  // This has the longest kind of verdict.
  tab.type("Share who leave", "39")
  for distance in [-2000.0, 500.0] {
    tab.scroll_by(css("html"), 0.0, distance)
    tab.click("Play a morning")
    wait(1s)
    expect_towers_clear_of_the_bar(tab, height)
    tab.click("Pause")
  }
}

test "on a phone, Play stays with the tower that's in view" {
  tab = open_tab("/")
  tab.resize(390, 800)
  tab.set_frame_rate(2)
  tab.scroll_by(css("html"), 0.0, tab.bounding_box(css("#card-zones")).y)
  before = tab.bounding_box(css("#card-zones"))
  tab.click("Play a morning")
  wait(1s)
  expect before.y.is_near(0.0, 1.0) and tab.bounding_box(css("#card-zones")) == before
}

test "Play shows the one tower that there is, when serving all floors is withheld" {
  tab = open_with(low_and_high())
  tab.resize(1280, 640)
  tab.set_frame_rate(2)
  tab.click("Play a morning")
  wait(1s)
  tower = tab.bounding_box(css(".morning"))
  expect tower.y >= 0.0 and tower.y + tower.height <= tab.bounding_box(css(".player")).y
}
