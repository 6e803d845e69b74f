// The page itself on paper, with no dialog open. A tab isn't split into sheets and keeps its
// backgrounds, so test/paper.mjs checks those two in a PDF.
import random
import test_tabs { BrowserTab, css, open_tab }
import ../rules/block { Block, example }
import ../rules/samples { extreme_blocks, limited_block }
import ../testing/helpers { open_with, store_block }
import ../testing/limited_blocks { two_low_cars, wordy_blocks }

with test_tabs

// A sheet of A4 either way round, inside the browser's usual margins, in pixels.
const sheets = [(718, 1047), (1047, 718)]

test "the example prints with all ten columns of figures, and with its last entry" {
  set_time_limit(120s)

  (width, height) = each(sheets)
  tab = open_tab("/")
  tab.resize(width, height)
  tab.set_printing(true)
  expect tab.texts(css("#figures th")) == [
    "Serving", "Cars", "People leaving", "Room for", "People a trip", "Stops a trip",
    "Highest stop", "Round trip", "A car every", "Result",
  ]
  expect tab.texts(css("#figures tbody tr:first-child td")) == [
    "Before the work", "5", "436.8", "515.8", "10.4", "9.2", "37.0", "3 min 33 s", "43 s",
    "1 min 10 s wait",
  ]

  low_zone = tab.texts(css("#figures tbody tr:nth-child(5) td"))
  expect [low_zone[0], low_zone[6], low_zone[9]] == ["Floors 1–21", "19.8", "1 min 18 s wait"]
  for cell in tab.bounding_boxes(css("#figures td")) { expect cell.x + cell.width <= F64(width) }
  expect tab.count(css(".column > :is(.wait, .queue)")) == 39 and tab.count(css(".bar")) == 5

  (field, form) = (tab.bounding_box("One person in or out"), tab.bounding_box(css("#entries")))
  expect tab.value("One person in or out") == "1.2"
  expect field.y + field.height <= form.y + form.height
}

// Each of these has to be whole on one sheet.
const parts = "#entries, #verdict, .choices, .player, .panel:not(#job)"

// Everything that holds words or figures, apart from the buttons that paper has no use for.
const words = "main :is(h2, h3, p, li, th, td, dt, dd, .headline, .waiting, .chart, .scale, .trip-chart, .time-tick, [role=tab]), #clock, #entries :is(p, label)"

fn expect_to_print_whole(tab: BrowserTab) {
  tab.resize(1400, 900)
  on_screen = tab.texts(css(words))
  tab.set_printing(true)
  for (width, height) in sheets {
    tab.resize(width, height)
    expect tab.texts(css(words)) == on_screen
    for box in tab.bounding_boxes(css(words)) {
      expect box.x >= 0.0 and box.x + box.width <= F64(width)
    }

    for holder in ["html", parts, "article", "input", "th", "td", ".share", "[role=tab]"] {
      if tab.count(css(holder)) > 0 { expect not tab.overflows_horizontally(css(holder)) }
    }

    var bottom = tab.bounding_box(css("body")).y
    for part in tab.bounding_boxes(css(parts)) {
      expect part.y >= bottom and part.height <= F64(height)
      bottom = part.y + part.height
    }
  }

  tab.set_printing(false)
}

test "any block prints what the screen shows, with nothing cut off and no part over another" {
  set_time_limit(480s)

  var extremes = extreme_blocks(), rng = random.new(1)
  rng.shuffle(edit extremes)
  var blocks = [example(), two_low_cars()] + wordy_blocks()
  for block in extremes[..10] { blocks.push(Block { ..block, cars: rng.between(2, 10) }) }
  for _ in 0..6 { blocks.push(limited_block(edit rng)) }

  tab = open_tab("/")
  for block in blocks {
    store_block(tab, block)
    expect_to_print_whole(tab)
  }
}

test "so do the longest times, a chosen floor and an entry with many digits" {
  set_time_limit(480s)

  tab = open_with(Block {
    ..example(),
    floors: 80,
    floor_height: 6.0,
    usual_residents: 200,
    peak_percent: 100,
    peak_minutes: 120,
    cars: 3,
    capacity: each(2, 30),
    speed: 0.5,
    acceleration: 0.312345678901,
    door_opening: 15.0,
    door_closing: 15.0,
    step_time: 15.0,
  })

  tab.click(css("#divide-1"))
  expect_to_print_whole(tab)
}
