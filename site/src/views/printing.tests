// The page, the notices and the table of the whole job on paper. A tab isn't split into sheets and
// keeps its backgrounds, so test/paper.mjs checks those two in a PDF.
import random
import test_tabs { BrowserTab, css, open_tab }
import ../rules/block { Block, example }
import ../rules/landings { Landings }
import ../rules/option { Option }
import ../rules/samples { extreme_blocks, limited_block }
import ../testing/helpers { open_with, store_block }
import ../testing/limited_blocks { limited, two_low_cars, wordy_blocks }

with test_tabs

data Sheet { width: Int, height: Int }

// A sheet of A4 inside the browser's usual margins, in pixels.
const upright = Sheet { width: 718, height: 1047 }
const sheets = [upright, Sheet { width: upright.height, height: upright.width }]

fn expect_to_fit_across(tab: BrowserTab, selector: Str, sheet: Sheet) {
  for box in tab.bounding_boxes(css(selector)) {
    expect box.x >= 0.0 and box.x + box.width <= F64(sheet.width)
  }
}

fn expect_to_fit_on_one(tab: BrowserTab, selector: Str, sheet: Sheet) {
  expect_to_fit_across(tab, selector, sheet)
  for box in tab.bounding_boxes(css(selector)) {
    expect box.y >= 0.0 and box.y + box.height <= F64(sheet.height)
  }
}

test "the example prints with all ten columns of figures, and with its last entry" {
  set_time_limit(120s)

  sheet = each(sheets)
  tab = open_tab("/")
  tab.resize(sheet.width, sheet.height)
  tab.set_printing(true)
  expect tab.texts(css("#figures th")) == [
    "Serving", "Cars", "People leaving", "Room for", "People a trip", "Stops a trip",
    "Highest stop", "Round trip", "A car every", "Result",
  ]
  expect tab.texts(css("#figures tbody tr:first-child td")) == [
    "Before the work", "5", "436.8", "515.8", "10.4", "9.2", "37.0", "3 min 33 s", "43 s",
    "1 min 10 s wait",
  ]

  low_zone = tab.texts(css("#figures tbody tr:nth-child(5) td"))
  expect [low_zone[0], low_zone[6], low_zone[9]] == ["Floors 1–21", "19.8", "1 min 18 s wait"]
  expect_to_fit_across(tab, "#figures td", sheet)
  expect tab.count(css(".column > :is(.wait, .queue)")) == 39 and tab.count(css(".bar")) == 5

  (field, form) = (tab.bounding_box("One person in or out"), tab.bounding_box(css("#entries")))
  expect tab.value("One person in or out") == "1.2"
  expect field.y + field.height <= form.y + form.height
}

// Each of these has to be whole on one sheet.
const parts = "#entries, #verdict, .choices, .player, .panel:not(#job)"

// Everything that holds words or figures, apart from the buttons that paper has no use for.
const words = "main :is(h2, h3, p, li, th, td, dt, dd, .headline, .waiting, .chart, .scale, .trip-chart, .time-tick, [role=tab]), #clock, #entries :is(p, label)"

fn expect_to_print_whole(tab: BrowserTab) {
  tab.resize(1400, 900)
  on_screen = tab.texts(css(words))
  tab.set_printing(true)
  for sheet in sheets {
    tab.resize(sheet.width, sheet.height)
    expect tab.texts(css(words)) == on_screen
    expect_to_fit_across(tab, words, sheet)
    for holder in ["html", parts, "article", "input", "th", "td", ".share", "[role=tab]"] {
      if tab.count(css(holder)) > 0 { expect not tab.overflows_horizontally(css(holder)) }
    }

    var bottom = tab.bounding_box(css("body")).y
    for part in tab.bounding_boxes(css(parts)) {
      expect part.y >= bottom and part.height <= F64(sheet.height)
      bottom = part.y + part.height
    }
  }

  tab.set_printing(false)
}

test "any block prints what the screen shows, with nothing cut off and no part over another" {
  set_time_limit(480s)

  var extremes = extreme_blocks(), rng = random.new(1)
  rng.shuffle(edit extremes)
  var blocks = [example(), two_low_cars()] + wordy_blocks()
  for block in extremes[..10] { blocks.push(Block { ..block, cars: rng.between(2, 10) }) }
  for _ in 0..6 { blocks.push(limited_block(edit rng)) }

  tab = open_tab("/")
  for block in blocks {
    store_block(tab, block)
    expect_to_print_whole(tab)
  }
}

test "so do the longest times, a chosen floor and an entry with many digits" {
  set_time_limit(480s)

  tab = open_with(Block {
    ..example(),
    floors: 80,
    floor_height: 6.0,
    usual_residents: 200,
    peak_percent: 100,
    peak_minutes: 120,
    cars: 3,
    capacity: each(2, 30),
    speed: 0.5,
    acceleration: 0.312345678901,
    door_opening: 15.0,
    door_closing: 15.0,
    step_time: 15.0,
  })

  tab.click(css("#divide-1"))
  expect_to_print_whole(tab)
}

test "the notice prints on one sheet" {
  tab = open_tab("/")
  tab.resize(upright.width, upright.height)
  tab.click("Lobby notice for Low and high zones")
  tab.set_printing(true)
  expect_to_fit_on_one(tab, "body", upright)
}

test "any notice is all that's printed, and fits a sheet either way round" {
  set_time_limit(120s)

  // In the second block, car A has no doors, and takes another line to say so. With 80 floors, the
  // common floor takes one too.
  landings = each(Landings {}, Landings { lowest: 80, parity: :odd })
  tab = open_with(limited(Block { ..example(), common_floor: 25 }, [landings]))
  tab.type("Cars before the work", "10")
  tab.type("Floors above the lobby", each("2", "80"))
  for sheet in sheets {
    tab.resize(sheet.width, sheet.height)
    for option in Option.all {
      tab.click("Lobby notice for {option.title}")
      tab.set_printing(true)
      expect tab.texts(css("h1, h2, button")) == ["Which car do I take?"]
      expect_to_fit_on_one(tab, "body, .notice, .notice p", sheet)
      tab.set_printing(false)
      tab.click("Close")
    }
  }

  // With no notice open, it's the results that are printed.
  tab.set_printing(true)
  expect tab.is_visible(css("#verdict")) and tab.is_visible(css("#figures"))
}

test "the whole job's table is all that's printed, and fits a sheet of A4 either way round" {
  set_time_limit(120s)

  tab = open_with(wordy_blocks()[each(0, 1, 2)])
  rows = tab.texts(css("#job tbody tr"))
  tab.click("Print the table")
  tab.set_printing(true)
  for sheet in sheets {
    tab.resize(sheet.width, sheet.height)
    expect tab.texts(css("h1, h2, p, button")) == ["The whole job"]
    expect rows.size == 10 and tab.texts(css("tbody tr")) == rows
    expect_to_fit_on_one(tab, "body, .job-sheet, .job-sheet td", sheet)
  }
}
