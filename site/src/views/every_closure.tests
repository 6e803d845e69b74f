// The rules that must hold whichever car is closed, read back from the page on drawn blocks.
import random
import test_tabs { BrowserTab, css, open_tab }
import ../rules/block { Block, CarNumber }
import ../rules/option { Option }
import ../rules/samples { has_door, limited_block }
import ../rules/wording { letter }
import ../testing/helpers { store_block }

with test_tabs

fn text_of(tab: BrowserTab, selector: Str) -> Text { tab.texts(css(selector)).join(" ") }

fn expect_row_to_match_the_verdict(tab: BrowserTab, closed: CarNumber) {
  row = "#job tbody tr:nth-child({closed + 1})"
  expect text_of(tab, "{row} .advice") == text_of(tab, "#verdict h2")

  (result, reason) = (text_of(tab, "{row} .result"), text_of(tab, "#verdict .reason"))
  if result == "no advice" {
    expect tab.count(css("#verdict .cars, .headline, .morning")) == 0
    return
  }

  expect text_of(tab, "#verdict .cars")
    == "Car {letter(closed)} is closed. {text_of(tab, "{row} .duties")}"
  if result.strip_suffix(" wait") is some(time) {
    expect reason.starts_with("Residents will wait about {time} on average.")
  } else {
    people = result.cut(',').0.strip_prefix("queue grows ") else panic("it isn't a queue")
    expect reason.starts_with("The queue grows") and reason.contains(", {people}. There'd be none")
  }
}

// The card, the tower and the notice give each bank the same cars, which have doors at its stops.
fn expect_cars_to_fit(tab: BrowserTab, block: Block, closed: CarNumber, option: Option) {
  card = "#card-{option.name}"
  names = tab.texts(css("{card} .name"))
  if names.is_empty() { return }

  tab.click("Lobby notice for {option.title}")
  var served = List<Int>()
  for i, name in names {
    bank = if i == 0 { ".bank:not(.second)" } else { ".bank.second" }
    letters = tab.texts(css(".notice {bank} li"))
    stops = text_of(tab, ".notice {bank} p")
      .split(' ')
      .list()
      .filter_map(word => word.cut(',').0.to_int())
    served.extend(stops)
    expect name.cut_text(", car").1?.chars.list().filter(c => c is 'A'..='J').map(c => "{c}")
      == some(letters)
    expect tab.count(css("{card} svg {bank} .car")) == letters.size
    for car in 0..block.cars {
      if not letters.has(letter(car)) { continue }
      expect car != closed and stops.all(floor => has_door(block, car, floor))

      // The shafts are 16 wide, from 32.
      expect tab.count(css("{card} svg {bank} .car[transform^='translate({34 + 16 * car}.5 ']"))
        == 1
      expect tab.count(css("{card} svg {bank} .doors[x='{33 + 16 * car}']")) == stops.size + 1
    }
  }

  expect served.sorted() == block.occupied_floors()
  expect tab.attribute(css("{card} .closed"), "x1") == "{40 + 16 * closed}"
  tab.click("Close")
}

test "each row says what its verdict does, and no car is sent where it can't go" {
  set_time_limit(1920s)

  var rng = random.new(1), seen = List<Text>()
  tab = open_tab("/")
  for _ in 0..20 {
    block = Block { ..limited_block(edit rng), peak_percent: rng.between(20, 100) }
    store_block(tab, block)
    if tab.count(css("#job table")) == 0 { continue }

    rows = tab.texts(css("#job tbody tr"))
    for closed in 0..block.cars {
      tab.click("Close car {letter(closed)}")
      if tab.count(css(".column:last-child")) == 1 { tab.click(css(".column:last-child")) }
      expect tab.texts(css("#job tbody tr")) == rows
      expect_row_to_match_the_verdict(tab, closed)
      for option in Option.all { expect_cars_to_fit(tab, block, closed, option) }
    }

    seen.extend(rows)
  }

  kinds = ["cut off", "No option keeps up", " wait", "idle", "Divide"]
  expect kinds.filter(kind => not seen.any(row => row.contains(kind))) == []
}
