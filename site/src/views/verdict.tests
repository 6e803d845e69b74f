import random { Rng }
import test_tabs { BrowserTab, css, open_tab }
import ../rules/block { Block, Residents }
import ../rules/plan { make }
import ../rules/samples { car_a, simple_block }
import ../testing/by_hand { open_small_block }
import ../testing/helpers { figures_for, open_with, set_residents, store_block }
import ../testing/limited_blocks { one_middle_car, two_low_cars }

with test_tabs

fn heading(tab: BrowserTab) -> Text { tab.texts(css("#verdict h2"))[0] }

fn reason(tab: BrowserTab) -> Text { tab.texts(css("#verdict .reason"))[0] }

fn warnings(tab: BrowserTab) -> List<Text> { tab.texts(css("#verdict .caution")) }

test "the verdict gives the advice, its wait, and the wait before the work" {
  tab = open_small_block()
  expect heading(tab) == "Let every car serve every floor"
  expect tab.texts(css("#verdict .reason")) == [
    "Residents will wait about 12 s on average. With all 3 cars serving every floor, the wait is 9 s.",
  ]
}

test "cars at just 100% of capacity keep up, and beat a queue" {
  // 80 people leave, and two cars carry 76.19. Floor 3's own car carries just its 40.
  tab = open_small_block()
  tab.type("Share who leave", "100")
  expect tab.count(css("#verdict.overloaded")) == 0
  expect heading(tab) == "Divide the block above floor 1"
}

test "odd and even floors are advised when serving all floors can't keep up" {
  // Floors 1 and 2 send 45 people each. Two cars that serve both carry 84.2, and a car to each
  // floor carries 54.5 and 46.1. The zones are the same plan, and the simpler name wins the tie.
  tab = open_small_block()
  tab.type("Floors above the lobby", "2")
  set_residents(tab, 2, "")
  tab.type("Residents per floor", "45")
  tab.type("Share who leave", "100")
  expect tab.texts(css("#verdict h2")) == ["Split the cars between odd and even floors"]
  expect tab.texts(css(".best h3")) == ["Odd and even"]
  expect tab.texts(css("#card-odd_even .name")) == ["Odd floors, car A", "Even floors, car B"]
  expect tab.texts(css("#card-odd_even .percent")) == ["83% of capacity", "98% of capacity"]
}

test "the results follow the car that's closed in the form" {
  tab = open_tab("/")
  tab.type("Closed car", "B")
  expect tab.texts(css("#verdict h2")) == ["Divide the block above floor 21"]
  expect tab.has_text(css("#verdict"), "about 1 min 33 s on average")
  expect tab.texts(css("#verdict .cars"))
    == ["Car B is closed. Cars A and C serve floors 1–21. Cars D and E serve floors 22–40."]
  expect tab.texts(css("#card-zones .name"))
    == ["Floors 1–21, cars A and C", "Floors 22–40, cars D and E"]
}

test "a car that fits neither zone stands idle, and isn't counted as running" {
  tab = open_with(one_middle_car())
  expect tab.texts(css("#verdict :is(.eyebrow, h2, .cars)")) == [
    "With 3 cars of 5 running",
    "Divide the block above floor 15",
    "Car E is closed. Car B serves floors 1–15. Cars C and D serve floors 16–40. Car A stands idle.",
  ]
  expect tab.has_text(css("#verdict"), "about 1 min 37 s on average")
  expect tab.texts(css("#card-zones :is(.name, li.idle)"))
    == ["Floors 1–15, car B", "Floors 16–40, cars C and D", "Car A stands idle."]

  tab.type("Share who leave", "2")
  expect tab.texts(css("#verdict h2")) == ["Let cars B, C and D serve every floor"]
}

// Most people live on the three lowest floors.
fn open_uneven_block() -> BrowserTab {
  tab = open_tab("/")
  tab.type("Residents per floor", "4")
  for floor in 1..=3 { set_residents(tab, floor, "200") }
  tab.type("Share who leave", "50")
  tab
}

test "a short average doesn't hide a zone that waits much longer" {
  tab = open_uneven_block()
  expect heading(tab) == "Divide the block above floor 17"
  expect reason(tab).starts_with(
    "Residents will wait about 27 s on average. Those on floors 1–17 wait 19 s, and those on floors 18–40 wait 1 min 20 s."
  )
  expect reason(tab).contains("Serving all floors is about as good, at 30 s.")
  expect warnings(tab) == []
}

test "the verdict warns of a zone that's above 90% of capacity, and not of one that's at it" {
  tab = open_tab("/")
  tab.type("Share who leave", "39")
  expect heading(tab) == "Divide the block above floor 21"
  expect reason(tab).starts_with(
    "Residents will wait about 2 min 2 s on average. Those on floors 1–21 wait 1 min 45 s, and those on floors 22–40 wait 2 min 21 s."
  )
  expect warnings(tab) == [
    "Demand from floors 22–40 is at 100% of capacity, so a slightly busier morning could bring a growing queue.",
  ]

  tab.type("Share who leave", "35")
  expect tab.texts(css(".best .percent")) == ["89% of capacity", "90% of capacity"]
  expect warnings(tab) == []
}

test "it warns when the one car that's left is nearly full" {
  tab = open_tab("/")
  tab.type("Cars before the work", "2")
  expect tab.texts(css("#verdict .eyebrow")) == ["With 1 car of 2 running"]
  tab.type("Share who leave", "8")
  expect heading(tab) == "Let every car serve every floor"
  expect reason(tab).starts_with("Residents will wait about 2 min 52 s on average. With both")
  expect warnings(tab) == [
    "Demand from all floors is at 97% of capacity, so a slightly busier morning could bring a growing queue.",
  ]
}

test "two cars are both, and more are all" {
  set_time_limit(120s)

  tab = open_tab("/")
  tab.type("Cars before the work", "2")
  expect reason(tab)
    .ends_with("With both cars serving every floor, a queue already grows to 231 people.")

  for cars in 3..=10 {
    tab.type("Cars before the work", "{cars}")
    expect reason(tab).contains("With all {cars} cars serving every floor,")
  }
}

test "of two banks that are shown as equally full, it names the first" {
  // Floor 1 sends 51 people to a car that carries 54.54, and floor 3 sends 37.5 to one that
  // carries 40.
  tab = open_small_block()
  set_residents(tab, 1, "102")
  set_residents(tab, 3, "75")
  expect tab.texts(css(".best .percent")) == ["94% of capacity", "94% of capacity"]
  expect warnings(tab)[0].starts_with("Demand from floor 1 is at 94% of capacity")
}

test "it doesn't warn of an option that isn't advised" {
  tab = open_tab("/")
  tab.type("Share who leave", "30")
  expect tab.texts(css("#card-all_floors .percent")) == ["91% of capacity"]
  expect warnings(tab) == []
}

test "zones that gain one second are still advised, but serving all floors is about as good" {
  tab = open_tab("/")
  tab.type("Share who leave", "25")
  expect heading(tab) == "Divide the block above floor 11"
  expect tab.texts(css(".best h3")) == ["Low and high zones"]
  expect reason(tab).starts_with("Residents will wait about 1 min 6 s on average.")
  expect reason(tab).contains("Serving all floors is about as good, at 1 min 7 s.")
}

test "serving all floors isn't about as good when it's six seconds slower" {
  tab = open_tab("/")
  tab.type("Share who leave", "30")
  expect tab.texts(css("#card-zones strong")) == ["1 min 17 s"]
  expect tab.texts(css("#card-all_floors strong")) == ["1 min 23 s"]
  expect not reason(tab).contains("about as good")
}

test "five seconds slower goes by the whole seconds that are shown" {
  // The waits are 77.07 and 82.43 seconds.
  tab = open_tab("/")
  tab.type("Share who leave", "29")
  tab.type("Residents per floor", "33")
  expect tab.texts(css("#card-zones strong")) == ["1 min 17 s"]
  expect reason(tab).contains("Serving all floors is about as good, at 1 min 22 s.")
}

test "an overloaded verdict names the queue, and gives no bank's wait and no warning" {
  tab = open_tab("/")
  tab.type("Share who leave", "60")
  expect reason(tab).starts_with(
    "The queue grows by 8.6 people a minute, to 259 people. There'd be none if departures were spread over at least 47 minutes."
  )
  expect not reason(tab).contains("wait") and warnings(tab) == []
}

test "when nothing keeps up, the verdict says how long the peak would have to be" {
  tab = open_small_block()
  tab.type("Share who leave", "100")
  tab.type("Residents per floor", "70")

  // The zones leave 15.46 and 30 behind, and floor 3 needs 17.5 minutes where all floors
  // would need 18.4. Three cars carry 114.28.
  expect tab.texts(css("#verdict h2"))
    == ["No option keeps up. Divide the block above floor 1 to clear the queue soonest"]
  expect tab.has_text(css("#verdict"), "The queue grows by 4.5 people a minute, to 46 people.")
  expect tab.has_text(css("#verdict"), "spread over at least 18 minutes.")
  expect tab.has_text(css("#verdict"), "a queue already grows to 26 people.")
  expect tab.count(css("#verdict.overloaded")) == 1
  expect tab.has_text(css("#card-zones"), "It takes 8 min more to clear.")
  expect tab.has_text(css("#card-all_floors"), "It takes 9 min more to clear.")

  tab.type("Length of the peak", "18")
  expect tab.has_text(css("#verdict"), "Residents will wait")
}

test "a peak that's only just long enough leaves no queue" {
  // 151.2 people leave floor 2, and the one car carries 14 of them every 50 seconds.
  tab = open_small_block()
  tab.type("Floors above the lobby", "2")
  tab.type("Cars before the work", "2")
  tab.type("People who fit in a car", "14")
  tab.type("Share who leave", "90")
  tab.type("Length of the peak", "5")
  set_residents(tab, 1, "0")
  set_residents(tab, 2, "168")
  expect tab.has_text(css("#verdict"), "spread over at least 9 minutes.")

  tab.type("Length of the peak", "8")
  expect tab.has_text(css("#verdict"), "No option keeps up")
  tab.type("Length of the peak", "9")
  expect tab.has_text(css("#verdict"), "Residents will wait")
  expect tab.texts(css(".percent")) == ["100% of capacity"]
}

test "when the landings leave no option that keeps up, the verdict still advises one" {
  tab = open_with(two_low_cars())
  expect heading(tab)
    == "No option keeps up. Divide the block above floor 15 to clear the queue soonest"
  expect tab.has_text(css("#verdict"), "to 53 people.")
}

// A short, uneven block, in which serving all floors takes from about 75% to 115% of capacity.
fn drawn_block(edit rng: Rng) -> Block {
  layout: List<Residents> =
    List.filled_by(rng.between(2, 10), _ => 10 + rng.below(2) * rng.below(150))
  block = Block {
    ..simple_block(layout),
    cars: rng.between(2, 6),
    capacity: rng.between(4, 10),
    peak_percent: 100,
  }

  all_floors = make(block, :all_floors, car_a) else panic("nobody lives there")
  share = 100 * rng.between(75, 115) / all_floors.banks[0].percent_full()
  Block { ..block, peak_percent: share.clamp(1, 100) }
}

fn number_in(text: Str) -> Int { text.to_int() else panic("it isn't a number") }

// Reads a time such as "1 min 7 s".
fn seconds_in(time: Str) -> Int {
  match time.words().list() {
    [seconds, "s"] => number_in(seconds)
    [minutes, "min"] => 60 * number_in(minutes)
    [minutes, "min", seconds, "s"] => 60 * number_in(minutes) + number_in(seconds)
    else => panic("it isn't a time")
  }
}

// The wait in a row of the table of figures, or none if that row has a queue.
fn wait_in_table(tab: BrowserTab, name: Str) -> Text? {
  "{try figures_for(tab, name)[8].strip_suffix(" wait")}"
}

// What the verdict has to say of the option that's marked as the best, going by the rest of the
// page.
fn sentences_due(tab: BrowserTab) -> List<Text> {
  names = tab.texts(css(".best .name")).map(text => "{text.cut(',').0}")
  average = tab.texts(css(".best .headline strong"))[0]
  if average == "Queue grows" { return [] }

  var due: List<Text> = ["Residents will wait about {average} on average."]
  if names.size == 2 {
    waits = names.map(name => "{name.lower_ascii()} wait {wait_in_table(tab, name) else "?"}")
    due.push("Those on {waits[0]}, and those on {waits[1]}.")
    if wait_in_table(tab, "All floors") is some(time)
        and seconds_in(time) - seconds_in(average) <= 5 {
      due.push("Serving all floors is about as good, at {time}.")
    }
  }

  percents = tab.texts(css(".best .percent")).map(text => number_in(text.cut('%').0))
  fullest = if percents[0] >= percents[percents.size - 1] { 0 } else { 1 }
  if percents[fullest] > 90 {
    due.push(
      "Demand from {names[fullest].lower_ascii()} is at {percents[fullest]}% of capacity, so a slightly busier morning could bring a growing queue."
    )
  }

  due
}

// This leaves out what's said of a queue, of each car, and of the time before the work.
fn sentences_shown(tab: BrowserTab) -> List<Text> {
  text = tab.texts(css("#verdict p:not(.eyebrow, .cars)")).join(" ").replace(". ", ".\n")
  text.lines().map(line => "{line}").filter(sentence => {
    not ["The queue", "There'd be none", "With all", "With both"].any(
      start => sentence.starts_with(start)
    )
  })
}

test "the verdict says what the page shows for the best option, whichever floor is chosen" {
  set_time_limit(480s)

  var rng = random.new(1), seen = List<Text>()
  tab = open_tab("/")
  for _ in 0..60 {
    block = drawn_block(edit rng)
    store_block(tab, block)
    expect sentences_shown(tab) == sentences_due(tab)

    verdict = tab.texts(css("#verdict"))
    seen.extend(verdict)
    if block.cars > 2 {
      tab.click(css("#divide-{1 + rng.below(block.floors - 1)}"))
      expect tab.texts(css("#verdict")) == verdict
      tab.click(css(".column.best"))
    }
  }

  kinds = [
    "Let every car",
    "Those on odd floors",
    "Those on floors",
    "No option keeps up",
    "Demand from all floors",
    "Demand from floors 1–",
    "about as good",
  ]
  expect kinds.filter(kind => not seen.any(verdict => verdict.contains(kind))) == []
}
