import test_tabs { BrowserTab, css, open_tab }
import ../rules/block { Block, example }
import ../rules/landings { Landings }
import ../testing/by_hand { open_small_block }
import ../testing/helpers { open_with, set_landings, set_residents, style_of, zones_on_the_notice }
import ../testing/limited_blocks { limited, low_and_high }

with test_tabs

// Floors 1, 2 and 3 send 100, 10 and 100 people, so every car goes full.
// - Divided above floor 1, the trips take 22 and 31.12 seconds, and leave 116.91 behind. The high
//   car needs 600 × (110 - 38.55) / 38.55 = 1112 seconds more.
// - Divided above floor 2, they take 23.85 and 30, and leave 119.69. The high car needs 900.
fn open_three_floors() -> BrowserTab {
  tab = open_small_block()
  tab.type("Residents per floor", "200")
  set_residents(tab, 2, "20")
  tab
}

test "each dividing floor has a column, as long as its queue takes to clear" {
  tab = open_three_floors()
  expect tab.attribute(css("#divide-1"), "data-tip")
    == "Floor 1: queue grows to 117 people, and takes 18 min 32 s to clear"
  expect tab.attribute(css("#divide-2"), "data-tip")
    == "Floor 2: queue grows to 120 people, and takes 15 min to clear"
  expect style_of(tab, "#divide-1 .queue").contains("100%")
  expect style_of(tab, "#divide-2 .queue").contains("80.9%")
  expect tab.texts(css(".plot .scale")) == ["18 min 32 s"]
  expect tab.count(css("#divide-2.best")) == 1 and tab.count(css(".column .wait")) == 0
}

test "a floor where the cars keep up has a wait in place of a queue" {
  tab = open_small_block()
  expect tab.count(css(".column .wait")) == 2 and tab.count(css(".column .queue")) == 0
  expect tab.texts(css(".plot .scale")) == ["13 s"]
  expect tab.texts(css(".tried span")) == ["Floor 1: 1 car, 9 s wait", "Floor 3: 1 car, 17 s wait"]
}

test "the best floor's wait is drawn shorter than its neighbor's" {
  tab = open_tab("/")
  heights = [20, 21, 22].map(floor => style_of(tab, "#divide-{floor} .wait"))
  percents =
    heights.map(style => style.replace("height: ", "").replace("%;", "").to_float() else 0.0)
  expect 80.0 < percents[1] < min(percents[0], percents[2])
}

test "trying another floor changes the zones everywhere, but not the advice" {
  tab = open_tab("/")
  expect tab.is_disabled("Use the best floor")
  expect tab.texts(css(".share")) == ["1 + 3 cars", "2 + 2 cars", "3 + 1 cars"]
  tab.type("Top floor of the low zone", "12")
  expect tab.texts(css("#card-zones .name"))
    == ["Floors 1–12, car A", "Floors 13–40, cars B, C and D"]
  expect tab.texts(css("#card-zones .badge")) == ["Your choice"]
  expect tab.has_text(css("#trips"), "Floors 13–40")
  expect tab.texts(css("#verdict h2")) == ["Divide the block above floor 21"]
  expect tab.has_text(css("#dividing header"), "The best is floor 21: 1 min 33 s wait.")

  tab.click(css("#divide-30"))
  expect tab.value("Top floor of the low zone") == "30"
  tab.click("Use the best floor")
  expect tab.texts(css("#card-zones .name"))
    == ["Floors 1–21, cars A and B", "Floors 22–40, cars C and D"]
  expect tab.texts(css("#card-zones .badge")) == ["Best"]
}

test "the slider and the labels cover just the floors with residents on both sides" {
  tab = open_small_block()
  tab.type("Floors above the lobby", "6")
  set_residents(tab, 1, "0")
  expect tab.attribute(css("#dividing input"), "min") == "3"
  expect tab.attribute(css("#dividing input"), "max") == "5"
  expect tab.count(css(".column")) == 3
  for floor in 3..=5 {
    expect tab.texts(css("#divide-{floor} .floor")) == ["{floor}"]
  }
}

test "the row of floor numbers has a title just below it" {
  tab = open_small_block()
  tab.resize(each(360, 1280), 800)
  expect tab.texts(css(".axis-title")) == ["Top floor of the low zone"]
  (number, title) =
    (tab.bounding_box(css("#divide-1 .floor")), tab.bounding_box(css(".axis-title")))
  expect title.y.is_near(number.y + number.height, 4.0)
}

test "a chosen floor that's no longer in the block gives way to the best" {
  tab = open_small_block()
  tab.type("Floors above the lobby", "30")
  tab.type("Top floor of the low zone", "28")
  tab.type("Floors above the lobby", "3")
  expect tab.texts(css(".tried h3")) == ["Divided above floor 1: 13 s wait"]
  expect tab.value("Top floor of the low zone") == "1"
}

test "sliding back to the best floor follows it from then on" {
  tab = open_tab("/")
  tab.type("Top floor of the low zone", "12")
  tab.type("Top floor of the low zone", "21")
  tab.type("Floors above the lobby", "60")
  expect tab.is_disabled("Use the best floor")
    and not tab.has_text(css("#card-zones"), "Floors 1–21")
  expect tab.has_text(css(".tried h3"), "above floor {tab.value("Top floor of the low zone")}:")
}

test "a chosen floor is still on the notice after a reload, until the best is used" {
  tab = open_tab("/")
  tab.click(css("#divide-18"))
  tab.reload()
  expect zones_on_the_notice(tab) == ["Floors 1–18", "Floors 19–40"]
  expect tab.texts(css("#card-zones .name"))
    == ["Floors 1–18, cars A and B", "Floors 19–40, cars C and D"]
  expect tab.texts(css("#card-zones .badge")) == ["Your choice"]
  expect tab.texts(css("#verdict h2")) == ["Divide the block above floor 21"]
  expect tab.has_text(
    css("#verdict"),
    "floors 1–21 wait 1 min 18 s, and those on floors 22–40 wait 1 min 51 s.",
  )

  tab.click("Use the best floor")
  tab.reload()
  expect zones_on_the_notice(tab) == ["Floors 1–21", "Floors 22–40"]
}

test "a chosen floor is kept while it can't divide the block" {
  (label, number) = each(("Floors above the lobby", "18"), ("Cars before the work", "2"))
  tab = open_tab("/")
  tab.click(css("#divide-18"))
  before = tab.value(label)
  tab.type(label, number)
  tab.reload()
  expect not tab.has_text(css("#card-zones"), "Your choice")
  tab.type(label, before)
  expect zones_on_the_notice(tab) == ["Floors 1–18", "Floors 19–40"]
}

test "only the one floor that low and high cars allow is offered" {
  tab = open_with(low_and_high())
  expect tab.count(css(".column")) == 1 and tab.count(css("#divide-20.best")) == 1
  expect ["min", "max"].all(end => tab.attribute("Top floor of the low zone", end) == "20")
}

// Car C can go anywhere, so it can take the high zone from A, or the low zone from B.
fn open_with_a_gap() -> BrowserTab {
  landings = [Landings { highest: 10 }, Landings { lowest: 31 }]
  open_with(limited(Block { ..example(), cars: 4 }, landings))
}

test "floors that can't be run leave a gap in the chart, which the slider's keys step across" {
  tab = open_with_a_gap()
  expect tab.count(css(".column")) == 20 and tab.count(css(".plot .gap")) == 19
  expect tab.texts(css(".share")) == ["1 + 1 cars", "Can't run", "1 + 1 cars"]

  tab.click(css("#divide-10"))
  tab.press_in("Top floor of the low zone", "right")
  expect tab.value("Top floor of the low zone") == "30"
  expect tab.texts(css("#card-zones .name")) == ["Floors 1–30, car C", "Floors 31–40, car B"]
  tab.press_in("Top floor of the low zone", "left")
  expect tab.texts(css("#card-zones .name")) == ["Floors 1–10, car A", "Floors 11–40, car C"]
}

test "a thumb that's dragged into the gap stays at its nearer side" {
  tab = open_with_a_gap()
  tab.resize(1280, 800)
  tab.click(css("#divide-5"))
  slider = css("#dividing input")
  width = tab.bounding_box(slider).width
  var seen = List<Text>()
  for floor in [5.0, 13.0, 15.0, 26.0, 24.0, 17.0] {
    tab.point_at(slider, 8.0 + (width - 16.0) * (floor - 1.0) / 38.0, 8.0)
    if floor == 5.0 { tab.pointer_down() }
    seen.push(tab.value(slider))
  }

  expect seen == ["5", "10", "10", "30", "30", "10"]
}

test "a chosen floor is kept while the landings don't allow it" {
  set_time_limit(120s)

  tab = open_tab("/")
  tab.click(css("#divide-18"))
  landings = [
    ("Highest landing of car A", "20"), ("Highest landing of car B", "20"),
    ("Lowest landing of car C", "21"), ("Lowest landing of car D", "21"),
    ("Lowest landing of car E", "21"),
  ]
  set_landings(tab, landings)
  tab.reload()
  expect zones_on_the_notice(tab) == ["Floors 1–20", "Floors 21–40"]
  expect tab.is_enabled("Use the best floor")
  expect tab.is_visible("The chosen floor, 18, is kept but can't be run.")

  set_landings(tab, landings.map(((label, _)) => (label, "")))
  expect zones_on_the_notice(tab) == ["Floors 1–18", "Floors 19–40"]
  expect not tab.has_text(css("#dividing"), "is kept")
}

test "a saved choice can be dropped when it's become the best, can't be run, or zones can't" {
  (label, number) =
    each(("Share who leave", "25"), ("Floors above the lobby", "8"), ("Cars before the work", "2"))

  tab = open_tab("/")
  tab.click(css("#divide-11"))
  before = tab.value(label)
  tab.type(label, number)
  tab.click("Use the best floor")
  tab.type(label, before)
  expect tab.value("Top floor of the low zone") == "21" and tab.is_disabled("Use the best floor")
}
