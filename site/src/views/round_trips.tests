import test_tabs { BrowserTab, css }
import ../testing/by_hand { open_small_block }
import ../testing/helpers { style_of }

with test_tabs

// So many leave that every car goes full, and makes the trip for two in by_hand.tests.
fn open_busy_block() -> BrowserTab {
  tab = open_small_block()
  tab.type("Residents per floor", "200")
  tab
}

test "each bank has a bar, and they share a scale" {
  tab = open_busy_block()
  expect tab.texts(css("#trips .name")) == ["All floors 2 cars", "Floor 1 1 car", "Floor 3 1 car"]
  expect tab.texts(css("#trips .total")) == ["32 s 1.5 stops", "22 s 1.0 stops", "30 s 1.0 stops"]

  // These are 8, 10 and 4 seconds, out of the longest trip's 31.5.
  expect style_of(tab, "#bar-zones-0 .part-travel").contains("25.4%")
  expect style_of(tab, "#bar-zones-0 .part-doors").contains("31.75%")
  expect style_of(tab, "#bar-zones-0 .part-boarding").contains("12.7%")
}

test "picking a bar draws that bank's trip" {
  tab = open_busy_block()
  expect tab.texts(css("#trips .legend li")) == ["Travel 15 s", "Doors 13 s", "Boarding 4 s"]
  tab.click(css("#bar-zones-1"))
  expect tab.texts(css("#trips h3")) == ["Floor 3: 2.0 people in 1.0 stops, on average"]
  expect tab.texts(css("#trips .legend li")) == ["Travel 16 s", "Doors 10 s", "Boarding 4 s"]

  // The car boards at the top from 10 to 12 seconds, and empties at the bottom from 25 to 27.
  boarding =
    [3, 7].map(n => tab.attribute(css(".trip-chart g:nth-of-type({n}) polyline"), "points") else "")
  expect boarding == ["10.00,0.00 12.00,0.00", "25.00,3.00 27.00,3.00"]

  // It's halfway up after 4 of the climb's 8 seconds, which are 25.4% of the ribbon.
  climb = tab.attribute(css(".trip-chart g:nth-of-type(1) polyline"), "points") else ""
  expect climb.starts_with("0.00,3.00 ") and climb.contains(" 4.00,1.50 ")
  expect style_of(tab, ".ribbon span:first-child").starts_with("width: 25.39")
}

test "the drawing's axes are marked in floors, and in minutes and seconds" {
  // With 25 seconds of doors at each stop, the longest trip takes 81.5.
  tab = open_busy_block()
  tab.type("Doors opening", "10")
  tab.type("Doors held and closing", "15")
  expect tab.texts(css(".time-tick")) == ["0:00", "0:30", "1:00"]
  expect tab.texts(css(".floor-tick")) == ["G", "1/F", "2/F", "3/F"]
  expect tab.attribute(css(".floor-tick", text: "3/F"), "style") == "bottom: 100%;"
  expect (tab.attribute(css(".time-tick", text: "1:00"), "style") else "").starts_with("left: 73.6")
}

test "if the bank that was picked goes, the first is drawn" {
  tab = open_busy_block()
  tab.click(css("#bar-zones-1"))
  tab.type("Cars before the work", "2")
  expect tab.texts(css("#trips h3")) == ["All floors: 2.0 people in 1.5 stops, on average"]
}

test "the page says which hops are too short for full speed" {
  tab = open_small_block()
  expect tab.texts(css("#hops"))
    == ["A hop of one floor takes 4.0 s, and even that reaches full speed."]
  tab.type("Full speed", "5")
  expect tab.texts(css("#hops")) == [
    "A hop of one floor takes 4.0 s, and peaks at 2.00 m/s. Only a hop of 7 floors or more reaches the full 5 m/s.",
  ]
}
