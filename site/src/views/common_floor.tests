// The common floor, from its field in the form to the lobby notices.
import test_tabs { BrowserTab, css, open_tab, role }
import ../rules/block { example }
import ../rules/landings { Landings }
import ../rules/option { Option }
import ../testing/helpers { open_with, read_notice, set_common_floor, set_residents }
import ../testing/limited_blocks { limited, low_and_high, odd_and_even, one_middle_car }

with test_tabs

// The banks' headings and stops, and any line below them.
fn notice(tab: BrowserTab, option: Option) -> List<Text> {
  read_notice(tab, option, "h3, .bank p, .directions")
}

fn notices(tab: BrowserTab) -> List<List<Text>> { Option.all.map(option => notice(tab, option)) }

// Such as "1, 2, 3".
fn each_floor(first: Int, last: Int, step: Int = 1) -> Text {
  List.filled_by((last - first) / step + 1, i => "{first + step * i}").join(", ")
}

fn expect_zones(tab: BrowserTab, divide: Int, time: Str) {
  expect tab.texts(css("#verdict h2")) == ["Divide the block above floor {divide}"]
  expect tab.has_text(css("#verdict .reason"), "Residents will wait about {time} on average.")
}

test "each bank stops at the common floor, in order, and keeps its heading" {
  set_time_limit(120s)

  tab = open_tab("/")
  set_common_floor(tab, "25")
  expect_zones(tab, 21, "1 min 33 s")
  expect tab.count(css("#ignored")) == 0
  line = "For floor 25, take car A, B, C or D."
  expect notice(tab, :zones) == [
    "Floors 1–21", "Stops at G, {each_floor(1, 21)}, 25",
    "Floors 22–40", "Stops at G, {each_floor(22, 40)}", line,
  ]
  expect notice(tab, :odd_even) == [
    "Odd floors",
    "Stops at G, {each_floor(1, 39, step: 2)}",
    "Even floors",
    "Stops at G, {each_floor(2, 24, step: 2)}, 25, {each_floor(26, 40, step: 2)}",
    line,
  ]
}

test "other empty floors stay off the notice, and the closed car out of its line" {
  set_time_limit(120s)

  tab = open_tab("/")
  set_residents(tab, 3, "0")
  set_common_floor(tab, "3")
  tab.type("Closed car", "B")
  expect_zones(tab, 21, "1 min 30 s")
  expect notice(tab, :zones) == [
    "Floors 1–21",
    "Stops at G, {each_floor(1, 21)}",
    "Floors 22–40",
    "Stops at G, 3, 22, 23, 24, {each_floor(26, 40)}",
    "For floor 3, take car A, C, D or E.",
  ]
}

test "the line names one car, or two" {
  set_time_limit(120s)

  tab = open_tab("/")
  set_common_floor(tab, "25")
  tab.type("Cars before the work", "2")
  expect notice(tab, :all_floors)
    == ["All floors", "Stops at G, {each_floor(1, 40)}", "For floor 25, take car A."]
  tab.type("Cars before the work", "3")
  expect notice(tab, :all_floors)[2] == "For floor 25, take car A or B."
}

test "the line leaves out an idle car, though it opens on the common floor" {
  set_time_limit(120s)

  tab = open_with(one_middle_car())
  set_common_floor(tab, "25")
  expect_zones(tab, 15, "1 min 37 s")
  expect tab.has_text(css("#verdict"), "Car A stands idle.")
  expect notice(tab, :zones)[4] == "For floor 25, take car B, C or D."
}

test "a bank whose cars have no door at the common floor doesn't list it" {
  set_time_limit(120s)

  tab = open_with(low_and_high())
  set_common_floor(tab, "25")
  expect notice(tab, :zones) == [
    "Floors 1–20", "Stops at G, {each_floor(1, 20)}",
    "Floors 21–40", "Stops at G, {each_floor(21, 40)}", "For floor 25, take car C or D.",
  ]
}

test "if only some of a bank's cars open on the common floor, just the line names it" {
  set_time_limit(120s)

  // Car C is for even floors, and shares them with E, which opens everywhere.
  tab = open_with(odd_and_even())
  set_common_floor(tab, "25")
  tab.type("Closed car", "D")
  expect notice(tab, :odd_even) == [
    "Odd floors",
    "Stops at G, {each_floor(1, 39, step: 2)}",
    "Even floors",
    "Stops at G, {each_floor(2, 40, step: 2)}",
    "For floor 25, take car A, B or E.",
  ]
}

test "if only the closed car opens on the common floor, the notice says that none stops there" {
  set_time_limit(120s)

  tab = open_with(limited(example(), List.filled(4, Landings { lowest: 2 })))
  set_residents(tab, 1, "0")
  set_common_floor(tab, "1")
  expect notice(tab, :all_floors) == [
    "All floors",
    "Stops at G, {each_floor(2, 24)}, {each_floor(26, 40)}",
    "No running car stops at floor 1.",
  ]
}

test "a common floor where people live, or above the top, is ignored until that's no longer so" {
  set_time_limit(240s)

  tab = open_tab("/")
  before = notices(tab)
  set_common_floor(tab, "10")
  expect tab.texts(css("#ignored")) == ["Floor 10 is ignored, because people live there."]
  expect notices(tab) == before

  set_residents(tab, 10, "0")
  expect tab.count(css("#ignored")) == 0
  for lines in notices(tab) {
    expect lines.filter(line => line.starts_with("Stops")).all(line => line.contains(", 10,"))
    expect lines.last() == "For floor 10, take car A, B, C or D."
  }

  set_common_floor(tab, "41")
  expect tab.texts(css("#ignored")) == ["Floor 41 is ignored, because it's above the top floor."]
  expect notices(tab).all(lines => not lines.any(line => line.contains("41")))

  tab.type("Floors above the lobby", "41")
  expect tab.texts(css("#ignored")) == ["Floor 41 is ignored, because people live there."]
  set_residents(tab, 41, "0")
  expect notice(tab, :all_floors)[2] == "For floor 41, take car A, B, C or D."
}

test "the notices keep the common floor while its text is refused, and lose it when it's cleared" {
  set_time_limit(240s)

  tab = open_tab("/")
  without = notices(tab)
  set_common_floor(tab, "25")
  with_it = notices(tab)
  expect with_it.all(lines => lines.last() == "For floor 25, take car A, B, C or D.")
  for text in ["0", "81", "2.5", "G"] {
    set_common_floor(tab, text)
    expect tab.texts(role(:alert))
      == ["Enter a whole number from 1 to 80, or leave it blank. The results are for 25."]
    expect notices(tab) == with_it
  }

  set_common_floor(tab, "")
  expect tab.count(role(:alert)) == 0 and notices(tab) == without
}

test "the verdict, cards, towers and tables leave out a common floor that a running car stops at" {
  set_time_limit(120s)

  tab = open_with(each(example(), one_middle_car()))
  (words, drawn) = (tab.texts(css("main")), tab.count(css("main *")))
  set_common_floor(tab, "25")
  expect tab.texts(css("main")) == words and tab.count(css("main *")) == drawn
}

test "no part of a refused common floor is kept, and restoring the example clears its text" {
  set_time_limit(120s)

  tab = open_tab("/")
  tab.type("Share who leave", "60")
  set_common_floor(tab, "81")
  expect tab.texts(role(:alert)) == [
    "Enter a whole number from 1 to 80, or leave it blank. The results are for no common floor.",
  ]
  expect open_tab("/").value("Common floor") == ""
  tab.click("Restore the example")
  expect tab.value("Common floor") == "" and tab.count(role(:alert)) == 0
}
