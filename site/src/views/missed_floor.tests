// What the verdict and the whole job say when no running car stops at the common floor.
import test_tabs { BrowserTab, css }
import ../rules/block { Block, CommonFloor, example }
import ../rules/landings { Landings }
import ./cases { limited, open_with }

with test_tabs

fn open_with_common(floor: CommonFloor, landings: [Landings]) -> BrowserTab {
  var block = Block { ..example(), common_floor: floor }
  block.set_residents(floor, 0)
  open_with(limited(block, landings))
}

const from_2 = Landings { lowest: 2 }
const line = "No running car stops at floor 1."

const no_difference =
  "Every car opens on every occupied floor, so it makes no difference which is closed."

test "if just one car opens on the common floor, the table shows that closing it matters" {
  set_time_limit(120s)

  tab = open_with_common(1, List.filled(4, from_2))
  expect tab.texts(css("#job .result")) == List.filled(5, "1 min 30 s wait")
  expect tab.count(css("#job .badge")) == 0
  expect tab.texts(css("#job tr:has(.missed) :is(.row-link, .missed)")) == ["Car E", line]
  expect tab.texts(css("#verdict :is(h2, .missed)")) == ["Divide the block above floor 21", line]
  expect tab.has_text(css("#verdict"), "about 1 min 30 s on average")

  tab.click("Print the table")
  expect tab.texts(css(".job-sheet tr:has(.missed) :is(b, .missed)")) == ["Car E", line]
  tab.click("Close")

  tab.click("Close car A")
  expect not tab.has_text(css("#verdict"), "No running car")
  tab.click("Lobby notice for Low and high zones")
  expect tab.texts(css(".notice .directions")) == ["For floor 1, take car E."]
}

test "if two cars open there, or none does, the sentence replaces the table" {
  set_time_limit(120s)

  limited_cars = each(3, 5)
  tab = open_with_common(1, List.filled(limited_cars, from_2))
  for closed in ["A", "B", "C", "D", "E"] {
    tab.type("Closed car", closed)
    expect tab.texts(css("#job")) == [no_difference]
    expect tab.has_text(css("#verdict"), line) == (limited_cars == 5)
  }
}

test "a car that opens there but stands idle isn't running" {
  set_time_limit(120s)

  even = Landings { lowest: 10, parity: :even }
  tab = open_with_common(40, [even] + List.filled(4, Landings { highest: 39 }))
  expect tab.has_text(css("#verdict"), "Car A stands idle.")
  expect tab.texts(css("#verdict .missed, #job .missed"))
    == List.filled(6, "No running car stops at floor 40.")

  results = tab.texts(css("#job .result"))
  expect results[0] == "1 min 27 s wait"
  expect results[1..].all(result => result.starts_with("queue grows to 55 people,"))
}
