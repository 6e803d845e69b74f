// What the verdict and the whole job say when no running car stops at the common floor.
import random { Rng }
import test_tabs { BrowserTab, css, open_tab }
import ../rules/block { Block, CommonFloor, example }
import ../rules/landings { Landings }
import ../rules/option { Option }
import ../rules/samples { limited_block }
import ../rules/wording { letter }
import ../testing/helpers { no_difference, open_with, read_notice, store_block }
import ../testing/limited_blocks { limited }

with test_tabs

fn open_with_common(floor: CommonFloor, landings: [Landings]) -> BrowserTab {
  var block = Block { ..example(), common_floor: floor }
  block.set_residents(floor, 0)
  open_with(limited(block, landings))
}

const from_2 = Landings { lowest: 2 }
const line = "No running car stops at floor 1."

test "if just one car opens on the common floor, the table shows that closing it matters" {
  set_time_limit(120s)

  tab = open_with_common(1, List.filled(4, from_2))
  expect tab.texts(css("#job .result")) == List.filled(5, "1 min 30 s wait")
  expect tab.count(css("#job .badge")) == 0
  expect tab.texts(css("#job tr:has(.missed) :is(.row-link, .missed)")) == ["Car E", line]
  expect tab.texts(css("#verdict :is(h2, .missed)")) == ["Divide the block above floor 21", line]
  expect tab.has_text(css("#verdict"), "about 1 min 30 s on average")

  tab.click("Print the table")
  expect tab.texts(css(".job-sheet tr:has(.missed) :is(b, .missed)")) == ["Car E", line]
  tab.click("Close")

  tab.click("Close car A")
  expect not tab.has_text(css("#verdict"), "No running car")
  tab.click("Lobby notice for Low and high zones")
  expect tab.texts(css(".notice .directions")) == ["For floor 1, take car E."]
}

test "if two cars open there, or none does, the sentence replaces the table" {
  set_time_limit(120s)

  limited_cars = each(3, 5)
  tab = open_with_common(1, List.filled(limited_cars, from_2))
  for closed in ["A", "B", "C", "D", "E"] {
    tab.type("Closed car", closed)
    expect tab.texts(css("#job")) == [no_difference]
    expect tab.has_text(css("#verdict"), line) == (limited_cars == 5)
  }
}

test "a car that opens there but stands idle isn't running" {
  set_time_limit(120s)

  even = Landings { lowest: 10, parity: :even }
  tab = open_with_common(40, [even] + List.filled(4, Landings { highest: 39 }))
  expect tab.has_text(css("#verdict"), "Car A stands idle.")
  expect tab.texts(css("#verdict .missed, #job .missed"))
    == List.filled(6, "No running car stops at floor 40.")

  results = tab.texts(css("#job .result"))
  expect results[0] == "1 min 27 s wait"
  expect results[1..].all(result => result.starts_with("queue grows to 55 people,"))
  expect tab.texts(css("#job tr:has(.badge) .row-link")) == ["Car B", "Car C", "Car D", "Car E"]
}

// In most of these the common floor is the top one, which few cars reach. The cars are then alike
// below it, unless car A skips the even floors.
fn drawn_block(edit rng: Rng) -> Block {
  var block = limited_block(edit rng)
  var common = rng.between(1, block.floors)
  if rng.below(3) > 0 {
    common = block.floors
    for car in 0..block.cars {
      block.set_landings(car, Landings {
        highest: if rng.below(3) == 0 { none } else { common - 1 },
        parity: if car == 0 and rng.below(2) == 0 { :odd } else { :every_floor },
      })
    }
  }

  block.set_residents(common, 0)
  Block { ..block, common_floor: common }
}

// The advised option's notice has this line or doesn't. With no advice, there's no notice.
fn line_on_notice(tab: BrowserTab) -> List<Text> {
  best = Option.all.first_where(it => tab.count(css("#card-{it.name}.best")) == 1) else return []
  read_notice(tab, best, ".directions").filter(it => it.starts_with("No running car"))
}

test "whichever car is closed, the verdict and its row have the line just when its notice does" {
  set_time_limit(960s)

  var rng = random.new(1), seen = Set<(Bool, Int)>()
  tab = open_tab("/")
  for _ in 0..24 {
    block = drawn_block(edit rng)
    if block.population() == 0 { continue }
    store_block(tab, block)
    has_table = tab.count(css("#job table")) == 1

    var lines = Set<List<Text>>()
    for closed in 0..block.cars {
      tab.type("Closed car", letter(closed))
      due = line_on_notice(tab)
      expect tab.texts(css("#verdict .missed")) == due
      if has_table {
        expect tab.texts(css("#job tbody tr:nth-child({closed + 1}) .missed")) == due
      }

      lines.add(due)
    }

    expect has_table == (lines.size > 1 or not block.are_cars_alike())
    seen.add((block.are_cars_alike(), lines.size))
  }

  expect seen == Set.of([(true, 1), (true, 2), (false, 1), (false, 2)])
}
