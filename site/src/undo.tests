// Undo takes back the restoring of the example, and nothing else. The drawn runs in
// views/chosen_floor.tests press it too, among everything else that could move a chosen floor.
import json
import random { Rng }
import test_tabs { BrowserTab, css, open_tab, role, wait }
import ./rules/block { Block, Percent, Residents, example }
import ./rules/landings { Landing, Landings }
import ./rules/setting { Setting }
import ./testing/form_model { expect_to_match, model_of, small_block }
import ./testing/helpers {
  edit_saved_block, limits, open_with, set_common_floor, set_landings, set_residents, store_block,
  zones_on_the_notice,
}
import ./testing/limited_blocks { low_and_high }

with test_tabs

const floors = "Floors above the lobby"
const share = "Share who leave"

test "restoring the example can be undone" {
  tab = open_tab("/")
  expect tab.is_disabled("Restore the example")
  tab.type(share, "60")
  tab.click("Restore the example")
  expect tab.value(share) == "35"
  tab.click("Undo")
  expect tab.value(share) == "60"
}

test "Undo keeps what was entered after the example was restored, in either tab" {
  (tab, other) = (open_tab("/"), open_tab("/"))
  tab.type(share, "60")
  tab.click("Restore the example")
  tab.type("Full speed", "3")
  other.type("Cars before the work", "7")
  tab.click("Undo")
  labels = [share, "Full speed", "Cars before the work"]
  expect labels.map(label => other.value(label)) == ["60", "3", "7"]
}

test "restoring and undoing doesn't erase an entry that another tab has only just saved" {
  tab = open_tab("/")
  tab.type(share, "60")
  edit_saved_block(tab, `"cars":5`, `"cars":7`)
  tab.click("Restore the example")
  tab.click("Undo")
  expect tab.value(share) == "60" and tab.value("Cars before the work") == "7"
}

test "Undo brings the landings back, beside any that were entered since" {
  (tab, other) = (open_with(low_and_high()), open_tab("/"))
  tab.click("Restore the example")
  expect limits(tab) == "Every car opens on every floor."
  set_landings(other, [("Lowest landing of car A", "2"), ("Highest landing of car E", "10")])
  tab.click("Undo")
  expect limits(other)
    == "Car A opens on floors 2–20. Car B opens on floors up to 20. Cars C and D open on floors from 21 up. Car E opens on floors up to 10."
}

test "the common floor is saved, restored and undone with the block" {
  set_time_limit(120s)

  tab = open_tab("/")
  expect tab.value("Common floor") == "" and tab.is_disabled("Restore the example")
  set_common_floor(tab, "25")
  tab.reload()
  expect tab.value("Common floor") == "25"
  tab.click("Restore the example")
  expect tab.value("Common floor") == ""
  tab.click("Undo")
  expect tab.value("Common floor") == "25"

  set_common_floor(tab, " ")
  expect tab.count(role(:alert)) == 0 and tab.is_disabled("Restore the example")
}

test "restoring the example drops a chosen floor, and Undo brings it back" {
  tab = open_tab("/")
  tab.click(css("#divide-18"))
  tab.click("Restore the example")
  expect zones_on_the_notice(open_tab("/")) == ["Floors 1–21", "Floors 22–40"]
  tab.click("Undo")
  tab.reload()
  expect zones_on_the_notice(tab) == ["Floors 1–18", "Floors 19–40"]
}

test "Undo keeps a floor that was chosen after the example was restored" {
  (tab, other) = (open_tab("/"), open_tab("/"))
  tab.click(css("#divide-18"))
  tab.click("Restore the example")
  other.click(css("#divide-12"))
  tab.click("Undo")
  expect zones_on_the_notice(tab) == ["Floors 1–12", "Floors 13–40"]
}

test "Undo brings back a chosen floor that the landings don't allow, and those landings" {
  set_time_limit(120s)

  tab = open_tab("/")
  tab.click(css("#divide-18"))
  store_block(tab, low_and_high())
  tab.click("Restore the example")
  expect limits(tab) == "Every car opens on every floor."
  tab.click("Undo")
  expect limits(tab)
    == "Cars A and B open on floors up to 20. Cars C, D and E open on floors from 21 up."

  store_block(tab, example())
  expect zones_on_the_notice(tab) == ["Floors 1–18", "Floors 19–40"]
}

test "the closed car outlasts having fewer cars, and neither restoring nor Undo changes it" {
  set_time_limit(120s)

  tab = open_tab("/")
  tab.type("Closed car", "D")
  tab.type("Cars before the work", "3")
  expect tab.has_text(css("#verdict"), "Car C is closed.")
  tab.type("Cars before the work", "6")
  expect tab.texts(css("#verdict .cars"))
    == ["Car D is closed. Car A serves floors 1–9. Cars B, C, E and F serve floors 10–40."]

  tab.click("Restore the example")
  expect tab.has_text(css("#verdict"), "Car D is closed.")
  tab.type("Closed car", "B")
  tab.click("Undo")
  expect tab.value("Cars before the work") == "6"
  expect tab.has_text(css("#verdict"), "Car B is closed.")
}

test "Undo brings back the residents of a floor that's above the top one" {
  set_time_limit(120s)

  tab = open_tab("/")
  set_residents(tab, 40, "5")
  tab.type(floors, "30")
  tab.click("Restore the example")
  tab.click("Undo")
  tab.type(floors, "40")
  expect tab.texts(css("#population")) == ["1,221 residents. 2 floors differ."]
}

test "one Undo takes back two restores, and keeps the floor that was chosen between them" {
  set_time_limit(120s)

  tab = open_tab("/")
  tab.type(floors, "33")
  tab.click("Restore the example")
  tab.click(css("#divide-30"))
  tab.click("Restore the example")
  tab.click("Undo")
  expect tab.value(floors) == "33"
  expect tab.texts(css("#dividing h3")) == ["Divided above floor 30: 1 min 23 s wait"]
}

test "it keeps a share that was entered between them too" {
  set_time_limit(120s)

  tab = open_tab("/")
  tab.type(floors, "33")
  tab.click("Restore the example")
  tab.type(share, "25")
  tab.click("Restore the example")
  tab.click("Undo")
  expect [tab.value(floors), tab.value(share)] == ["33", "25"]
}

test "Undo is offered for ten seconds from the latest restore, and a later one starts afresh" {
  set_time_limit(120s)

  tab = open_tab("/")
  for (label, text, pause) in [(floors, "33", 11s), (share, "25", 9s), ("Full speed", "3", 9s)] {
    tab.type(label, text)
    tab.click("Restore the example")
    wait(pause)
  }

  tab.click("Undo")
  expect [tab.value(floors), tab.value(share), tab.value("Full speed")] == ["40", "25", "3"]
}

test "an entry that's put back to the example's number is kept, and a refused one isn't" {
  set_time_limit(120s)

  tab = open_tab("/")
  tab.type(floors, "33")
  tab.type(share, "25")
  tab.click("Restore the example")
  for (label, text) in [(floors, "45"), (share, "200"), (floors, "40")] { tab.type(label, text) }
  tab.click("Undo")
  expect [tab.value(floors), tab.value(share)] == ["40", "25"]
}

test "another tab's entries between two restores are kept, and its own restore has its own Undo" {
  set_time_limit(120s)

  (tab, other) = (open_tab("/"), open_tab("/"))
  tab.type(floors, "33")
  tab.click("Restore the example")
  other.type(share, "25")
  tab.click("Restore the example")
  other.type("Full speed", "3")
  other.click("Restore the example")
  for either in each([tab, other], [other, tab]) { either.click("Undo") }
  expect [tab.value(floors), tab.value(share), tab.value("Full speed")] == ["33", "25", "3"]
}

test "after Undo, the block is as if the example had never been restored" {
  set_time_limit(120s)

  var rng = random.new(each(0..4))
  var steps = Setting.all.map(setting => form_model.Step.enter(setting, :more))
    + [:enter_floor(1, "50", :done), :enter_floor(2, "9", :done)]
  rng.shuffle(edit steps)

  tab = open_with(small_block())
  var model = model_of(small_block())
  tabs = [tab, open_tab("/")]
  tab.click("Restore the example")
  expect_to_match(tab, model_of(example()))
  for step in steps[..steps.size / 2] { form_model.take_step(tabs[rng.below(2)], edit model, step) }

  tab.click("Undo")
  for either in tabs { expect_to_match(either, model) }
}

data Entries { block: Block = example(), chosen: Int? = none }

// `unrestored` has had each entry, and none of the restores that Undo is offered for.
type Model { shown: Entries, unrestored: Entries, time_left: Duration = 0s }

type Entry = peak(Percent) | residents(Residents?) | highest(Landing?) | divide(Int?)
type Step = enter | refuse | restore | pause | undo

fn Entries.enter(edit self, entry: Entry) {
  match entry {
    :peak(percent) => @block.peak_percent = percent
    :residents(count) => @block.set_residents(3, count)
    :highest(highest) => @block.set_landings(0, Landings { highest })
    :divide(floor) => @chosen = floor
  }
}

fn text_of(number: Int?) -> Text { number.map(it => "{it}") else "" }

// Each kind of entry may be the example's own.
fn enter(tab: BrowserTab, edit model: Model, edit rng: Rng) {
  pick = rng.below(3)
  entry: Entry = match rng.below(4) {
    0 => :peak([35, 20, 25][pick])
    1 => :residents(if pick == 0 { none } else { 10 * pick })
    2 => :highest(if pick == 0 { none } else { 50 + pick })
    else => :divide(if pick == 0 { none } else { pick })
  }

  before = copy model.shown
  model.shown.enter(entry)
  if model.shown == before { return }
  model.unrestored.enter(entry)
  match entry {
    :peak(percent) => {
      tab.type(share, "{percent}")
      tab.press("tab")
    }
    :residents(count) => set_residents(tab, 3, text_of(count))
    :highest(highest) => set_landings(tab, [("Highest landing of car A", text_of(highest))])
    :divide(some(floor)) => tab.click(css("#divide-{floor}"))
    :divide(none) => tab.click("Use the best floor")
  }
}

fn take_step(tab: BrowserTab, edit model: Model, step: Step, edit rng: Rng) {
  match step {
    :enter => enter(tab, edit model, edit rng)
    :refuse => {
      tab.type(share, "200")
      tab.press("tab")
    }
    :restore => if model.shown != Entries {} {
      tab.click("Restore the example")
      (model.shown, model.time_left) = (Entries {}, 10s)
    }
    :pause => {
      wait(6s)
      model.time_left -= 6s
      if model.time_left <= 0s { model.unrestored = model.shown }
    }
    :undo => if model.time_left > 0s {
      tab.click("Undo")
      (model.shown, model.time_left) = (model.unrestored, 0s)
    }
  }
}

test "after any run of entries and restores, Undo gives the block as if it had never been restored" {
  set_time_limit(480s)

  var rng = random.new(each(1, 2)), model = Model { shown: Entries {}, unrestored: Entries {} }
  var steps = List.filled(40, Step.enter) + List.filled(12, Step.restore)
  for _ in 0..5 { steps.extend([:refuse, :pause, :undo]) }
  rng.shuffle(edit steps)

  tab = open_tab("/")
  for step in steps + [:undo] {
    take_step(tab, edit model, step, edit rng)
    expect tab.count("Undo") == if model.time_left > 0s { 1 } else { 0 }
    expect json.decode<Block>(tab.stored(:local, "block") else json.encode(example()))
      == model.shown.block
    expect json.decode<Int?>(tab.stored(:local, "dividing_floor") else "null") == model.shown.chosen
  }
}
