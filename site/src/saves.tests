// Nothing that was saved gives way to a default without a word.
import test_tabs { BrowserTab, css, open_tab, role }
import ./testing/helpers { edit_saved_block, set_landings, set_residents }

with test_tabs

fn messages(tab: BrowserTab) -> List<Text> { tab.texts(css("#entries .unreadable")) }

test "a damaged block gives way to the example, and the form says so until something is entered" {
  tab = open_tab("/")
  expect messages(tab) == []
  tab.store(:local, "block", `{"floors":12,"floor_h`)
  tab.reload()
  expect tab.value("Floors above the lobby") == "40"
  expect tab.texts(role(:alert)) == ["The saved entries couldn't be read, so this is the example."]

  tab.type("Floors above the lobby", "30")
  expect messages(tab) == []
  tab.reload()
  expect messages(tab) == [] and tab.value("Floors above the lobby") == "30"
}

test "saved entries that break a limit give way to the example" {
  tab = open_tab("/")
  tab.type("Cars before the work", "7")
  edit_saved_block(tab, `"cars":7`, `"cars":1`)
  tab.reload()
  expect tab.value("Cars before the work") == "5"
}

// Each is the least that counts as an entry. The last two leave the block as it was.
type Entry = setting | floor | same_setting | same_floor

fn enter(tab: BrowserTab, entry: Entry, turn: Int) {
  match entry {
    :setting => tab.type("People who fit in a car", "{5 + turn}")
    :floor => set_residents(tab, 2, "{5 + turn}")
    :same_setting => tab.type("Cars before the work", "5")
    :same_floor => {
      tab.click("Edit floor by floor")
      tab.type("Residents on floor 3", "")
      tab.fire_event("Residents on floor 3", "change")
      tab.click("Done")
    }
  }
}

test "whatever was saved and can't be read is reported, until anything is entered" {
  set_time_limit(120s)

  (damage, entry) = each(
    ("", Entry.setting),
    ("\{", Entry.floor),
    ("[]", Entry.same_setting),
    ("-1", Entry.same_floor),
  )

  tab = open_tab("/")
  tab.type("Floors above the lobby", "4")
  tab.click(css(".column:not(.best):last-child"))
  tab.click("Lobby notice for All floors")
  tab.type("Closed car", "B")
  tab.reload()
  keys = tab.stored_keys(:local)
  expect keys.size == 3 and messages(tab) == []

  for turn, key in keys {
    tab.store(:local, key, damage)
    tab.reload()
    expect messages(tab).size == 1

    // Neither a reload nor text that's refused is an entry.
    tab.type("Full speed", "fast")
    tab.reload()
    expect messages(tab).size == 1

    enter(tab, entry, turn)
    expect messages(tab) == []
    tab.reload()
    expect messages(tab) == []
  }
}

test "a landing or a closed car counts as an entry, and a refused landing doesn't" {
  (label, text) =
    each(("Lowest landing of car A", "2"), ("Floors of car A", "Odd floors"), ("Closed car", "A"))

  tab = open_tab("/")
  tab.store(:local, "dividing_floor", "damaged")
  tab.reload()
  set_landings(tab, [("Highest landing of car B", "top")])
  expect messages(tab).size == 1
  if label == "Closed car" { tab.type(label, text) } else { set_landings(tab, [(label, text)]) }
  expect messages(tab) == []
}

const all_three: List<Text> = [
  "The saved entries couldn't be read, so this is the example.",
  "The saved dividing floor couldn't be read, so the best is shown.",
  "The saved closed car couldn't be read, so the last is closed.",
]

fn open_with_all_damaged() -> BrowserTab {
  tab = open_tab("/")
  for key in ["block", "dividing_floor", "closed_car"] { tab.store(:local, key, "damaged") }
  tab.reload()
  tab
}

test "with everything damaged, choosing a dividing floor ends only its own message" {
  tab = open_with_all_damaged()
  expect messages(tab) == all_three
  tab.click(css("#divide-18"))
  expect messages(tab) == [all_three[0], all_three[2]]
}

test "with everything damaged, closing a car ends all three messages for good" {
  tab = open_with_all_damaged()
  tab.type("Closed car", "B")
  expect messages(tab) == []
  tab.reload()
  expect messages(tab) == []
}

test "an entry ends the message even if it can't be saved" {
  tab = open_tab("/")
  tab.store(:local, "block", "damaged")
  tab.reload()
  tab.set_storage_full(true)
  tab.type("Floors above the lobby", "30")
  expect messages(tab) == []
  expect tab.texts(css("#population")) == ["928 residents. Floor 25 is empty."]
}

test "an entry keeps a copy of damaged text, and doesn't erase what another tab has just mended" {
  tab = open_tab("/")
  tab.store(:local, "block", "damaged")
  tab.store(:local, "closed_car", "damaged")
  tab.reload()
  tab.store(:local, "closed_car", "1", is_heard: false)
  tab.type("Floors above the lobby", "30")
  expect tab.stored(:local, "block.unread") == "damaged" and tab.stored(:local, "closed_car") == "1"
}

test "a block that was saved before cars had landings loads with no message" {
  tab = open_tab("/")
  tab.store(
    :local,
    "block",
    `{"floors":30,"floor_height":2.75,"usual_residents":32,"exceptions":[[25,0]],"peak_percent":35,"peak_minutes":30,"cars":5,"capacity":15,"speed":2.5,"acceleration":0.8,"door_opening":2.5,"door_closing":5,"step_time":1.2}`,
  )
  tab.store(:local, "closed_car", "1")
  tab.reload()
  expect tab.count(role(:alert)) == 0
  expect tab.texts(css("#population")) == ["928 residents. Floor 25 is empty."]
}

test "a block that was saved before there was a common floor loads with no message, and has none" {
  tab = open_tab("/")
  tab.store(
    :local,
    "block",
    `{"floors":30,"floor_height":2.75,"usual_residents":32,"exceptions":[[25,0]],"peak_percent":35,"peak_minutes":30,"cars":5,"capacity":15,"speed":2.5,"acceleration":0.8,"door_opening":2.5,"door_closing":5,"step_time":1.2,"landings":[[0,{"lowest":10,"highest":30,"parity":"every_floor"}]]}`,
  )
  tab.reload()
  expect tab.count(role(:alert)) == 0 and tab.value("Common floor") == ""
  expect tab.texts(css("#population, #limits"))
    == ["928 residents. Floor 25 is empty.", "Car A opens on floors 10–30."]
}
