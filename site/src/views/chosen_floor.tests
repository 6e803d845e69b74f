// Whatever the manager does, and in whichever tab, the zones are those that were last chosen.
import random { Rng }
import test_tabs { BrowserTab, css, open_tab, wait }

with test_tabs

type Step =
  | choose
  | pick_best
  | use_best
  | reload
  | change_floors
  | change_share
  | restore
  | restore_and_undo
  | choose_before_undo

type Model { floors: Int = 40, chosen: Int? = none }

fn best_floor(tab: BrowserTab) -> Int {
  id = tab.attribute(css(".column.best"), "id") else ""
  id.strip_prefix("divide-")?.to_int() else panic("no floor is the best")
}

// The floor is a low one, so that some of the shorter blocks can be divided there and some can't.
fn choose(tab: BrowserTab, edit model: Model, floors: Int, edit rng: Rng) {
  floor = rng.between(1, min(floors - 1, 10))
  tab.click(css("#divide-{floor}"))
  model.chosen = if floor == best_floor(tab) { none } else { floor }
}

fn take_step(tab: BrowserTab, edit model: Model, step: Step, edit rng: Rng) {
  if step is :restore | :restore_and_undo | :choose_before_undo {
    // There's nothing to restore in an example with no floor chosen.
    if model.floors == 40 and model.chosen is none and tab.value("Share who leave") == "35" {
      expect tab.is_disabled("Restore the example")
      return
    }

    tab.click("Restore the example")
    expect_to_match(tab, Model {})
  }

  match step {
    :choose => choose(tab, edit model, model.floors, edit rng)
    :pick_best => {
      tab.click(css(".column.best"))
      model.chosen = none
    }
    :use_best => if tab.is_enabled("Use the best floor") {
      tab.click("Use the best floor")
      model.chosen = none
    }
    :reload => tab.reload()
    :change_floors => {
      model.floors = rng.between(3, 12)
      tab.type("Floors above the lobby", "{model.floors}")
    }
    :change_share => tab.type("Share who leave", "{rng.between(5, 99)}")
    :restore => {
      // A later Undo would take this back too, if it were still offered.
      wait(11s)
      model = Model {}
    }
    :restore_and_undo => tab.click("Undo")
    :choose_before_undo => {
      choose(tab, edit model, 40, edit rng)
      tab.click("Undo")
    }
  }
}

fn expect_to_match(tab: BrowserTab, model: Model) {
  best = best_floor(tab)
  floor = if model.chosen is some(chosen) and chosen < model.floors { chosen } else { best }
  expect tab.value("Top floor of the low zone") == "{floor}"
  expect tab.has_text(css("#card-zones"), "Your choice") == (floor != best)
  expect tab.is_enabled("Use the best floor") == (model.chosen is not none)

  tab.click("Lobby notice for Low and high zones")
  expect tab.texts(css(".notice .bank:not(.second) p"))
    == ["Stops at G, {List.filled_by(floor, i => "{i + 1}").join(", ")}"]
  tab.click("Close")
}

test "the zones and their notice keep to the floor that was last chosen" {
  set_time_limit(480s)

  var rng = random.new(each(1, 2)), model = Model {}
  var steps =
    Step.all[..] + Step.all + List.filled(6, Step.choose) + List.filled(4, Step.change_floors)
  rng.shuffle(edit steps)

  tabs = [open_tab("/"), open_tab("/")]
  for step in steps {
    take_step(tabs[rng.below(2)], edit model, step, edit rng)
    expect_to_match(tabs[rng.below(2)], model)
  }
}
