// Whatever the manager does in the form, the block is just what they've entered.
import json
import random
import test_tabs { BrowserTab, css, open_blank_tab }
import ../rules/block { Block }
import ../rules/samples { simple_block }
import ../rules/setting { Setting }

with test_tabs

// Each of the last three begins as a number that the field would take.
type Typing = least | more | blank | too_little | too_much | with_a_word | two_points
type Step = enter(Setting, Typing) | reload

// The numbers that were accepted, and the refused text that should still be in its field.
type Model { numbers: Map<Setting, Text>, refused: Map<Setting, Text> = Map() }

fn text_for(setting: Setting, typing: Typing) -> Text {
  more = setting.least + 1.0
  match typing {
    :least => "{setting.least}"
    :more => "{more}"
    :blank => ""
    :too_little => "{setting.least - 1.0}"
    :too_much => "{more.floor()}000"
    :with_a_word => "{more} or so"
    :two_points => "{more}.5.5"
  }
}

fn take_step(tab: BrowserTab, edit model: Model, step: Step) {
  match step {
    :enter(setting, typing) => {
      text = text_for(setting, typing)
      tab.type(setting.label, text)
      tab.press("tab")
      if typing is :least | :more {
        model.numbers[setting] = text
        _ = model.refused.swap_remove(setting)
      } else {
        model.refused[setting] = text
      }
    }
    :reload => {
      tab.reload()
      model.refused = Map()
    }
  }
}

fn expect_to_match(tab: BrowserTab, model: Model) {
  saved = json.decode<Block>(tab.stored(:local, "block") else "")
  for setting, number in model.numbers {
    expect setting.text_in(saved) == number
    expect tab.value(setting.label) == (model.refused.get(setting) else number)
  }

  expect tab.count(css(".problem")) == model.refused.size
}

// The block is small, so that each key is quick.
fn play(steps: [Step]) {
  block = simple_block([5, 0, 5])
  tab = open_blank_tab()
  tab.store(:local, "block", json.encode(block))
  tab.visit("/")
  var model = Model { numbers: Map.of(Setting.all, it => (it, it.text_in(block))) }
  for step in steps {
    take_step(tab, edit model, step)
    expect_to_match(tab, model)
  }
}

fn every_entry() -> List<Step> {
  Setting.all.flat_map(setting => Typing.all.map(typing => Step.enter(setting, typing)))
}

test "the block has each accepted entry, and no part of a refused one" {
  set_time_limit(120s)

  var rng = random.new(each(1, 2)), steps = every_entry() + List.filled(4, Step.reload)
  rng.shuffle(edit steps)
  play(steps)
}
