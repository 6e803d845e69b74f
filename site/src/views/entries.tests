// Whatever the manager does in the form, the block is just what they've entered.
import json
import test_tabs { BrowserTab, css, open_tab }
import ../rules/block { Block, example }
import ../rules/setting { Setting }

with test_tabs

// Each of the last three begins as a number that the field would take.
type Typing = least | more | blank | too_little | too_much | with_a_word | two_points
type Step = enter(Setting, Typing) | reload
type Steps = List<Step> where it.size <= 10

// The numbers that were accepted, and the refused text that should still be in its field.
type Model { numbers: Map<Setting, Text> = Map(), refused: Map<Setting, Text> = Map() }

fn text_for(setting: Setting, typing: Typing) -> Text {
  more = setting.least + 1.0
  match typing {
    :least => "{setting.least}"
    :more => "{more}"
    :blank => ""
    :too_little => "{setting.least - 1.0}"
    :too_much => "{more.floor()}000"
    :with_a_word => "{more} or so"
    :two_points => "{more}.5.5"
  }
}

fn take_step(tab: BrowserTab, edit model: Model, step: Step) {
  match step {
    :enter(setting, typing) => {
      text = text_for(setting, typing)
      tab.type(setting.label, text)
      tab.press("tab")
      if typing is :least | :more {
        model.numbers[setting] = text
        _ = model.refused.swap_remove(setting)
      } else {
        model.refused[setting] = text
      }
    }
    :reload => {
      tab.reload()
      model.refused = Map()
    }
  }
}

fn expect_to_match(tab: BrowserTab, model: Model) {
  saved = tab.stored(:local, "block").map(text => json.decode<Block>(text)) else example()
  for setting in Setting.all {
    number = model.numbers.get(setting) else setting.text_in(example())
    expect setting.text_in(saved) == number
    expect tab.value(setting.label) == (model.refused.get(setting) else number)
    expect tab.count(css("#problem-{setting.name}")) == Int(model.refused.has(setting))
  }
}

test "the block has each accepted entry, and no part of a refused one" (steps: Steps) {
  set_time_limit(120s)

  tab = open_tab("/")
  var model = Model {}
  for step in steps {
    take_step(tab, edit model, step)
    expect_to_match(tab, model)
  }
}
