// A plain model of the form, and steps that are taken both in it and on the page.
import json
import test_tabs { BrowserTab, css, role }
import ../rules/block { Block, Residents }
import ../rules/samples { simple_block }
import ../rules/setting { Setting }

// Each of the last three begins as a number that the field would take.
pub type Typing = least | more | blank | too_little | too_much | with_a_word | two_points
pub type Closing = done | escape | click_outside
pub type Step = enter(Setting, Typing) | enter_floor(Int, Text, Closing) | reload

// The numbers that were accepted, and the refused text that should still be in its field.
pub type Model {
  numbers: Map<Setting, Text>,
  floors: Map<Int, Residents>,
  refused: Map<Setting, Text> = Map(),
}

fn text_for(setting: Setting, typing: Typing) -> Text {
  more = setting.least + 1.0
  match typing {
    :least => "{setting.least}"
    :more => "{more}"
    :blank => ""
    :too_little => "{setting.least - 1.0}"
    :too_much => "{more.floor()}000"
    :with_a_word => "{more} or so"
    :two_points => "{more}.5.5"
  }
}

pub fn take_step(tab: BrowserTab, edit model: Model, step: Step) {
  match step {
    :enter(setting, typing) => {
      text = text_for(setting, typing)
      tab.type(setting.label, text)
      tab.press("tab")
      if typing is :least | :more or (setting, typing) == (:common_floor, :blank) {
        model.numbers[setting] = text
        _ = model.refused.swap_remove(setting)
      } else {
        model.refused[setting] = text
      }
    }
    :enter_floor(floor, text, closing) => {
      tab.click("Edit floor by floor")
      tab.type("Residents on floor {floor}", text)
      close_the_list(tab, closing)
      if text == "" {
        _ = model.floors.swap_remove(floor)
      } else if text.to_int() is some(number) and Residents.of(number) is some(residents) {
        model.floors[floor] = residents
      } else {
        expect tab.texts(role(:alert)).any(it => it.starts_with("Residents on floor {floor}"))
        tab.click("Dismiss")
      }
    }
    :reload => {
      tab.reload()
      model.refused = Map()
    }
  }
}

pub fn close_the_list(tab: BrowserTab, closing: Closing) {
  match closing {
    :done => tab.click("Done")
    :escape => tab.press("escape")
    :click_outside => {
      tab.point_at(css("dialog"), -20.0, 20.0)
      tab.pointer_down()
      tab.pointer_up()
    }
  }

  expect tab.count(css("dialog")) == 0
}

pub fn expect_to_match(tab: BrowserTab, model: Model) {
  saved = json.decode<Block>(tab.stored(:local, "block") else "")
  for setting, number in model.numbers {
    expect setting.text_in(saved) == number
    expect tab.value(setting.label) == (model.refused.get(setting) else number)
  }

  expect saved.exceptions == model.floors
  expect tab.count(css(".problem")) == model.refused.size
}

pub fn model_of(block: Block) -> Model {
  Model { numbers: Map.of(Setting.all, it => (it, it.text_in(block))), floors: block.exceptions }
}

// The block is small, so that each key is quick.
pub fn small_block() -> Block { simple_block([5, 0, 5]) }
