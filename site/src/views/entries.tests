// Whatever the manager does in the form, the block is just what they've entered.
import json
import random
import test_tabs { BrowserTab, css, open_tab, role }
import ../rules/block { Block, Residents, example }
import ../rules/samples { simple_block }
import ../rules/setting { Setting }
import ../testing/helpers { open_with }

with test_tabs

// Each of the last three begins as a number that the field would take.
type Typing = least | more | blank | too_little | too_much | with_a_word | two_points
type Closing = done | escape | click_outside
type Step = enter(Setting, Typing) | enter_floor(Int, Text, Closing) | reload

// The numbers that were accepted, and the refused text that should still be in its field.
type Model {
  numbers: Map<Setting, Text>,
  floors: Map<Int, Residents>,
  refused: Map<Setting, Text> = Map(),
}

fn text_for(setting: Setting, typing: Typing) -> Text {
  more = setting.least + 1.0
  match typing {
    :least => "{setting.least}"
    :more => "{more}"
    :blank => ""
    :too_little => "{setting.least - 1.0}"
    :too_much => "{more.floor()}000"
    :with_a_word => "{more} or so"
    :two_points => "{more}.5.5"
  }
}

fn take_step(tab: BrowserTab, edit model: Model, step: Step) {
  match step {
    :enter(setting, typing) => {
      text = text_for(setting, typing)
      tab.type(setting.label, text)
      tab.press("tab")
      if typing is :least | :more or (setting, typing) == (:common_floor, :blank) {
        model.numbers[setting] = text
        _ = model.refused.swap_remove(setting)
      } else {
        model.refused[setting] = text
      }
    }
    :enter_floor(floor, text, closing) => {
      tab.click("Edit floor by floor")
      tab.type("Residents on floor {floor}", text)
      close_the_list(tab, closing)
      if text == "" {
        _ = model.floors.swap_remove(floor)
      } else if text.to_int() is some(number) and Residents.of(number) is some(residents) {
        model.floors[floor] = residents
      } else {
        expect tab.texts(role(:alert)).any(it => it.starts_with("Residents on floor {floor}"))
        tab.click("Dismiss")
      }
    }
    :reload => {
      tab.reload()
      model.refused = Map()
    }
  }
}

fn close_the_list(tab: BrowserTab, closing: Closing) {
  match closing {
    :done => tab.click("Done")
    :escape => tab.press("escape")
    :click_outside => {
      tab.point_at(css("dialog"), -20.0, 20.0)
      tab.pointer_down()
      tab.pointer_up()
    }
  }

  expect tab.count(css("dialog")) == 0
}

fn expect_to_match(tab: BrowserTab, model: Model) {
  saved = json.decode<Block>(tab.stored(:local, "block") else "")
  for setting, number in model.numbers {
    expect setting.text_in(saved) == number
    expect tab.value(setting.label) == (model.refused.get(setting) else number)
  }

  expect saved.exceptions == model.floors
  expect tab.count(css(".problem")) == model.refused.size
}

fn model_of(block: Block) -> Model {
  Model { numbers: Map.of(Setting.all, it => (it, it.text_in(block))), floors: block.exceptions }
}

// The block is small, so that each key is quick.
fn small_block() -> Block { simple_block([5, 0, 5]) }

fn play(steps: [Step]) {
  tab = open_with(small_block())
  var model = model_of(small_block())
  for step in steps {
    take_step(tab, edit model, step)
    expect_to_match(tab, model)
  }
}

fn every_entry() -> List<Step> {
  Setting.all.flat_map(setting => Typing.all.map(typing => Step.enter(setting, typing)))
}

test "the block has each accepted entry, and no part of a refused one" {
  set_time_limit(120s)

  var rng = random.new(each(1, 2)), steps = every_entry() + List.filled(4, Step.reload)
  rng.shuffle(edit steps)
  play(steps)
}

test "a floor's entry is kept if it's valid, however the list is closed" {
  set_time_limit(120s)

  closing = each(Closing.all)
  texts = ["50", "500", "", "few", "0", "-1", "200"]
  play(texts.flat_map(text => [1, 3].map(floor => Step.enter_floor(floor, text, closing))))
}

// A field in each list. They take the same texts here, and "250" begins as one that they'd take.
table Listed | opener: Str           | label: Str {
  floor      | "Edit floor by floor" | "Residents on floor 1"
  landing    | "Edit the landings"   | "Highest landing of car A"
}

const valid_texts: List<Text> = ["20", "7", ""]
const invalid_texts: List<Text> = ["250", "few"]
const marked = "dialog input:is(:invalid, [aria-invalid=true])"

test "however a list's field is corrected, valid text has no mark, and is kept" {
  set_time_limit(480s)

  (field, closing) = (each(Listed.all), each(Closing.all))
  tab = open_with(small_block())
  var rng = random.new(Int(closing)), kept = if field == :floor { "5" } else { "" }
  for _ in 0..12 {
    tab.click(field.opener)
    expect tab.value(field.label) == kept

    for edits_left in reverse 0..3 {
      is_valid = rng.below(2) == 0
      texts = if is_valid { valid_texts } else { invalid_texts }
      text = texts[rng.below(texts.size)]
      tab.type(field.label, text)
      if is_valid { expect tab.count(css(marked)) == 0 }

      key = ["enter", "tab", ""][rng.below(3)]
      if key != "" { tab.press(key) }
      if key == "enter" and not is_valid { expect tab.count(css(marked)) == 1 }
      if is_valid and (key != "" or edits_left == 0) { kept = copy text }
    }

    close_the_list(tab, closing)
    tab.reload()
  }
}

test "after Undo, the block is as if the example had never been restored" {
  set_time_limit(120s)

  var rng = random.new(each(0..4))
  var steps = Setting.all.map(setting => Step.enter(setting, :more))
    + [:enter_floor(1, "50", :done), :enter_floor(2, "9", :done)]
  rng.shuffle(edit steps)

  tab = open_with(small_block())
  var model = model_of(small_block())
  tabs = [tab, open_tab("/")]
  tab.click("Restore the example")
  expect_to_match(tab, model_of(example()))
  for step in steps[..steps.size / 2] { take_step(tabs[rng.below(2)], edit model, step) }
  tab.click("Undo")
  for either in tabs { expect_to_match(either, model) }
}
