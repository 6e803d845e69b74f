// Whatever the manager does in the form, the block is just what they've entered.
import random
import test_tabs { css }
import ../rules/block { Residents }
import ../rules/setting { Setting }
import ../testing/form_model {
  Closing, Step, Typing, close_the_list, expect_to_match, model_of, small_block, take_step,
}
import ../testing/helpers { open_with }

with test_tabs

fn play(steps: [Step]) {
  tab = open_with(small_block())
  var model = model_of(small_block())
  for step in steps {
    take_step(tab, edit model, step)
    expect_to_match(tab, model)
  }
}

fn every_entry() -> List<Step> {
  Setting.all.flat_map(setting => Typing.all.map(typing => Step.enter(setting, typing)))
}

test "the block has each accepted entry, and no part of a refused one" {
  set_time_limit(120s)

  var rng = random.new(each(1, 2)), steps = every_entry() + List.filled(4, Step.reload)
  rng.shuffle(edit steps)
  play(steps)
}

test "a floor's entry is kept if it's valid, however the list is closed" {
  set_time_limit(120s)

  closing = each(Closing.all)
  texts = ["50", "500", "", "few", "0", "-1", "200"]
  play(texts.flat_map(text => [1, 3].map(floor => Step.enter_floor(floor, text, closing))))
}

// A field in each list. They take the same texts here, and "250" begins as one that they'd take.
table Listed | opener: Str           | label: Str {
  floor      | "Edit floor by floor" | "Residents on floor 1"
  landing    | "Edit the landings"   | "Highest landing of car A"
}

const valid_texts: List<Text> = ["20", "7", ""]
const invalid_texts: List<Text> = ["250", "few"]
const marked = "dialog input:is(:invalid, [aria-invalid=true])"

test "however a list's field is corrected, valid text has no mark, and is kept" {
  set_time_limit(480s)

  (field, closing) = (each(Listed.all), each(Closing.all))
  tab = open_with(small_block())
  var rng = random.new(Int(closing)), kept = if field == :floor { "5" } else { "" }
  for _ in 0..12 {
    tab.click(field.opener)
    expect tab.value(field.label) == kept

    for edits_left in reverse 0..3 {
      is_valid = rng.below(2) == 0
      texts = if is_valid { valid_texts } else { invalid_texts }
      text = texts[rng.below(texts.size)]
      tab.type(field.label, text)
      if is_valid { expect tab.count(css(marked)) == 0 }

      key = ["enter", "tab", ""][rng.below(3)]
      if key != "" { tab.press(key) }
      if key == "enter" and not is_valid { expect tab.count(css(marked)) == 1 }
      if is_valid and (key != "" or edits_left == 0) { kept = copy text }
    }

    close_the_list(tab, closing)
    tab.reload()
  }
}
