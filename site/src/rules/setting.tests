import ./block { example }

test "a setting takes just the numbers that its row says" {
  for setting in Setting.all {
    step = if setting.kind.is_whole { 1.0 } else { 0.01 }
    expect setting.entered(example(), "{setting.least}") is not none
    expect setting.entered(example(), "{setting.most}") is not none
    expect setting.entered(example(), "{setting.least - step}") is none
    expect setting.entered(example(), "{setting.most + step}") is none
    expect (setting.entered(example(), "{setting.least + 0.5}") is none) == setting.kind.is_whole
  }
}

test "an entry changes its own setting, and no other" {
  for setting in Setting.all {
    block = setting.entered(example(), "{setting.most}") else panic("it was refused")
    for other in Setting.all {
      expect other.text_in(block)
        == if other == setting { "{setting.most}" } else { other.text_in(example()) }
    }
  }
}

test "spaces and a decimal comma are fine, but words and blanks aren't" {
  expect Setting.speed.entered(example(), " 1,75 ")?.speed == some(1.75)
  for text in ["", "fast", "NaN", "inf"] { expect Setting.speed.entered(example(), text) is none }
}
