import ./block { example }

test "a time is rounded before it's split into minutes" {
  expect [7.4, 59.4, 59.6, 82.0].map(float_seconds_text) == ["7 s", "59 s", "1 min", "1 min 22 s"]
  expect [7499ms, 7500ms, 59_500ms].map(duration_text) == ["7 s", "8 s", "1 min"]
}

test "the smallest queue doesn't read as none" {
  expect people_text(0.01) == "1 person" and people_text(24.14) == "25 people"
  expect growth_text(0.01, example()) == "under 0.1 people a minute"
  expect growth_text(45.0, example()) == "1.5 people a minute"
}

test "every floor that's cut off is named, and no empty floor between them" {
  expect headline(:cut_off([7], 1)) == "Floor 7 is cut off, with 1 resident"
  expect headline(:cut_off([1, 2, 3], 9)) == "Floors 1–3 are cut off, with 9 residents"
  expect headline(:cut_off([2, 4, 5, 22, 23, 24, 26, 27, 28, 29], 1200))
    == "Floors 2, 4, 5, 22–24 and 26–29 are cut off, with 1,200 residents"
}
