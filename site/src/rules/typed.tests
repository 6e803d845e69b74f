test "every field ignores spaces, and only a decimal takes a comma" {
  expect read_decimal("\u{3000}1,75 ") == some(1.75) and read_whole("\u{3000}12 ") == some(12)
  expect read_floor(" 12 ")?.floor == some(12)
    and ResidentsOrBlank.read(" 12 ")?.residents == some(12)
  expect read_whole("1,0") is none and read_floor("1,0") is none
  expect ResidentsOrBlank.read("1,0") is none
}

test "a blank is told apart from text that's refused" {
  expect read_floor(" ") == some(FloorOrBlank { floor: none })
  expect ResidentsOrBlank.read(" ") == some(ResidentsOrBlank { residents: none })
  expect read_floor("0") is none and read_floor("81") is none
  expect ResidentsOrBlank.read("201") is none
  expect read_whole(" ") is none and read_decimal(" ") is none
}

test "only a floor's residents may be in another script's digits" {
  expect ResidentsOrBlank.read("２０")?.residents == some(20)
  expect read_whole("２０") is none and read_decimal("２０") is none and read_floor("２０") is none
}
