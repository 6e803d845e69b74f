// The numbers in a block that have a field of their own, and how their text is read.
import unicode
import ./block {
  Acceleration, Block, Capacity, CarCount, CommonFloor, FloorCount, FloorHeight, Minutes, Pause,
  Percent, Residents, Speed,
}

// The limits here are for people to read. Those that count are on the block's types.
pub table Setting | label: Str                | unit: Str | least: F64 | most: F64 | is_whole: Bool {
  floors          | "Floors above the lobby"  | ""        | 1.0        | 80.0      | true
  floor_height    | "Floor height"            | "m"       | 2.0        | 6.0       | false
  usual_residents | "Residents per floor"     | ""        | 0.0        | 200.0     | true
  peak_percent    | "Share who leave"         | "%"       | 1.0        | 100.0     | true
  peak_minutes    | "Length of the peak"      | "min"     | 5.0        | 120.0     | true
  cars            | "Cars before the work"    | ""        | 2.0        | 10.0      | true
  capacity        | "People who fit in a car" | ""        | 2.0        | 30.0      | true
  speed           | "Full speed"              | "m/s"     | 0.5        | 10.0      | false
  acceleration    | "Acceleration"            | "m/s²"    | 0.3        | 2.0       | false
  door_opening    | "Doors opening"           | "s"       | 0.5        | 15.0      | false
  door_closing    | "Doors held and closing"  | "s"       | 0.5        | 15.0      | false
  step_time       | "One person in or out"    | "s"       | 0.5        | 15.0      | false
  common_floor    | "Common floor"            | ""        | 1.0        | 80.0      | true
}

pub fn Setting.text_in(self, block: Block) -> Text {
  match self {
    :floors => "{block.floors}"
    :floor_height => "{block.floor_height}"
    :usual_residents => "{block.usual_residents}"
    :peak_percent => "{block.peak_percent}"
    :peak_minutes => "{block.peak_minutes}"
    :cars => "{block.cars}"
    :capacity => "{block.capacity}"
    :speed => "{block.speed}"
    :acceleration => "{block.acceleration}"
    :door_opening => "{block.door_opening}"
    :door_closing => "{block.door_closing}"
    :step_time => "{block.step_time}"
    :common_floor => block.common_floor.map(floor => "{floor}") else ""
  }
}

// The block with this setting changed, or none if the text isn't a number that it can have. Only
// the common floor may be blank.
pub fn Setting.entered(self, take block: Block, typed: Str) -> Block? {
  // Some phones' keypads have only a comma for the decimal mark.
  text = unicode.trim(typed).replace(",", ".")
  match self {
    :floors => block.floors = try FloorCount.of(try text.to_int())
    :floor_height => block.floor_height = try FloorHeight.of(try text.to_float())
    :usual_residents => block.usual_residents = try Residents.of(try text.to_int())
    :peak_percent => block.peak_percent = try Percent.of(try text.to_int())
    :peak_minutes => block.peak_minutes = try Minutes.of(try text.to_int())
    :cars => block.cars = try CarCount.of(try text.to_int())
    :capacity => block.capacity = try Capacity.of(try text.to_int())
    :speed => block.speed = try Speed.of(try text.to_float())
    :acceleration => block.acceleration = try Acceleration.of(try text.to_float())
    :door_opening => block.door_opening = try Pause.of(try text.to_float())
    :door_closing => block.door_closing = try Pause.of(try text.to_float())
    :step_time => block.step_time = try Pause.of(try text.to_float())
    :common_floor if text == "" => block.common_floor = none
    :common_floor => block.common_floor = try CommonFloor.of(try text.to_int())
  }

  block
}

// A floor's own number of residents, or a blank for the usual number. It's a type of its own, since
// a field that's tied to an optional can't tell a blank from text that's invalid.
pub data FloorEntry { residents: Residents? }

pub FloorEntry is Shown {
  fn text(self) -> Text { @residents.map(count => "{count}") else "" }
}

pub FloorEntry is FromText {
  // The digits may be any script's, such as the full-width ones of a Chinese keyboard.
  fn read(text: Str) -> FloorEntry? {
    var plain = ""
    for c in unicode.trim(text).chars {
      if unicode.is_default_ignorable(c) { continue }
      if unicode.digit_value(c) is some(digit) { plain.add("{digit}") } else { plain.push_char(c) }
    }

    if plain == "" { return FloorEntry { residents: none } }
    FloorEntry { residents: try Residents.of(try plain.to_int()) }
  }
}
