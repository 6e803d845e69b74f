// The numbers in a block that have a field of their own.
import ./block {
  Acceleration, Block, Capacity, CarCount, FloorCount, FloorHeight, Minutes, Pause, Percent,
  Residents, Speed,
}
import ./typed { Kind, read_decimal, read_floor, read_whole, text_or_blank }

// The limits here are for people to read. Those that count are on the block's types.
pub table Setting | label: Str                | unit: Str | least: F64 | most: F64 | kind: Kind {
  floors          | "Floors above the lobby"  | ""        | 1.0        | 80.0      | :whole
  floor_height    | "Floor height"            | "m"       | 2.0        | 6.0       | :decimal
  usual_residents | "Residents per floor"     | ""        | 0.0        | 200.0     | :whole
  peak_percent    | "Share who leave"         | "%"       | 1.0        | 100.0     | :whole
  peak_minutes    | "Length of the peak"      | "min"     | 5.0        | 120.0     | :whole
  cars            | "Cars before the work"    | ""        | 2.0        | 10.0      | :whole
  capacity        | "People who fit in a car" | ""        | 2.0        | 30.0      | :whole
  speed           | "Full speed"              | "m/s"     | 0.5        | 10.0      | :decimal
  acceleration    | "Acceleration"            | "m/s²"    | 0.3        | 2.0       | :decimal
  door_opening    | "Doors opening"           | "s"       | 0.5        | 15.0      | :decimal
  door_closing    | "Doors held and closing"  | "s"       | 0.5        | 15.0      | :decimal
  step_time       | "One person in or out"    | "s"       | 0.5        | 15.0      | :decimal
  common_floor    | "Common floor"            | ""        | 1.0        | 80.0      | :whole_or_blank
}

pub fn Setting.text_in(self, block: Block) -> Text {
  match self {
    :floors => "{block.floors}"
    :floor_height => "{block.floor_height}"
    :usual_residents => "{block.usual_residents}"
    :peak_percent => "{block.peak_percent}"
    :peak_minutes => "{block.peak_minutes}"
    :cars => "{block.cars}"
    :capacity => "{block.capacity}"
    :speed => "{block.speed}"
    :acceleration => "{block.acceleration}"
    :door_opening => "{block.door_opening}"
    :door_closing => "{block.door_closing}"
    :step_time => "{block.step_time}"
    :common_floor => text_or_blank(block.common_floor)
  }
}

// The block with this setting changed, or none if the text isn't a number that it can have.
pub fn Setting.entered(self, take block: Block, text: Str) -> Block? {
  match self {
    :floors => block.floors = try FloorCount.of(try read_whole(text))
    :floor_height => block.floor_height = try FloorHeight.of(try read_decimal(text))
    :usual_residents => block.usual_residents = try Residents.of(try read_whole(text))
    :peak_percent => block.peak_percent = try Percent.of(try read_whole(text))
    :peak_minutes => block.peak_minutes = try Minutes.of(try read_whole(text))
    :cars => block.cars = try CarCount.of(try read_whole(text))
    :capacity => block.capacity = try Capacity.of(try read_whole(text))
    :speed => block.speed = try Speed.of(try read_decimal(text))
    :acceleration => block.acceleration = try Acceleration.of(try read_decimal(text))
    :door_opening => block.door_opening = try Pause.of(try read_decimal(text))
    :door_closing => block.door_closing = try Pause.of(try read_decimal(text))
    :step_time => block.step_time = try Pause.of(try read_decimal(text))
    :common_floor => block.common_floor = (try read_floor(text)).floor
  }

  block
}
