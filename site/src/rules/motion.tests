import ./block { example }

// This car needs 2 seconds and 2 meters to reach full speed, and as much again to stop.
fn brisk() -> Block {
  Block { ..example(), floor_height: 3.0, speed: 2.0, acceleration: 1.0 }
}

test "a short hop never reaches full speed" {
  expect top_speed(2.25, 2.0, 1.0) == 1.5
  expect hop_seconds(2.25, 2.0, 1.0) == 3.0
}

test "a long hop cruises between speeding up and slowing down" {
  expect flight_time(brisk(), 10) == 17.0
  expect floors_to_full_speed(brisk()) == 2
}

test "the two kinds of hop meet where the car just reaches full speed" {
  expect hop_seconds(4.0, 2.0, 1.0) == 4.0
  expect hop_seconds(3.9999, 2.0, 1.0).is_near(hop_seconds(4.0001, 2.0, 1.0), 0.001)
}

test "a faster motor doesn't shorten a hop that's too short to use it" {
  expect flight_time(Block { ..brisk(), speed: 10.0 }, 1) == flight_time(brisk(), 1)
}

test "a car covers 2 of 30 meters in its first 2 seconds, and in its last" {
  expect progress(brisk(), 10, 2.0 / 17.0).is_near(2.0 / 30.0, 1e-9)
  expect progress(brisk(), 10, 0.5).is_near(0.5, 1e-9)
  expect progress(brisk(), 10, 15.0 / 17.0).is_near(28.0 / 30.0, 1e-9)
}

test "a flight is timed by the block's own floors, speed and acceleration" {
  // Reaching 3 m/s and stopping again takes 9 meters, which is four of these floors.
  block = Block { ..example(), floors: 5, floor_height: 2.25, speed: 3.0, acceleration: 1.0 }
  expect flight_times(block).map(seconds => seconds.round_to(3))
    == [0.0, 3.0, 4.243, 5.196, 6.0, 6.75]
}

test "a hop that's just long enough counts as reaching full speed" {
  // 1.6 × 1.6 / 0.8 is 3.2 meters, but a little more in floats.
  block = Block { ..example(), floor_height: 3.2, speed: 1.6, acceleration: 0.8 }
  expect floors_to_full_speed(block) == 1
  expect floors_to_full_speed(Block { ..block, floor_height: 3.19 }) == 2
}
