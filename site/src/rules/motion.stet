// How a car moves from one stop to the next. It speeds up at a steady rate, cruises if there's
// room, and slows down at the same rate.
import ./block { Acceleration, Block, Speed, max_floors }

// The fastest that a car goes on a hop. It has to start braking by the halfway point.
pub fn top_speed(meters: F64, speed: Speed, acceleration: Acceleration) -> F64 {
  require 1.0 <= meters <= 500.0

  claim 0.5 <= result <= speed

  // A hop that's too short to speed up and slow down in never reaches full speed.
  claim if meters * acceleration < speed * speed * 0.999 { result < speed }
  claim if meters * acceleration > speed * speed * 1.001 { result == speed }

  min(speed, (meters * acceleration).sqrt())
}

// The rule for how long a hop takes, from rest to rest.
spec fn is_hop_time(seconds: F64, meters: F64, speed: Speed, acceleration: Acceleration) -> Bool {
  // No hop is timed as if the car went at full speed all the way.
  if seconds <= meters / speed { return false }

  if meters * acceleration < speed * speed {
    // On a short hop, the car speeds up for half of the way and slows down for the rest.
    (acceleration * seconds * seconds / 4.0 - meters).abs() <= 1e-6
  } else {
    // On a long one, starting and stopping cost as much time as it takes to reach full speed.
    (seconds - (meters / speed + speed / acceleration)).abs() <= 1e-6
  }
}

// The same rule, for one of a block's cars going `floors` floors up or down.
pub spec fn is_flight_time(seconds: F64, block: Block, floors: Int) -> Bool {
  if floors == 0 { return seconds == 0.0 }
  is_hop_time(seconds, F64(floors) * block.floor_height, block.speed, block.acceleration)
}

fn hop_seconds(meters: F64, speed: Speed, acceleration: Acceleration) -> F64 {
  require 1.0 <= meters <= 500.0

  claim is_hop_time(result, meters, speed, acceleration)

  top = top_speed(meters, speed, acceleration)
  meters / top + top / acceleration
}

// The seconds that one of this block's cars takes to go `floors` floors up or down.
pub fn flight_time(block: Block, floors: Int) -> F64 {
  require 0 <= floors <= max_floors

  claim is_flight_time(result, block, floors)

  if floors == 0 { return 0.0 }
  hop_seconds(F64(floors) * block.floor_height, block.speed, block.acceleration)
}

// The time of every flight that the block has room for, by its number of floors.
pub fn flight_times(block: Block) -> List<F64> {
  claim result.size == block.floors + 1
  claim every floors, seconds in result { is_flight_time(seconds, block, floors) }

  List.filled_by(block.floors + 1, floors => flight_time(block, floors))
}

// The number of floors in the shortest hop that reaches full speed.
pub fn floors_to_full_speed(block: Block) -> Int {
  spec needed = block.speed * block.speed / block.acceleration
  claim F64(result - 1) * block.floor_height < needed <= F64(result) * block.floor_height + 1e-6

  // Rounding mustn't add a floor to a hop that's just long enough.
  meters = block.speed * block.speed / block.acceleration - 1e-9
  (meters / block.floor_height).ceil().to_int_clamped(1, 1000)
}

// How much of a flight of `floors` floors, from 0 to 1, is done after `share` of its time.
pub fn progress(block: Block, floors: Int, share: F64) -> F64 {
  if share > 0.5 { return 1.0 - first_half(block, floors, 1.0 - share) }
  first_half(block, floors, share)
}

fn first_half(block: Block, floors: Int, share: F64) -> F64 {
  meters = F64(floors) * block.floor_height
  top = top_speed(meters, block.speed, block.acceleration)
  elapsed = share * flight_time(block, floors)
  speeding_up = min(elapsed, top / block.acceleration)
  covered = block.acceleration * speeding_up * speeding_up / 2.0 + top * (elapsed - speeding_up)
  covered / meters
}
