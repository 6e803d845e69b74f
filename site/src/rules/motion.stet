// How a car moves from one stop to the next. It speeds up at a steady rate, cruises if there's
// room, and slows down at the same rate.
import ./block { Acceleration, Block, Speed }

// The fastest that a car goes on a hop. It has to start braking by the halfway point.
pub fn top_speed(meters: F64, speed: Speed, acceleration: Acceleration) -> F64 {
  require 1.0 <= meters <= 500.0

  claim 0.5 <= result <= speed

  // A hop that's too short to speed up and slow down in never reaches full speed.
  claim if meters * acceleration < speed * speed * 0.999 { result < speed }
  claim if meters * acceleration > speed * speed * 1.001 { result == speed }

  min(speed, (meters * acceleration).sqrt())
}

// The seconds that a hop takes, from rest to rest.
pub fn hop_seconds(meters: F64, speed: Speed, acceleration: Acceleration) -> F64 {
  require 1.0 <= meters <= 500.0

  // No hop is timed as if the car went at full speed all the way.
  claim result > meters / speed

  // On a short hop, the car speeds up for half of the way and slows down for the rest.
  claim if meters * acceleration < speed * speed * 0.999 {
    (acceleration * result * result / 4.0 - meters).abs() <= 1e-6
  }

  // On a long one, starting and stopping cost as much time as it takes to reach full speed.
  claim if meters * acceleration > speed * speed * 1.001 {
    (result - (meters / speed + speed / acceleration)).abs() <= 1e-6
  }

  top = top_speed(meters, speed, acceleration)
  meters / top + top / acceleration
}

// The seconds that one of this block's cars takes to go `floors` floors up or down.
pub fn flight_time(block: Block, floors: Int) -> F64 {
  if floors == 0 { return 0.0 }
  hop_seconds(F64(floors) * block.floor_height, block.speed, block.acceleration)
}

// The number of floors in the shortest hop that reaches full speed.
pub fn floors_to_full_speed(block: Block) -> Int {
  meters = block.speed * block.speed / block.acceleration
  (meters / block.floor_height).ceil().to_int_clamped(1, 1000)
}

// How much of a flight of `floors` floors, from 0 to 1, is done after `share` of its time.
pub fn progress(block: Block, floors: Int, share: F64) -> F64 {
  if share > 0.5 { return 1.0 - first_half(block, floors, 1.0 - share) }
  first_half(block, floors, share)
}

fn first_half(block: Block, floors: Int, share: F64) -> F64 {
  meters = F64(floors) * block.floor_height
  top = top_speed(meters, block.speed, block.acceleration)
  elapsed = share * flight_time(block, floors)
  speeding_up = min(elapsed, top / block.acceleration)
  covered = block.acceleration * speeding_up * speeding_up / 2.0 + top * (elapsed - speeding_up)
  covered / meters
}
