// Blocks for tests to share.
import ./block { Block, Residents, example }

// A block whose sums are easy by hand. A hop of n floors takes 2n + 2 seconds, the doors take 5
// seconds at each stop, and each person takes a second to step in and another to step out.
pub fn simple_block(residents: [Residents]) -> Block {
  var block = Block {
    floors: max(1, residents.size),
    floor_height: 4.0,
    usual_residents: 0,
    exceptions: Map(),
    peak_percent: 50,
    peak_minutes: 10,
    cars: 3,
    capacity: 2,
    speed: 2.0,
    acceleration: 1.0,
    door_opening: 2.0,
    door_closing: 3.0,
    step_time: 1.0,
  }

  for i, count in residents { block.set_residents(i + 1, count) }
  block
}
