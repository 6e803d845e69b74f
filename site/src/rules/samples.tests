// Blocks for tests to share.
import random { Rng }
import ./block { Block, CarNumber, Residents, example }
import ./landings { Landings, Parity }
import ./setting { Setting }

// Where no car has limits, it makes no difference which is closed.
pub const car_a: CarNumber = 0

// A block whose sums are easy by hand. A hop of n floors takes 2n + 2 seconds, the doors take 5
// seconds at each stop, and each person takes a second to step in and another to step out.
pub fn simple_block(residents: [Residents]) -> Block {
  var block = Block {
    floors: max(1, residents.size),
    floor_height: 4.0,
    usual_residents: 0,
    exceptions: Map(),
    peak_percent: 50,
    peak_minutes: 10,
    cars: 3,
    capacity: 2,
    speed: 2.0,
    acceleration: 1.0,
    door_opening: 2.0,
    door_closing: 3.0,
    step_time: 1.0,
  }

  for i, count in residents { block.set_residents(i + 1, count) }
  block
}

// Every way to put the estimates' entries at the ends of their ranges, with the residents spread
// evenly, or as unevenly as they can be. The two door times go together, and the caller picks the
// cars.
pub fn extreme_blocks() -> List<Block> {
  layouts: List<List<Residents>> = [
    [1],
    [200],
    List.filled_by(80, _ => 1),
    List.filled_by(80, _ => 200),
    List.filled_by(80, i => if i == 79 { 1 } else { 0 }),
    List.filled_by(80, i => if i == 0 { 200 } else if i == 79 { 1 } else { 0 }),
  ]

  var blocks = layouts.map(layout => simple_block(layout))
  varied: List<Setting> = [
    :floor_height, :peak_percent, :peak_minutes, :capacity, :speed, :acceleration, :door_opening,
    :step_time,
  ]

  for setting in varied {
    blocks = blocks.flat_map(block => {
      [setting.least, setting.most].map(end => {
        setting.entered(block, "{end}") else panic("it was refused")
      })
    })
  }

  blocks.map(block => Block { ..block, door_closing: block.door_opening })
}

// A short block with some empty floors, whose cars are low, high, odd, even, unlimited or stranger.
pub fn limited_block(edit rng: Rng) -> Block {
  floors = rng.between(2, 8)
  layout: List<Residents> =
    List.filled_by(floors, _ => if rng.below(5) == 0 { 0 } else { rng.between(5, 60) })
  var block = Block { ..simple_block(layout), cars: rng.between(2, 6), capacity: 4 }

  // The last of these is beyond the number of cars.
  for car in 0..=block.cars {
    (one, other) = (rng.between(1, floors), rng.between(1, floors))
    block.set_landings(car, match rng.below(8) {
      0 | 1 => Landings { highest: one }
      2 | 3 => Landings { lowest: one }
      4 => Landings { parity: if rng.below(2) == 0 { :odd } else { :even } }
      5 => Landings {
        lowest: min(one, other),
        highest: max(one, other),
        parity: Parity.all[rng.below(3)],
      }
      else => Landings {}
    })
  }

  block
}

// The tests' own reading of a car's landings. Keep it apart from opens_on, which it checks.
pub fn has_door(block: Block, car: CarNumber, floor: Int) -> Bool {
  limits = block.landings.get(car) else return true
  if limits.lowest is some(lowest) and floor < lowest { return false }
  if limits.highest is some(highest) and floor > highest { return false }
  limits.parity != if floor % 2 == 0 { Parity.odd } else { Parity.even }
}
