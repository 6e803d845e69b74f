// Blocks for tests to share.
import ./block { Block, Residents, example }
import ./setting { Setting }

// A block whose sums are easy by hand. A hop of n floors takes 2n + 2 seconds, the doors take 5
// seconds at each stop, and each person takes a second to step in and another to step out.
pub fn simple_block(residents: [Residents]) -> Block {
  var block = Block {
    floors: max(1, residents.size),
    floor_height: 4.0,
    usual_residents: 0,
    exceptions: Map(),
    peak_percent: 50,
    peak_minutes: 10,
    cars: 3,
    capacity: 2,
    speed: 2.0,
    acceleration: 1.0,
    door_opening: 2.0,
    door_closing: 3.0,
    step_time: 1.0,
  }

  for i, count in residents { block.set_residents(i + 1, count) }
  block
}

// Every way to put a block's entries at the ends of their ranges, with its residents spread evenly,
// or as unevenly as they can be. The two door times go together, and the caller picks the cars.
pub fn extreme_blocks() -> List<Block> {
  layouts: List<List<Residents>> = [
    [1],
    [200],
    List.filled_by(80, _ => 1),
    List.filled_by(80, _ => 200),
    List.filled_by(80, i => if i == 79 { 1 } else { 0 }),
    List.filled_by(80, i => if i == 0 { 200 } else if i == 79 { 1 } else { 0 }),
  ]

  var blocks = layouts.map(layout => simple_block(layout))
  for setting in Setting.all {
    if setting is :floors | :usual_residents | :cars | :door_closing { continue }
    blocks = blocks.flat_map(block => {
      [setting.least, setting.most].map(end => {
        setting.entered(block, "{end}") else panic("it was refused")
      })
    })
  }

  blocks.map(block => Block { ..block, door_closing: block.door_opening })
}
