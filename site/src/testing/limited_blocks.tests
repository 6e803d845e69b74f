// Blocks whose cars have limits, for the page tests to share. Each starts from the example.
import ../rules/block { Block, example }
import ../rules/landings { Landings }

// The landings are for cars A, B and so on.
pub fn limited(take block: Block, landings: [Landings]) -> Block {
  for car, limits in landings { block.set_landings(car, limits) }
  block
}

pub fn low_and_high() -> Block {
  (low, high) = (Landings { highest: 20 }, Landings { lowest: 21 })
  limited(example(), [low, low, high, high, high])
}

pub fn two_low_cars() -> Block { limited(example(), List.filled(2, Landings { highest: 15 })) }

pub fn odd_and_even() -> Block {
  (odd, even) = (Landings { parity: :odd }, Landings { parity: :even })
  limited(Block { ..example(), peak_percent: 30 }, [odd, odd, even, even])
}

pub fn one_tall_car() -> Block { limited(example(), List.filled(4, Landings { highest: 38 })) }

pub fn three_zones() -> Block {
  zones = [(1, 13), (14, 27), (28, 40)].map(((lowest, highest)) => Landings { lowest, highest })
  limited(Block { ..example(), cars: 6 }, zones.flat_map(zone => [zone, zone]))
}

pub fn one_middle_car() -> Block {
  limited(Block { ..example(), peak_percent: 25 }, [Landings { lowest: 10, highest: 30 }])
}

// Ten cars and 80 floors, with the longest rows of advice, or else the longest lists of floors. In
// the third, each row also says that no running car stops at the common floor.
pub fn wordy_blocks() -> List<Block> {
  (odd, even, low) =
    (Landings { parity: :odd }, Landings { parity: :even }, Landings { highest: 1 })
  block = Block { ..example(), floors: 80, cars: 10, usual_residents: 200, peak_percent: 100 }
  var with_common = Block { ..block, common_floor: 80 }
  with_common.set_residents(80, 0)
  short = Landings { ..even, highest: 78 }
  [
    limited(block, [odd, odd, even, even] + List.filled(6, low)),
    limited(block, List.filled(10, odd)),
    limited(with_common, [odd, odd, short, short] + List.filled(6, low)),
  ]
}
