import ./route { Route }
import ./samples { extreme_blocks, simple_block }

test "a typical trip climbs to its highest stop, and works its way down to the lobby" {
  block = Block { ..simple_block([200, 0, 200]), capacity: 30, peak_percent: 100 }
  stretches = typical_trip(block, Bank(block, Route(block, [1, 3]), 1))
  flights = stretches.filter(stretch => stretch.part == :travel)
  expect flights.map(it => (it.from, it.to, it.seconds.round()))
    == [(0, 3, 8.0), (3, 1, 6.0), (1, 0, 4.0)]
  expect stretches[..4].map(it => (it.part, it.start.round()))
    == [(:travel, 0.0), (:doors, 8.0), (:boarding, 10.0), (:doors, 25.0)]
}

test "the stops are where the residents are" {
  expect typical_stops(simple_block([9, 9, 9, 9, 9, 9, 9]), [1, 2, 3, 4, 5, 6, 7], 3) == [6, 4, 2]
  expect typical_stops(simple_block([1, 1, 1, 200]), [1, 2, 3, 4], 1) == [4]
  expect typical_stops(simple_block([200, 1, 1, 1]), [1, 2, 3, 4], 2) == [2, 1]
}

test "a typical trip adds up to the average one" (block: Block) { expect_to_add_up(block) }

test "a typical trip adds up in an extreme block too" {
  set_time_limit(120s)

  for block in extreme_blocks() { expect_to_add_up(block) }
}

fn expect_to_add_up(block: Block) {
  floors = block.occupied_floors()
  if floors.is_empty() { return }

  bank = Bank(block, Route(block, floors), 1)
  stretches = typical_trip(block, bank)
  for part in Part.all {
    drawn = stretches.filter(it => it.part == part).sum(it => it.seconds)
    expect drawn.is_near(part.seconds_in(bank.trip), 1e-6)
  }

  expect F64(Part.all.sum(part => part.whole_seconds_in(bank.trip))) == bank.trip.seconds().round()
  expect F64(stretches.count(it => it.part == :boarding) - 1).is_near(bank.trip.stops, 0.5)
}
