import ./block { Speed, example }
import ./samples { simple_block }

test "two people from two equal floors make a stop and a half" {
  trip = trips_by_load(simple_block([10, 0, 10]), [1, 3])[1]

  // Both are from floor 1 a quarter of the time (4 + 4 s), and both from floor 3 another quarter
  // (8 + 8 s). Otherwise the car stops at both (8 + 6 + 4 s).
  expect trip
    == Trip { load: 2.0, stops: 1.5, highest: 2.5, travel: 15.0, doors: 12.5, boarding: 4.0 }
  expect trip.seconds() == 31.5
}

test "a trip's short hops are each timed as short ones" {
  // At 10 m/s no hop here reaches full speed, so 4, 12 and 16 meters take 4, 6.928 and 8 seconds.
  // The trips take 4 + 4, 8 + 8, and half of the time 8 + 6.928 + 4.
  block = Block { ..simple_block([10, 0, 0, 10]), speed: 10.0 }
  expect trips_by_load(block, [1, 4])[1].travel.is_near(15.464, 0.001)
}

test "on equal floors, the stops match the textbook's formula" {
  block = Block { ..example(), exceptions: Map() }
  trip = trips_by_load(block, block.occupied_floors())[14]
  expect trip.stops.is_near(40.0 * (1.0 - (39.0 / 40.0).powi(15)), 1e-9)
}

test "a mix of two loads lies between them" {
  trips = trips_by_load(simple_block([10, 0, 10]), [1, 3])
  mixed = trips[0].mixed_with(trips[1], 0.25)
  expect mixed == Trip {
    load: 1.25,
    stops: 1.125,
    highest: 2.125,
    travel: 12.75,
    doors: 10.625,
    boarding: 2.5,
  }
}

type Load = Int where 1 <= it <= 4

test "the average trip is what listing every possible carload gives" (
  residents: [Residents],
  load: Load,
  speed: Speed,
) {
  block = Block { ..simple_block(residents[..min(7, residents.size)]), speed, capacity: 4 }
  floors = block.occupied_floors()
  if floors.is_empty() { return }

  var stops = 0.0, highest = 0.0, travel = 0.0
  for (calls, chance) in every_carload(block, load) {
    visited = floors.filter(floor => calls.has(floor)).reversed()
    stops += chance * F64(visited.size)
    highest += chance * F64(visited[0])
    var at = 0
    for floor in visited + [0] {
      travel += chance * motion.flight_time(block, (floor - at).abs())
      at = floor
    }
  }

  trip = trips_by_load(block, floors)[load - 1]
  expect trip.stops.is_near(stops, 1e-6)
  expect trip.highest.is_near(highest, 1e-6)
  expect trip.travel.is_near(travel, 1e-6)
}

// Each list of the floors that `load` people could come from, with its chance.
fn every_carload(block: Block, load: Int) -> List<(List<Int>, F64)> {
  if load == 0 { return [([], 1.0)] }
  var carloads = List<(List<Int>, F64)>()
  for (calls, chance) in every_carload(block, load - 1) {
    for floor in block.occupied_floors() {
      share = F64(block.residents_on(floor)) / F64(block.population())
      carloads.push((calls + [floor], chance * share))
    }
  }

  carloads
}
