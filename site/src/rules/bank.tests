import ./block { Residents }
import ./samples { extreme_blocks, simple_block }

// Everyone lives on floor 3, so a trip takes 26 seconds and 2 more for each person. A full car of
// two is back in 30 seconds, and carries 40 people in the 10 minutes of the peak.
fn third_floor(residents: Residents, cars: Int) -> Bank {
  block = simple_block([0, 0, residents])
  Bank(block, Route(block, [3]), cars)
}

fn seconds_waited(bank: Bank) -> F64 {
  :wait(time) = bank.outcome else panic("there's a queue")
  F64(time.ms()) / 1000.0
}

test "capacity is what full cars carry during the peak" {
  expect third_floor(10, 1).capacity == 40.0
  expect third_floor(10, 3).capacity == 120.0
  expect third_floor(10, 3).demand == 5.0
}

test "demand that equals capacity has a wait, and any more has a queue" {
  expect third_floor(80, 1).outcome is :wait(_)
  expect third_floor(80, 1).percent_full() == 100
  expect third_floor(81, 1).outcome == :queue(0.5, 7500ms)
  expect third_floor(81, 1).percent_full() == 102
}

test "a capacity that comes out exactly isn't rounded down into a queue" {
  // A full car of 14 is back from floor 2 in 50 seconds, so it carries just the 151.2 who leave in
  // 9 minutes. In floats, that's 151.19999.
  block = Block { ..simple_block([0, 168]), capacity: 14, peak_percent: 90, peak_minutes: 9 }
  bank = Bank(block, Route(block, [2]), 1)
  expect bank.capacity == 151.2 and bank.outcome is :wait(_)
}

test "overloaded cars go full, and need longer than the peak" {
  bank = third_floor(200, 2)
  expect bank.outcome == :queue(20.0, 150s)
  expect bank.trip.load == 2.0 and bank.interval() == 15.0
}

test "a car carries as many people as gather during its trip" {
  // One person comes every 20 seconds, so 1.4925 gather in a trip of 29.85. That's 1.925 for each
  // of the 77.5% of trips that have anyone.
  expect third_floor(60, 1).trip.load.is_near(1.925, 0.001)
}

test "on a quiet morning, the wait is little more than the climb from the lobby" {
  // The climb takes 8 seconds. The car is busy 2.3% of the time, and then has 10 more to go.
  expect third_floor(1, 1).trip.load.is_near(1.0117, 0.0001)
  expect seconds_waited(third_floor(1, 1)).is_near(8.24, 0.01)
}

test "busy cars and full cars both add to the wait" {
  // A car takes 8 + 0.775 × 21.85 / 2 = 16.47 seconds. At 75% of capacity the endless queue's wait
  // is 19.77 seconds and the limit is 58.27, which add 0.5 / (1 / 19.77 + 1 / 58.27) = 7.38.
  expect seconds_waited(third_floor(60, 1)).is_near(23.85, 0.01)
}

test "four cars are quicker than one, even with four times the residents" {
  // These are 15.59 + 4.37 seconds, and 11.80 + 1.17.
  expect seconds_waited(third_floor(50, 1)).is_near(19.96, 0.01)
  expect seconds_waited(third_floor(200, 4)).is_near(12.97, 0.01)
}

test "another car never makes things worse" (block: Block) {
  floors = block.occupied_floors()
  if floors.is_empty() { return }

  route = Route(block, floors)
  for cars in 1..block.cars {
    match (Bank(block, route, cars).outcome, Bank(block, route, cars + 1).outcome) {
      (:wait(before), :wait(after)) => expect 0s < after <= before
      (:queue(before, _), :queue(after, _)) => expect after < before
      (before, _) => expect before is :queue(_, _)
    }
  }
}

// These two checks are the only panics that the estimates aren't proved to be free of.
test "no extreme block comes near the checks on a trip's time or a wait" {
  set_time_limit(120s)

  var trips = List<Duration>(), waits = List<Duration>()
  for block in extreme_blocks() {
    route = Route(block, block.occupied_floors())
    trips.push(route.full_trip_time)
    for cars in 1..=max_cars {
      if Bank(block, route, cars).outcome is :wait(time) { waits.push(time) }
    }
  }

  expect trips.size == 6 * 256 and trips.min() == some(8s) and trips.all(time => time < 65m)
  expect waits.size > 5_000 and waits.all(time => 2s <= time < 1h)
}
