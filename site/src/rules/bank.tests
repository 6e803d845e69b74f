import ./block { Residents }
import ./samples { simple_block }

// Everyone lives on floor 3, so a trip takes 26 seconds and 2 more for each person. A full car of
// two is back in 30 seconds, and carries 40 people in the 10 minutes of the peak.
fn third_floor(residents: Residents, cars: Int) -> Bank {
  block = simple_block([0, 0, residents])
  Bank(block, Route(block, [3]), cars)
}

fn seconds_waited(bank: Bank) -> F64 {
  :wait(time) = bank.outcome else panic("there's a queue")
  F64(time.ms()) / 1000.0
}

test "capacity is what full cars carry during the peak" {
  expect third_floor(10, 1).capacity == 40.0
  expect third_floor(10, 3).capacity == 120.0
  expect third_floor(10, 3).demand == 5.0
}

test "demand that equals capacity has a wait, and any more has a queue" {
  expect third_floor(80, 1).outcome is :wait(_)
  expect third_floor(80, 1).percent_full() == 100
  expect third_floor(81, 1).outcome == :queue(0.5)
  expect third_floor(81, 1).percent_full() == 102
}

test "overloaded cars go full, and need longer than the peak" {
  bank = third_floor(200, 2)
  expect bank.outcome == :queue(20.0)
  expect bank.trip.load == 2.0 and bank.interval() == 15.0
  expect bank.minutes_needed(simple_block([])) == 13
}

test "a car carries as many people as gather during its trip" {
  // One person comes every 20 seconds, and load = (26 + 2 × load) / 20.
  expect third_floor(60, 1).trip.load.is_near(26.0 / 18.0, 1e-9)
}

test "on a quiet morning, a lone car is half a trip away" {
  expect third_floor(1, 1).trip.load == 1.0
  expect seconds_waited(third_floor(1, 1)).is_near(14.0, 0.02)
}

test "however many cars there are, one has to climb from the lobby" {
  // The climb takes 8 seconds, and the other 12 are divided by ten.
  expect seconds_waited(third_floor(1, 9)).is_near(9.2, 0.02)
}

test "full cars add to the wait" {
  // Half a trip is 14.44 seconds. At 75% of capacity the endless queue's wait is 19.77 seconds and
  // the limit is 58.27, which add 0.5 / (1 / 19.77 + 1 / 58.27) = 7.38.
  expect seconds_waited(third_floor(60, 1)).is_near(21.82, 0.02)
}

test "another car never makes things worse" (block: Block) {
  floors = block.occupied_floors()
  if floors.is_empty() { return }

  route = Route(block, floors)
  for cars in 1..block.cars {
    match (Bank(block, route, cars).outcome, Bank(block, route, cars + 1).outcome) {
      (:wait(before), :wait(after)) => expect 0s < after <= before
      (:queue(before), :queue(after)) => expect after < before
      (before, _) => expect before is :queue(_)
    }
  }
}
