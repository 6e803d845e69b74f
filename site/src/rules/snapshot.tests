import ./bank { Bank }
import ./morning { Call }
import ./route { Route }
import ./samples { extreme_blocks, simple_block }

fn three_floors() -> Block { Block { ..simple_block([5, 5, 5]), peak_minutes: 5 } }

// The car reaches floor 3 after 8 seconds, floor 1 after 20, and floor 2 after 43.
fn three_calls() -> Run {
  bank = Bank(three_floors(), Route(three_floors(), [1, 2, 3]), 1)
  calls = [Call { floor: 1, at: 0.0 }, Call { floor: 3, at: 0.0 }, Call { floor: 2, at: 1.0 }]
  morning.run(three_floors(), bank, calls, 300.0)
}

test "people wait from their call until their car comes" {
  expect waiting_at(three_floors(), [three_calls()], 0.5) == [0, 1, 0, 1]
  expect waiting_at(three_floors(), [three_calls()], 9.0) == [0, 1, 1, 0]
  expect queue_over_time(three_floors(), [three_calls()], 20)[..5] == [2, 2, 1, 0, 0]
}

test "a car is seen speeding up, stopped with its doors open, and at rest in the lobby" {
  seen = [2.0, 10.0, 17.0, 200.0].map(now => cars_at(three_floors(), three_calls(), now)[0])
  expect seen == [
    CarPosition { height: 0.5, aboard: 0, is_open: false },
    CarPosition { height: 3.0, aboard: 1, is_open: true },
    CarPosition { height: 2.0, aboard: 1, is_open: false },
    CarPosition { height: 0.0, aboard: 0, is_open: false },
  ]
}

test "in an extreme block, each car is seen in its shaft, and nobody waits on an empty floor" {
  set_time_limit(120s)

  for i, block in extreme_blocks() {
    bank = Bank(block, Route(block, block.occupied_floors()), 1 + i % 9)
    ran = morning.run(block, bank, morning.calls(block, i), block.peak_seconds())
    for share in [0.0, 0.37, 1.0] {
      now = share * block.peak_seconds()
      for car in cars_at(block, ran, now) {
        expect 0.0 <= car.height <= F64(block.floors) and 0 <= car.aboard <= block.capacity
      }

      for floor, waiting in waiting_at(block, [ran], now) {
        expect 0 <= waiting <= block.residents_on(floor)
      }
    }
  }
}
