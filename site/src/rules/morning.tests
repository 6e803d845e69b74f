import ./block { Capacity, CarCount, Residents, example }
import ./comparison { compare }
import ./plan { make }
import ./route { Route, as_float }
import ./samples { car_a, simple_block }
import ./scheme { Scheme }
import ./survey { Survey }

fn bank_of(block: Block, cars: Int) -> Bank {
  Bank(block, Route(block, block.occupied_floors()), cars)
}

test "a car climbs to the highest call, fills on the way down, and comes back for the rest" {
  block = simple_block([5, 5, 5])
  called = [Call { floor: 1, at: 0.0 }, Call { floor: 3, at: 0.0 }, Call { floor: 2, at: 1.0 }]
  ran = run(block, bank_of(block, 1), called, 600.0)
  expect ran.riders.map(rider => rider.picked_up else 0.0) == [20.0, 8.0, 43.0]
  expect ran.cars[0].map(leg => leg.to) == [3, 3, 1, 1, 0, 0, 2, 2, 0, 0]
  expect ran.cars[0].map(leg => leg.aboard) == [0, 1, 1, 2, 2, 2, 0, 1, 1, 1]
}

test "a simulated car's short hops never reach full speed" {
  block = Block { ..simple_block([5, 0, 0, 5]), speed: 10.0 }
  called = [Call { floor: 4, at: 0.0 }, Call { floor: 1, at: 0.0 }]
  flights = run(block, bank_of(block, 1), called, 600.0).cars[0].filter(leg => leg.from != leg.to)
  expect flights.map(leg => (leg.start.round_to(2), leg.end().round_to(2)))
    == [(0.0, 8.0), (14.0, 20.93), (26.93, 30.93)]
}

test "a morning has its share of each floor's residents" {
  called = calls(simple_block([10, 0, 30]), 1)
  expect called.count(call => call.floor == 1) == 5 and called.size == 20
  expect called.all(call => 0.0 <= call.at < 600.0)
}

test "a floor's part of a person leaves on that share of the mornings" {
  block = Block { ..simple_block([10]), peak_percent: 12 }
  mornings = List.filled_by(1_000, seed => calls(block, seed).size)
  expect mornings.all(leaving => leaving is 1 | 2) and 1_160 <= mornings.sum() <= 1_240
}

test "in every plan, everyone is carried once, by cars that keep to their floors and their size" (
  residents: [u8],
  cars: CarCount,
  capacity: Capacity,
  seed: u8,
) {
  few: List<Residents> = residents[..min(8, residents.size)].map(count => Int(count) % 20)
  block = Block { ..simple_block(few), cars, capacity }
  found = compare(Survey(block), car_a) else return
  called = calls(block, seed)
  for plan in found.plans {
    var carried = 0
    for bank in plan.banks {
      ran = run(block, bank, called, 1e6)
      expect ran.riders.all(rider => rider.picked_up is some(time) and time >= rider.called)
      for leg in ran.cars.flat_map(legs => legs) {
        expect leg.aboard <= capacity and (leg.to == 0 or bank.floors.has(leg.to))
        if leg.from == 0 and leg.to == 0 { carried += leg.aboard }
      }
    }

    expect carried == called.size
  }
}

test "the estimated wait is within a quarter of the simulated one" {
  block = Block { ..example(), peak_percent: each(5, 15, 25, 32, 36), cars: each(3, 5, 7) }
  made =
    make(block, each(Scheme.all_floors, :odd_even, :zones(21)), car_a) else panic("there's no plan")
  for bank in made.banks {
    :wait(estimate) = bank.outcome else continue
    var waits = List<F64>()
    for seed in 0..40 {
      for rider in run(block, bank, calls(block, seed), 1e6).riders {
        waits.push((rider.picked_up else panic("left behind")) - rider.called)
      }
    }

    simulated = waits.sum() / F64(waits.size)
    expect (F64(estimate.ms()) / 1000.0).is_near(simulated, simulated / 4.0)
  }
}

test "overloaded cars carry what the estimate says, to within 5%" {
  block = Block { ..example(), usual_residents: 200, peak_percent: 100, peak_minutes: 120 }
  bank = bank_of(block, 4)
  ran = run(block, bank, calls(block, 1), block.peak_seconds())
  carried = F64(ran.riders.count(rider => rider.picked_up is not none))
  expect as_float(bank.capacity).is_near(carried, carried / 20.0)
}
