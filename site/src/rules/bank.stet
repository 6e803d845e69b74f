// A bank is some cars and the floors that they serve. This file says how long people wait for one.
import math
import ./block { Block, max_cars, max_population }
import ./route { People, Route, as_float, chance_of_a_call }
import ./trip { Trip }

// Cars that keep up have an average wait. Those that don't have none, since it goes on rising. They
// have a queue instead, which grows steadily to `people` at the end of the peak, and then takes
// `clearing` to carry.
pub type Outcome = wait(Duration) | queue(people: People, clearing: Duration)

pub type Bank {
  pub readonly floors: List<Int>,
  pub readonly car_count: Int,
  pub readonly residents: Int,
  // The people who leave during the peak, and the most that the cars can carry in that time.
  pub readonly demand: People,
  pub readonly capacity: People,
  pub readonly trip: Trip,
  pub readonly outcome: Outcome,
}
  claim 1 <= @car_count <= max_cars and not @floors.is_empty()
  claim 1 <= @residents <= max_population and 0 < @demand.units <= 100 * @residents
  claim @capacity.units > 0
  claim match @outcome {
    :wait(time) => 1s <= time <= 24h
    :queue(_, clearing) => clearing > 0s
  }
  // There's a queue in place of a wait just when demand exceeds capacity, and it's the excess.
  claim match @outcome {
    :wait(_) => @demand <= @capacity
    :queue(people, _) => @demand > @capacity and people.units == @demand.units - @capacity.units
  }

// The hundredths of a person that full cars carry in `minutes`, rounded down.
pub spec fn carried_in(minutes: Int, block: Block, route: Route, car_count: Int) -> Int {
  100 * (car_count * block.capacity) * (minutes * 60_000_000) / route.full_trip_time.micros()
}

// Whether that many cars can carry everyone who leaves those floors during the peak.
pub spec fn has_room(block: Block, floors: [Int], car_count: Int) -> Bool {
  if not (block.can_serve(floors) and Route(block, floors) returns _) { return false }
  route = Route(block, floors)
  route.leaving.units <= carried_in(block.peak_minutes, block, route, car_count)
}

pub fn Bank.new(block: Block, route: Route, car_count: Int) -> Bank {
  require 1 <= car_count <= max_cars

  claim never panics except [checked_wait]
  claim result.floors == route.floors
    and result.car_count == car_count
    and result.demand == route.leaving
  claim result.residents == route.residents
  claim result.capacity.units == carried_in(block.peak_minutes, block, route, car_count)

  // A queue's time to clear is the fewest milliseconds in which the cars carry it, at the pace that
  // they kept during the peak.
  claim if result.outcome is :queue(people, clearing) {
    (clearing.ms() - 1) * result.capacity.units
      < people.units * block.peak_minutes * 60_000
      <= clearing.ms() * result.capacity.units
  }

  // In floats, a capacity that equals the demand could come out just under it, and show a queue.
  places = People(car_count * block.capacity)
  peak = block.peak_minutes * 1m
  capacity = People.units(places.units * peak.micros() / route.full_trip_time.micros())
  demand = route.leaving
  rate_per_car = as_float(demand) / block.peak_seconds() / F64(car_count)
  trip = route.usual_trip(rate_per_car)
  outcome: Outcome = if demand > capacity {
    excess = demand - capacity
    :queue(excess, Duration.from_ms((peak.ms() * excess.units).ceil_div(capacity.units)))
  } else {
    strain = as_float(demand) / as_float(capacity)
    seconds = wait_for_a_car(route, trip, car_count, rate_per_car)
      + wait_for_room(block, route, car_count, strain)
    :wait(checked_wait(seconds))
  }

  Bank {
    floors: route.floors,
    car_count,
    residents: route.residents,
    demand,
    capacity,
    trip,
    outcome,
  }
}

// Whether a bank's figures are this block's, for the floors and the cars that it has.
pub spec fn Bank.is_for(self, block: Block) -> Bool {
  if not (block.can_serve(@floors) and Route(block, @floors) returns _) { return false }
  route = Route(block, @floors)
  Bank(block, route, @car_count) returns _ and identical(self, Bank(block, route, @car_count))
}

// The prover can't follow the powers in the wait's formula, so its range is checked on every call.
fn checked_wait(seconds: F64) -> Duration {
  claim Duration.from_float_seconds(seconds) == some(result)
  claim 1s <= result <= 24h

  if not (1.5 <= seconds <= 80_000.0) { panic("no car keeps up with a wait of {seconds} seconds") }
  Duration.from_float_seconds(seconds) else never
}

// An idle car only has to climb from the lobby. A busy one first has half of the rest of a trip to
// go, on average. Cars bunch together, so it takes four of them to halve that, and not two.
fn wait_for_a_car(route: Route, trip: Trip, car_count: Int, rate: F64) -> F64 {
  until_free = (trip.seconds() - route.climb) / 2.0 / F64(car_count).sqrt()
  route.climb + chance_of_a_call(trip, rate) * until_free
}

// The extra wait from cars that come by full, where `strain` is demand over capacity.
fn wait_for_room(block: Block, route: Route, car_count: Int, strain: F64) -> F64 {
  // In a peak that never ended, the wait would be `crowding / (1 - strain)`. That's Sakasegawa's
  // formula for a queue, with each place in a car as a server.
  full = route.full_trip()
  interval = full.seconds() / F64(car_count)
  crowding = interval * strain.pow((2.0 * (full.load + 1.0)).sqrt() - 1.0) / (2.0 * full.load)

  // A real peak ends. Even right at capacity, its queue only has time to wander this far.
  rate = as_float(route.leaving) / block.peak_seconds()
  limit = 2.0 / 3.0 * (2.0 * block.peak_seconds() / (math.pi * rate)).sqrt()

  // This follows whichever is smaller. The half is fitted to simulated mornings.
  0.5 * crowding * limit / (crowding + limit * (1.0 - strain))
}

// Demand as a percentage of capacity. It's rounded up, so that an overload never reads as 100%.
pub fn Bank.percent_full(self) -> Int {
  claim never panics
  claim (result - 1) * @capacity.units < 100 * @demand.units <= result * @capacity.units
  claim (result > 100) == (@outcome is :queue(_, _))

  (@demand.units * 100).ceil_div(@capacity.units)
}

// The seconds from one car to the next.
pub fn Bank.interval(self) -> F64 { @trip.seconds() / F64(@car_count) }
