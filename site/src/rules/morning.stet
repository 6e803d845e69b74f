// One morning, played out person by person. It shares only the timing of a hop with the estimates,
// so the tests use it to check them.
import random
import ./bank { Bank }
import ./block { Block }
import ./motion

// Times in this file are in seconds from the start of the peak.
pub data Call { floor: Int, at: F64 }

// `picked_up` is none for someone who's still waiting when the run ends.
pub data Rider { floor: Int, called: F64, picked_up: F64? = none }

// A flight between two floors, or a stop if they're the same.
pub data Leg { start: F64, seconds: F64, from: Int, to: Int, aboard: Int }

pub fn Leg.end(self) -> F64 { @start + @seconds }

// What one bank did. Each car has a list of legs, and waits in the lobby between them.
pub data Run { riders: List<Rider>, cars: List<List<Leg>> }

// Each flight lasts as long as the rule for hops says.
spec fn are_flights_timed(legs: [Leg], block: Block) -> Bool {
  every leg in legs {
    if leg.from != leg.to {
      motion.is_flight_time(leg.seconds, block, (leg.to - leg.from).abs())
    }
  }
}

// Who calls a car during the peak, in order of time. A seed always gives the same morning.
pub fn calls(block: Block, seed: Int) -> List<Call> {
  var rng = random.new(seed), found = List<Call>()
  for floor in block.occupied_floors() {
    // A floor that averages 11.2 departures has 12 on one morning in five.
    leaving = (block.residents_on(floor) * block.peak_percent + rng.below(100)) / 100
    for _ in 0..leaving {
      found.push(Call { floor, at: rng.float() * block.peak_seconds() })
    }
  }

  found.sort_by(call => call.at.ordered_bits())
  found
}

// Runs a bank's cars until `end`, always moving the one that's next free.
pub fn run(block: Block, bank: Bank, calls: [Call], end: F64) -> Run {
  claim result.cars.size == bank.car_count
  claim every legs in result.cars { are_flights_timed(legs, block) }

  served = calls.filter(call => bank.floors.has(call.floor))
  var riders = Riders { all: served.map(call => Rider { floor: call.floor, called: call.at }) }

  var cars = List.filled(bank.car_count, Car {})
  loop {
    invariant every car in cars { are_flights_timed(car.legs, block) }

    var next = 0
    for i, car in cars {
      if car.free_at < cars[next].free_at { next = i }
    }

    if cars[next].free_at > end { break }
    cars[next].take_turn(block, edit riders)
  }

  Run { riders: riders.all, cars: cars.map(car => car.legs) }
}

// Riders go by their positions in `all`. The first `arrived` of them have called, and those in
// `unanswered` have no car coming yet.
type Riders { all: List<Rider>, arrived: Int = 0, unanswered: List<Int> = [] }

// Takes up to `room` of the calls from `top` or below, oldest first.
fn Riders.answer(edit self, now: F64, top: Int, room: Int) -> List<Int> {
  while @arrived < @all.size and @all[@arrived].called <= now {
    @unanswered.push(@arrived)
    @arrived += 1
  }

  var answered = List<Int>(), at = 0
  while answered.size < room and at < @unanswered.size {
    if @all[@unanswered[at]].floor <= top { answered.push(@unanswered.remove(at)) } else { at += 1 }
  }

  answered
}

fn Riders.next_call(self) -> F64 { @all.get(@arrived)?.called else F64.infinity() }

// `promised` are the riders that it has kept room for.
type Car {
  free_at: F64 = 0.0,
  floor: Int = 0,
  aboard: Int = 0,
  promised: List<Int> = [],
  legs: List<Leg> = [],
}

fn Car.take_turn(edit self, block: Block, edit riders: Riders) {
  claim if are_flights_timed(old @legs, block) { are_flights_timed(@legs, block) }

  if @floor == 0 and @aboard > 0 {
    @stop(block, @aboard)
    @aboard = 0
    return
  }

  top = if @floor == 0 { block.floors } else { @floor }
  @promised.append(riders.answer(@free_at, top, block.capacity - @aboard - @promised.size))
  if @floor > 0 { @pick_up(block, edit riders) }

  target = @promised.map(rider => riders.all[rider].floor).max() else 0
  if target == @floor {
    @free_at = riders.next_call()
  } else {
    @add_leg(target, motion.flight_time(block, (target - @floor).abs()))
  }
}

fn Car.pick_up(edit self, block: Block, edit riders: Riders) {
  boarding = @promised.filter(rider => riders.all[rider].floor == @floor)
  for rider in boarding { riders.all[rider].picked_up = @free_at }
  @promised.retain(rider => not boarding.has(rider))
  @aboard += boarding.size
  @stop(block, boarding.size)
}

fn Car.stop(edit self, block: Block, people: Int) {
  @add_leg(@floor, block.door_opening + F64(people) * block.step_time + block.door_closing)
}

fn Car.add_leg(edit self, to: Int, seconds: F64) {
  @legs.push(Leg { start: @free_at, seconds, from: @floor, to, aboard: @aboard })
  @free_at += seconds
  @floor = to
}
