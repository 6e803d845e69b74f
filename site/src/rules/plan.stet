// A plan divides the floors into banks, and shares the working cars among them.
import ./bank { Bank, Outcome, has_room }
import ./block { Block, CarNumber, max_cars }
import ./pool { Pool, can_share, have_a_car_each }
import ./route { People, Route }

// With zones, `divide` is the top floor of the low zone.
pub type Scheme = all_floors | odd_even | zones(divide: Int)

// If there are two banks, the odd or the low one is first.
pub type Plan {
  pub readonly scheme: Scheme,
  pub readonly banks: List<Bank>,
  // Which cars each bank has, and the working cars that fit neither.
  pub readonly cars: List<List<CarNumber>>,
  pub readonly idle: List<CarNumber>,
}
  claim @banks.size == if @scheme == :all_floors { 1 } else { 2 }
  claim @cars.size == @banks.size and every at, bank in @banks { @cars[at].size == bank.car_count }

// The rule that every plan keeps.
pub spec fn is_sound(plan: Plan, block: Block, closed: CarNumber?) -> Bool {
  // Each occupied floor is served by just one bank, and no car stops where nobody lives.
  is_covered = every floor: Int {
    plan.banks.count(bank => bank.floors.has(floor))
      == if block.residents_on(floor) > 0 { 1 } else { 0 }
  }

  // Each bank has whole cars of its own. With the idle ones, they're the cars that still work.
  has_cars = every bank in plan.banks { bank.car_count >= 1 }
  adds_up =
    plan.banks.sum(bank => bank.car_count) + plan.idle.size == block.working_cars(closed).size
  are_placed = every car: CarNumber {
    plan.cars.count(cars => cars.has(car)) + (if plan.idle.has(car) { 1 } else { 0 })
      == if car < block.cars and some(car) != closed { 1 } else { 0 }
  }

  // A car has a door wherever it's sent, and only stands idle if it fits no bank.
  have_doors = every at, bank in plan.banks {
    every car in plan.cars[at] { block.fits(car, bank.floors) }
  }

  are_spare = every car in plan.idle {
    every bank in plan.banks { not block.fits(car, bank.floors) }
  }

  is_covered and has_cars and adds_up and are_placed and have_doors and are_spare
}

// Which floors each of a scheme's banks is for. The code has its own is_in_first_bank. Keep the two
// apart, so that a slip in either is caught.
spec fn is_meant_for(scheme: Scheme, position: Int, floor: Int) -> Bool {
  match scheme {
    :all_floors => position == 0
    :odd_even => if position == 0 { floor % 2 != 0 } else { floor % 2 == 0 }
    :zones(divide) => if position == 0 { floor < divide + 1 } else { floor > divide }
  }
}

pub spec fn floors_meant_for(block: Block, scheme: Scheme, position: Int) -> [Int] {
  block.occupied_floors().filter(floor => is_meant_for(scheme, position, floor))
}

// A scheme has a plan unless one of its banks would have nobody to carry, or no car of its own.
pub spec fn is_possible(block: Block, scheme: Scheme, closed: CarNumber?) -> Bool {
  (first, second) = (floors_meant_for(block, scheme, 0), floors_meant_for(block, scheme, 1))
  if not has_residents(block, scheme) { return false }
  if scheme != :all_floors { return have_a_car_each(block, closed, first, second) }
  any car in block.working_cars(closed) { block.fits(car, first) }
}

// The plan for a scheme, worked out from scratch. The rest of its claims are on give_cars.
pub fn make(block: Block, scheme: Scheme, closed: CarNumber?) -> Plan? {
  claim never panics except [route.checked_trip_time, bank.checked_wait]
  claim (result is not none) == is_possible(block, scheme, closed)
  claim if result is some(plan) { plan.scheme == scheme and is_sound(plan, block, closed) }
  claim if result is some(plan) {
    every bank in plan.banks { bank.is_for(block) }
  }

  claim if result is some(plan) and plan.banks is [only] {
    only.floors == block.occupied_floors()
      and only.car_count == block.working_cars(closed).count(car => block.fits(car, only.floors))
  }

  give_cars(block, try division_of(block, scheme), closed)
}

// A scheme's routes, one for each bank. They're the slow part of a plan, and are the same whichever
// car is closed.
pub type Division { pub readonly scheme: Scheme, routes: List<Route> }
  claim @routes.size == if @scheme == :all_floors { 1 } else { 2 }

pub spec fn Division.is_for(self, block: Block) -> Bool {
  every position, route in @routes {
    route.floors == floors_meant_for(block, @scheme, position) and is_route_in(block, route)
  }
}

spec fn is_route_in(block: Block, route: Route) -> Bool {
  block.can_serve(route.floors)
    and Route(block, route.floors) returns _
    and identical(route, Route(block, route.floors))
}

// Whether each of a scheme's banks would have someone to carry.
pub spec fn has_residents(block: Block, scheme: Scheme) -> Bool {
  not floors_meant_for(block, scheme, 0).is_empty()
    and (scheme == :all_floors or not floors_meant_for(block, scheme, 1).is_empty())
}

pub fn division_of(block: Block, scheme: Scheme) -> Division? {
  claim never panics except [route.checked_trip_time]
  claim (result is not none) == has_residents(block, scheme)
  claim if result is some(division) { division.scheme == scheme and division.is_for(block) }

  occupied = block.occupied_floors()
  first = occupied.filter(floor => is_in_first_bank(scheme, floor))
  second = occupied.filter(floor => not is_in_first_bank(scheme, floor))
  if first.is_empty() { return none }
  if scheme == :all_floors { return Division { scheme, routes: [Route(block, first)] } }
  if second.is_empty() { return none }

  Division { scheme, routes: [Route(block, first), Route(block, second)] }
}

// This is none if the banks can't each have a car.
pub fn give_cars(block: Block, division: Division, closed: CarNumber?) -> Plan? {
  proved require division.is_for(block)

  spec scheme = division.scheme

  claim never panics except [bank.checked_wait]
  claim (result is not none) == is_possible(block, scheme, closed)
  claim if result is some(plan) { plan.scheme == scheme and is_sound(plan, block, closed) }
  claim if result is some(plan) {
    every bank in plan.banks { bank.is_for(block) }
  }

  claim if result is some(plan) {
    every position, bank in plan.banks {
      bank.floors == block.occupied_floors().filter(floor => is_meant_for(scheme, position, floor))
    }
  }

  // A zone is named by its first and last floors, so no floor in that range is the other zone's.
  claim if result is some(plan) and scheme is :zones(_) {
    every low in plan.banks[0].floors {
      every high in plan.banks[1].floors { low < high }
    }
  }

  // With odd and even floors, no car has two neighboring floors to stop at.
  claim if result is some(plan) and scheme == :odd_even {
    every bank in plan.banks {
      every floor in bank.floors { not bank.floors.has(floor + 1) }
    }
  }

  claim if result is some(plan) and plan.banks is [only] {
    only.car_count == block.working_cars(closed).count(car => block.fits(car, only.floors))
  }

  // Two cars could only swap banks if the earlier letter is in the first.
  claim if result is some(plan) and plan.banks is [low, high] {
    every one in plan.cars[0] {
      every other in plan.cars[1] {
        if block.fits(one, high.floors) and block.fits(other, low.floors) { one < other }
      }
    }
  }

  claim if result is some(plan) and plan.banks is [low, high] {
    can_share(block, closed, low.floors, high.floors, low.car_count, high.car_count)
      and is_best_share(plan.banks, block, closed, low.floors, high.floors)
  }

  // A queue is never shown if some way to share the cars would have room for everyone.
  claim if result is some(plan) and plan.banks is [low, high] and plan.outcome() is :queue(_, _) {
    every share in 1..max_cars {
      spec rest = low.car_count + high.car_count - share
      if can_share(block, closed, low.floors, high.floors, share, rest) {
        not (has_room(block, low.floors, share) and has_room(block, high.floors, rest))
      }
    }
  }

  first = division.routes[0]
  if division.scheme == :all_floors {
    working = block.working_cars(closed)
    cars = working.filter(car => block.fits(car, first.floors))
    if cars.is_empty() { return none }

    idle = working.filter(car => not block.fits(car, first.floors))
    return Plan { scheme: :all_floors, banks: [Bank(block, first, cars.size)], cars: [cars], idle }
  }

  second = division.routes[1]
  pool = Pool(block, closed, first.floors, second.floors)
  if pool.least_share() > pool.most_share() { return none }

  banks = best_share(block, first, second, pool)
  cars = pool.deal(banks[0].car_count)
  prove banks[0].floors == first.floors and banks[1].floors == second.floors
  prove every car in cars[0] { block.fits(car, first.floors) }
  prove every car in cars[1] { block.fits(car, second.floors) }
  prove every floor in first.floors { is_meant_for(scheme, 0, floor) }
  prove every floor in second.floors { is_meant_for(scheme, 1, floor) }
  prove every floor: Int {
    first.floors.has(floor) == (block.residents_on(floor) > 0 and is_meant_for(scheme, 0, floor))
      and second.floors.has(floor)
        == (block.residents_on(floor) > 0 and not is_meant_for(scheme, 0, floor))
  }

  prove every floor: Int {
    banks.count(bank => bank.floors.has(floor)) == if block.residents_on(floor) > 0 { 1 } else { 0 }
  }

  Plan { scheme: division.scheme, banks, cars, idle: pool.neither }
}

table is_in_first_bank(scheme: Scheme, floor: Int) -> Bool {
  :all_floors    | _ => true
  :odd_even      | _ => floor % 2 == 1
  :zones(divide) | _ => floor <= divide
}

// No way to share the working cars between the two sets of floors does better than `banks`.
spec fn is_best_share(
  banks: [Bank],
  block: Block,
  closed: CarNumber?,
  first: [Int],
  second: [Int],
) -> Bool {
  if not (block.can_serve(first) and block.can_serve(second)) { return false }
  if not (Route(block, first) returns _ and Route(block, second) returns _) { return false }
  (one, other) = (Route(block, first), Route(block, second))
  every share in 1..max_cars {
    every rest in 1..max_cars {
      if can_share(block, closed, first, second, share, rest) {
        two_banks(block, one, other, share, rest) returns _
          and rank(overall(banks)) <= rank(overall(two_banks(block, one, other, share, rest)))
      }
    }
  }
}

// Tries each way to share the pool's cars, and returns the two banks of the best.
fn best_share(block: Block, first: Route, second: Route, pool: Pool) -> List<Bank> {
  proved require pool.least_share() <= pool.most_share()
  proved require is_route_in(block, first) and is_route_in(block, second)

  claim never panics except [bank.checked_wait]
  claim result is [one, _]
    and pool.least_share() <= one.car_count <= pool.most_share()
    and two_banks(block, first, second, one.car_count, pool.running() - one.car_count) returns _
    and identical(
      result,
      two_banks(block, first, second, one.car_count, pool.running() - one.car_count),
    )
  claim every share in pool.least_share()..=pool.most_share() {
    two_banks(block, first, second, share, pool.running() - share) returns _
      and rank(overall(result))
        <= rank(overall(two_banks(block, first, second, share, pool.running() - share)))
  }

  claim every bank in result { bank.is_for(block) }
  claim every share in pool.least_share()..=pool.most_share() {
    if has_room(block, first.floors, share)
        and has_room(block, second.floors, pool.running() - share) {
      overall(result) is :wait(_)
    }
  }

  (least, running) = (pool.least_share(), pool.running())
  shares = List.filled_by(pool.most_share() - least + 1, i => {
    two_banks(block, first, second, least + i, running - (least + i))
  })

  prove every share in least..=pool.most_share() {
    two_banks(block, first, second, share, running - share) returns _
      and identical(shares[share - least], two_banks(block, first, second, share, running - share))
  }

  prove every share in least..=pool.most_share() {
    if has_room(block, first.floors, share) and has_room(block, second.floors, running - share) {
      overall(shares[share - least]) is :wait(_)
    }
  }

  shares.min_by(banks => rank(overall(banks))) else never
}

fn two_banks(block: Block, first: Route, second: Route, share: Int, rest: Int) -> List<Bank> {
  // The claims on the best share go through this, so it mustn't leave any share untried.
  claim result is [one, other]
    and (one.floors, one.car_count) == (first.floors, share)
    and (other.floors, other.car_count) == (second.floors, rest)

  [Bank(block, first, share), Bank(block, second, rest)]
}

// What an option comes to, given how its banks do. These are the figures that are ranked.
spec fn is_overall(outcome: Outcome, banks: [Bank]) -> Bool {
  match banks {
    [only] => match (outcome, only.outcome) {
      (:wait(average), :wait(time)) => average.ms() == time.ms()
      else => outcome == only.outcome
    }
    [one, other] => match (one.outcome, other.outcome) {
      // Each resident's wait counts once, and the average is rounded down to a millisecond.
      (:wait(time), :wait(other_time)) => outcome is :wait(average)
        and average.ms()
          == (time.ms() * one.residents + other_time.ms() * other.residents)
            / (one.residents + other.residents)
      (:queue(people, clearing), :queue(more, other_clearing)) => outcome
          is :queue(all_people, all_clear)
        and all_people.units == people.units + more.units
        and all_clear == max(clearing, other_clearing)
      (:queue(_, _), :wait(_)) => outcome == one.outcome
      (:wait(_), :queue(_, _)) => outcome == other.outcome
    }
    else => false
  }
}

pub fn Plan.outcome(self) -> Outcome {
  claim never panics

  claim is_overall(result, @banks)

  // One bank's good wait never hides another's queue, or makes it seem to clear sooner.
  claim (result is :queue(_, _)) == @banks.any(bank => bank.demand > bank.capacity)
  claim every bank in @banks {
    if bank.outcome is :queue(people, clearing) {
      result is :queue(all_people, all_clear) and all_people >= people and all_clear >= clearing
    }
  }

  // An option never looks better than its best bank, or worse than its worst.
  claim any bank in @banks { rank(bank.outcome) <= rank(result) }
  claim any bank in @banks { rank(bank.outcome) >= rank(result) }

  overall(@banks)
}

// The banks' queues added up, or if there are none, the average resident's wait. One bank's spare
// room is no use to another's queue.
fn overall(banks: [Bank]) -> Outcome {
  require 1 <= banks.size <= 2

  claim never panics
  claim is_overall(result, banks)

  var queued = 0, all_clear = 0s, waited = 0, residents = 0
  for bank in banks {
    residents += bank.residents
    match bank.outcome {
      :queue(people, clearing) => {
        queued += people.units
        all_clear = max(all_clear, clearing)
      }
      :wait(time) => waited += time.ms() * bank.residents
    }
  }

  if queued > 0 { return :queue(People.units(queued), all_clear) }
  :wait(Duration.from_ms(waited / residents))
}

// Lower is better, and any wait beats any queue. Queues go by when the last of them clears. Going
// by their length would give nearly every car to the low floors, whose trips are quick, and leave
// the high floors waiting for hours.
pub table rank(outcome: Outcome) -> (Int, Int) {
  :wait(time)         => (0, time.ms())
  :queue(_, clearing) => (1, clearing.ms())
}

pub proof fn rank_prefers_shorter_waits(
  short: Duration,
  long: Duration,
  people: People,
  other: People,
) {
  require short.ms() < long.ms()

  claim rank(:wait(short)) < rank(:wait(long))
  claim rank(:wait(long)) < rank(:queue(people, short))
  claim rank(:queue(people, short)) < rank(:queue(other, long))
}

// The claims on what's best all go through `rank`, so this says all that it does, ties included.
pub proof fn rank_goes_by_time_alone(one: Outcome, other: Outcome) {
  claim (rank(one) <= rank(other)) == match (one, other) {
    (:wait(time), :wait(other_time)) => time.ms() <= other_time.ms()
    (:wait(_), :queue(_, _)) => true
    (:queue(_, _), :wait(_)) => false
    (:queue(_, clearing), :queue(_, other_clearing)) => clearing.ms() <= other_clearing.ms()
  }
}
