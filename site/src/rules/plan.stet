// A plan is a scheme whose banks have been given the working cars.
import ./bank { Bank, Outcome, has_room }
import ./block { Block, CarNumber, max_cars }
import ./overall { is_overall, overall }
import ./pool { Pool, can_share, have_a_car_each }
import ./ranking { rank }
import ./route { Route }
import ./scheme { Division, Scheme, division_of, floors_meant_for, has_residents, is_meant_for }
import ./sharing { best_share, is_best_share }

part proofs/plan

// If there are two banks, the odd or the low one is first.
pub type Plan {
  pub readonly scheme: Scheme,
  pub readonly banks: List<Bank>,
  // Which cars each bank has, and the working cars that fit neither.
  pub readonly cars: List<List<CarNumber>>,
  pub readonly idle: List<CarNumber>,
}
  claim @banks.size == if @scheme == :all_floors { 1 } else { 2 }
  claim @cars.size == @banks.size and every at, bank in @banks { @cars[at].size == bank.car_count }

// The rule that every plan keeps.
pub spec fn is_sound(plan: Plan, block: Block, closed: CarNumber?) -> Bool {
  // Each occupied floor is served by just one bank, and no car stops where nobody lives.
  is_covered = every floor: Int {
    plan.banks.count(bank => bank.floors.has(floor))
      == if block.residents_on(floor) > 0 { 1 } else { 0 }
  }

  // Each bank has whole cars of its own. With the idle ones, they're the cars that still work.
  has_cars = every bank in plan.banks { bank.car_count >= 1 }
  adds_up =
    plan.banks.sum(bank => bank.car_count) + plan.idle.size == block.working_cars(closed).size
  are_placed = every car: CarNumber {
    plan.cars.count(cars => cars.has(car)) + (if plan.idle.has(car) { 1 } else { 0 })
      == if car < block.cars and some(car) != closed { 1 } else { 0 }
  }

  // A car has a door wherever it's sent, and only stands idle if it fits no bank.
  have_doors = every at, bank in plan.banks {
    every car in plan.cars[at] { block.fits(car, bank.floors) }
  }

  are_spare = every car in plan.idle {
    every bank in plan.banks { not block.fits(car, bank.floors) }
  }

  is_covered and has_cars and adds_up and are_placed and have_doors and are_spare
}

// Each bank has just the occupied floors that the plan's scheme means it to have.
spec fn keeps_to_its_scheme(plan: Plan, block: Block) -> Bool {
  are_as_meant = every position, bank in plan.banks {
    bank.floors
      == block.occupied_floors().filter(floor => is_meant_for(plan.scheme, position, floor))
  }

  // A zone is named by its first and last floors, so no floor in that range is the other zone's.
  are_zones_apart = if plan.scheme is :zones(_) {
    every low in plan.banks[0].floors {
      every high in plan.banks[1].floors { low < high }
    }
  }

  // With odd and even floors, no car has two neighboring floors to stop at.
  do_floors_alternate = if plan.scheme == :odd_even {
    every bank in plan.banks {
      every floor in bank.floors { not bank.floors.has(floor + 1) }
    }
  }

  are_as_meant and are_zones_apart and do_floors_alternate
}

// A lone bank has every working car that fits it.
spec fn has_all_that_fit(bank: Bank, block: Block, closed: CarNumber?) -> Bool {
  bank.car_count == block.working_cars(closed).count(car => block.fits(car, bank.floors))
}

// The rule for how a plan with two banks shares its cars.
pub spec fn is_well_shared(plan: Plan, block: Block, closed: CarNumber?) -> Bool {
  (low, high) = (plan.banks[0], plan.banks[1])
  is_best = can_share(block, closed, low.floors, high.floors, low.car_count, high.car_count)
    and is_best_share(plan.banks, block, closed, low.floors, high.floors)

  // Two cars could only swap banks if the earlier letter is in the first.
  are_in_order = every one in plan.cars[0] {
    every other in plan.cars[1] {
      if block.fits(one, high.floors) and block.fits(other, low.floors) { one < other }
    }
  }

  // A queue is never shown if some way to share the cars would have room for everyone.
  has_no_needless_queue = if plan.outcome() is :queue(_, _) {
    every share in 1..max_cars {
      spec rest = low.car_count + high.car_count - share
      if can_share(block, closed, low.floors, high.floors, share, rest) {
        not (has_room(block, low.floors, share) and has_room(block, high.floors, rest))
      }
    }
  }

  is_best and are_in_order and has_no_needless_queue
}

// A scheme has a plan unless one of its banks would have nobody to carry, or no car of its own.
pub spec fn is_possible(block: Block, scheme: Scheme, closed: CarNumber?) -> Bool {
  (first, second) = (floors_meant_for(block, scheme, 0), floors_meant_for(block, scheme, 1))
  if not has_residents(block, scheme) { return false }
  if scheme != :all_floors { return have_a_car_each(block, closed, first, second) }
  any car in block.working_cars(closed) { block.fits(car, first) }
}

// The plan for a scheme, worked out from scratch. The rest of its claims are on give_cars.
pub fn make(block: Block, scheme: Scheme, closed: CarNumber?) -> Plan? {
  claim never panics except [route.checked_trip_time, bank.checked_wait]
  claim (result is not none) == is_possible(block, scheme, closed)
  claim if result is some(plan) { plan.scheme == scheme and is_sound(plan, block, closed) }
  claim if result is some(plan) {
    every bank in plan.banks { bank.is_for(block) }
  }

  claim if result is some(plan) and plan.banks is [only] {
    only.floors == block.occupied_floors() and has_all_that_fit(only, block, closed)
  }

  give_cars(block, try division_of(block, scheme), closed)
}

// This is none if the banks can't each have a car.
pub fn give_cars(block: Block, division: Division, closed: CarNumber?) -> Plan? {
  proved require division.is_for(block)

  spec scheme = division.scheme

  claim never panics except [bank.checked_wait]
  claim (result is not none) == is_possible(block, scheme, closed)
  claim if result is some(plan) { plan.scheme == scheme and is_sound(plan, block, closed) }
  claim if result is some(plan) {
    every bank in plan.banks { bank.is_for(block) }
  }

  claim if result is some(plan) { keeps_to_its_scheme(plan, block) }
  claim if result is some(plan) and plan.banks is [only] { has_all_that_fit(only, block, closed) }
  claim if result is some(plan) and plan.banks.size == 2 { is_well_shared(plan, block, closed) }

  if division.scheme == :all_floors { return one_bank_plan(block, division.routes[0], closed) }
  two_bank_plan(block, division, closed)
}

fn one_bank_plan(block: Block, route: Route, closed: CarNumber?) -> Plan? {
  working = block.working_cars(closed)
  cars = working.filter(car => block.fits(car, route.floors))
  if cars.is_empty() { return none }

  idle = working.filter(car => not block.fits(car, route.floors))
  Plan { scheme: :all_floors, banks: [Bank(block, route, cars.size)], cars: [cars], idle }
}

fn two_bank_plan(block: Block, division: Division, closed: CarNumber?) -> Plan? {
  proved require division.is_for(block) and division.scheme != :all_floors

  claim (result is not none) == is_possible(block, division.scheme, closed)
  claim if result is some(plan) {
    plan.scheme == division.scheme and is_sound(plan, block, closed)
  }

  claim if result is some(plan) { keeps_to_its_scheme(plan, block) }
  claim if result is some(plan) { is_well_shared(plan, block, closed) }

  (first, second) = (division.routes[0], division.routes[1])
  pool = Pool(block, closed, first.floors, second.floors)
  if pool.least_share() > pool.most_share() { return none }

  banks = best_share(block, first, second, pool)
  cars = pool.deal(banks[0].car_count)
  proof each_floor_has_one_bank(block, division, banks)
  Plan { scheme: division.scheme, banks, cars, idle: pool.neither }
}

pub fn Plan.outcome(self) -> Outcome {
  claim never panics

  claim is_overall(result, @banks)

  // One bank's good wait never hides another's queue, or makes it seem to clear sooner.
  claim (result is :queue(_, _)) == @banks.any(bank => bank.demand > bank.capacity)
  claim every bank in @banks {
    if bank.outcome is :queue(people, clearing) {
      result is :queue(all_people, all_clear) and all_people >= people and all_clear >= clearing
    }
  }

  // A plan never looks better than its best bank, or worse than its worst.
  claim any bank in @banks { rank(bank.outcome) <= rank(result) }
  claim any bank in @banks { rank(bank.outcome) >= rank(result) }

  overall(@banks)
}
