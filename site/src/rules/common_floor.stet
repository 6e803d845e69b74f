// What the page says of the common floor. A plan is made without it, and only read here.
import ./block { Block, CarNumber, CommonFloor }
import ./closure { Closure }
import ./plan { Plan, is_sound }

// The common floor, unless there's none or it's ignored.
pub fn floor_in_use(block: Block) -> CommonFloor? {
  claim never panics
  claim every floor: CommonFloor {
    (result == some(floor))
      == (block.common_floor == some(floor)
        and floor <= block.floors
        and not block.occupied_floors().has(floor))
  }

  floor = try block.common_floor
  if floor > block.floors or block.residents_on(floor) > 0 { none } else { floor }
}

// The floors above the lobby that a notice lists for the bank at `position`. A resident may board
// any of its cars, so it only has the common floor if they all open there.
pub fn stops(block: Block, plan: Plan, position: Int) -> List<Int> {
  require 0 <= position < plan.banks.size

  spec own = plan.banks[position].floors

  claim never panics
  claim if floor_in_use(block) is none { result == own }
  claim every floor: Int {
    spec is_added = floor_in_use(block) is some(common)
      and floor == common
      and every car in plan.cars[position] { block.landings_of(car).opens_on(floor) }
    result.has(floor) == (own.has(floor) or is_added)
  }

  claim if block.can_serve(own) {
    every high in 0..result.size {
      every low in 0..high { result[low] < result[high] }
    }
  }

  floors = plan.banks[position].floors
  common = floor_in_use(block) else return floors
  if not plan.cars[position].all(car => block.landings_of(car).opens_on(common)) { return floors }

  floors.filter(floor => floor < common) + [common] + floors.filter(floor => floor > common)
}

// The running cars that open on a floor, in order of letter.
pub fn cars_to(block: Block, plan: Plan, floor: CommonFloor) -> List<CarNumber> {
  claim never panics
  claim every closed: CarNumber {
    if is_sound(plan, block, closed) {
      every car: CarNumber {
        spec is_running = car < block.cars and car != closed and not plan.idle.has(car)
        result.has(car) == (is_running and block.landings_of(car).opens_on(floor))
      }
    }
  }

  claim every later in 0..result.size {
    every earlier in 0..later { result[earlier] < result[later] }
  }

  block.working_cars(none).filter(car => {
    plan.cars.any(cars => cars.has(car)) and block.landings_of(car).opens_on(floor)
  })
}

// The common floor, if the advice for a closure runs no car that stops there.
pub fn missed_floor(block: Block, closure: Closure) -> CommonFloor? {
  claim never panics
  claim if result is some(floor) {
    floor_in_use(block) == some(floor) and closure is :advised(_)
  }

  claim if floor_in_use(block) is some(floor) and closure is :advised(found) {
    (result is not none) == cars_to(block, found.best, floor).is_empty()
  }

  :advised(found) = closure else return none
  floor = try floor_in_use(block)
  if cars_to(block, found.best, floor).is_empty() { floor } else { none }
}

// Whichever of a bank's cars a resident boards, it has a door at each stop that's listed.
pub proof fn every_stop_has_a_door(block: Block, closed: CarNumber, plan: Plan, position: Int) {
  require is_sound(plan, block, closed) and 0 <= position < plan.banks.size

  claim every car in plan.cars[position] { block.fits(car, stops(block, plan, position)) }
}
