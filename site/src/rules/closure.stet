// What closing one car comes to, and how the block ran before any was closed.
import ./block { Block, CarNumber }
import ./comparison { Comparison, compare }
import ./plan { Plan, Scheme, is_possible, is_sound, make, rank }
import ./survey { Survey }

// A floor is cut off if someone lives there, and no working car opens on it.
pub type Closure = advised(Comparison) | no_fit | cut_off(floors: List<Int>, residents: Int)

spec fn is_cut_off(block: Block, closed: CarNumber, floor: Int) -> Bool {
  block.residents_on(floor) > 0
    and every car in 0..block.cars { car == closed or not block.landings_of(car).opens_on(floor) }
}

pub fn assess(survey: Survey, closed: CarNumber) -> Closure {
  spec block = survey.block

  claim terminates
  claim never panics except [bank.checked_wait]
  claim (result is :cut_off(_, _)) == any floor: Int { is_cut_off(block, closed, floor) }
  claim if result is :cut_off(floors, residents) {
    residents == floors.sum(floor => Int(block.residents_on(floor)))
      and block.can_serve(floors)
      and every floor: Int { floors.has(floor) == is_cut_off(block, closed, floor) }
  }

  claim if result is :advised(found) { identical(compare(survey, closed), some(found)) }

  // Advice is never kept back if some option could be run.
  claim if result is not :advised(_) {
    every scheme: Scheme { not is_possible(block, scheme, closed) }
  }

  working = survey.block.working_cars(closed)
  floors = survey.block.occupied_floors().filter(floor => {
    not working.any(car => survey.block.landings_of(car).opens_on(floor))
  })

  if not floors.is_empty() { return :cut_off(floors, survey.block.residents_of(floors)) }
  :advised(compare(survey, closed) else return :no_fit)
}

pub fn before_work(survey: Survey) -> Plan? {
  spec block = survey.block

  claim terminates
  claim never panics except [route.checked_trip_time, bank.checked_wait]
  claim (result is none) == every scheme: Scheme { not is_possible(block, scheme, none) }
  claim if result is some(plan) {
    is_sound(plan, block, none) and identical(make(block, plan.scheme, none), some(plan))
  }

  claim if result is some(plan) and block.are_cars_alike() {
    plan.scheme == :all_floors and plan.banks[0].cars == block.cars
  }

  claim if result is some(plan) and not block.are_cars_alike() {
    every scheme: Scheme {
      if make(block, scheme, none) is some(other) { rank(plan.outcome()) <= rank(other.outcome()) }
    }
  }

  if survey.block.are_cars_alike() { return make(survey.block, :all_floors, none) }
  compare(survey, none)?.best
}
