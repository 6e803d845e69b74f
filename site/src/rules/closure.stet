// What closing one car comes to, and how the block ran before any was closed.
import ./block { Block, CarNumber }
import ./comparison { Comparison, compare }
import ./plan { Plan, is_possible, is_sound, make }
import ./ranking { rank }
import ./scheme { Scheme }
import ./survey { Survey }

part proofs/closure

// A floor is cut off if someone lives there, and no working car opens on it.
pub type Closure = advised(Comparison) | no_fit | cut_off(floors: List<Int>, residents: Int)

spec fn is_cut_off(block: Block, closed: CarNumber, floor: Int) -> Bool {
  block.residents_on(floor) > 0
    and every car in 0..block.cars { car == closed or not block.landings_of(car).opens_on(floor) }
}

pub fn assess(survey: Survey, closed: CarNumber) -> Closure {
  spec block = survey.block

  claim terminates
  claim never panics except [bank.checked_wait]
  claim (result is :cut_off(_, _)) == any floor: Int { is_cut_off(block, closed, floor) }
  claim if result is :cut_off(floors, residents) {
    residents == floors.sum(floor => Int(block.residents_on(floor)))
      and block.can_serve(floors)
      and every floor: Int { floors.has(floor) == is_cut_off(block, closed, floor) }
  }

  claim if result is :advised(found) { identical(compare(survey, closed), some(found)) }

  // Advice is never kept back if some option could be run.
  claim if result is not :advised(_) {
    every scheme: Scheme { not is_possible(block, scheme, closed) }
  }

  if compare(survey, closed) is some(found) {
    proof nobody_is_cut_off(found.best, block, closed)
    return :advised(found)
  }

  floors = cut_off_floors(survey.block, closed)
  if floors.is_empty() { :no_fit } else { :cut_off(floors, survey.block.residents_of(floors)) }
}

fn cut_off_floors(block: Block, closed: CarNumber) -> List<Int> {
  claim never panics
  claim every floor: Int { result.has(floor) == is_cut_off(block, closed, floor) }
  claim result.is_empty() or block.can_serve(result)

  block.occupied_floors().filter(floor => not is_reached(block, closed, floor))
}

fn is_reached(block: Block, closed: CarNumber, floor: Int) -> Bool {
  claim result
    == any car in 0..block.cars { car != closed and block.landings_of(car).opens_on(floor) }

  for car in 0..block.cars {
    if car != closed and block.landings_of(car).opens_on(floor) { return true }
  }

  false
}

// Where the landings make no difference, there's always advice, and it uses every other car.
pub proof fn alike_cars_all_run(survey: Survey, closed: CarNumber) {
  spec block = survey.block

  require block.are_cars_alike() and closed < block.cars and not block.occupied_floors().is_empty()
  require assess(survey, closed) returns _

  claim assess(survey, closed) is :advised(found) and every plan in found.plans {
    plan.idle.is_empty() and plan.banks.sum(bank => bank.car_count) == block.cars - 1
  }

  spec car = block.working_cars(closed)[0]
  prove block.fits(car, block.occupied_floors())
  prove is_possible(block, :all_floors, closed)
  if assess(survey, closed) is :advised(found) {
    prove every plan in found.plans { plan.idle.is_empty() } by {
      none_is_idle(plan, block, closed)
    }
  }
}

pub fn before_work(survey: Survey) -> Plan? {
  spec block = survey.block

  claim terminates
  claim never panics except [route.checked_trip_time, bank.checked_wait]
  claim (result is none) == every scheme: Scheme { not is_possible(block, scheme, none) }
  claim if result is some(plan) {
    is_sound(plan, block, none) and identical(make(block, plan.scheme, none), some(plan))
  }

  claim if result is some(plan) and block.are_cars_alike() {
    plan.scheme == :all_floors
      and plan.banks[0].car_count == block.cars
      and plan.banks[0].floors == block.occupied_floors()
      and plan.banks[0].is_for(block)
  }

  claim if result is some(plan) and not block.are_cars_alike() {
    every scheme: Scheme {
      if make(block, scheme, none) is some(other) { rank(plan.outcome()) <= rank(other.outcome()) }
    }
  }

  if survey.block.are_cars_alike() {
    proof count_same(
      block.working_cars(none),
      car => block.fits(car, block.occupied_floors()),
      _ => true,
    )
    return make(survey.block, :all_floors, none)
  }

  compare(survey, none)?.best
}
