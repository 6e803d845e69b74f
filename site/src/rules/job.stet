// The whole job closes each car in turn. This file says whether it matters which, and which
// closures will be worst.
import ./block { Block, CarNumber }
import ./closure { Closure, assess }
import ./common_floor { cars_to, floor_in_use, missed_floor }
import ./plan { is_sound }
import ./ranking { rank }
import ./survey { Survey }

part proofs/job

// What closing each car comes to, starting with car A.
pub fn whole_job(survey: Survey) -> List<Closure> {
  claim terminates
  claim never panics except [bank.checked_wait]
  claim result.size == survey.block.cars
  claim every car, closure in result { identical(closure, assess(survey, car)) }

  List.filled_by(survey.block.cars, car => assess(survey, car))
}

spec fn has_other_door(block: Block, closed: Int, floor: Int) -> Bool {
  any car in 0..block.cars { car != closed and block.landings_of(car).opens_on(floor) }
}

// Whether every closure comes to the same. That takes cars that are alike, and a common floor, if
// there is one, where either none of them opens or at least two do.
pub fn are_closures_alike(block: Block) -> Bool {
  claim never panics
  claim result
    == (block.are_cars_alike()
      and if floor_in_use(block) is some(floor) {
        every closed in 0..block.cars {
          has_other_door(block, closed, floor) == has_other_door(block, 0, floor)
        }
      })

  if not block.are_cars_alike() { return false }
  floor = floor_in_use(block) else return true
  opening = block.working_cars(none).filter(car => block.landings_of(car).opens_on(floor))
  prove every car: CarNumber {
    opening.has(car) == (car < block.cars and block.landings_of(car).opens_on(floor))
  }

  // Whichever of two is closed, the other is left. With just one, closing it leaves none.
  prove if opening.size >= 2 {
    opening[0] < opening[1] and opening.has(opening[0]) and opening.has(opening[1])
  }

  prove if opening is [only] {
    not has_other_door(block, only, floor)
      and has_other_door(block, if only == 0 { 1 } else { 0 }, floor)
  }

  opening.size != 1
}

// The closed car is never said to make no difference when it decides whether a running car stops at
// the common floor.
pub proof fn alike_closures_agree(survey: Survey, one: CarNumber, other: CarNumber) {
  spec block = survey.block

  require are_closures_alike(block) and not block.occupied_floors().is_empty()
  require one < block.cars and other < block.cars
  require assess(survey, one) returns _ and assess(survey, other) returns _

  claim missed_floor(block, assess(survey, one)) == missed_floor(block, assess(survey, other))

  // Each closure misses it just when no other car opens there, and that's the same for both.
  missed_by_alike_cars(survey, one)
  missed_by_alike_cars(survey, other)
}

// The rule for the worst rows. The code has its own `harm`. Keep the two apart, so that a slip in
// either is caught.
spec fn is_worse(one: Closure, other: Closure) -> Bool {
  match (one, other) {
    (:cut_off(_, residents), :cut_off(_, others)) => residents > others
    (:cut_off(_, _), _) => true
    (:no_fit, :advised(_)) => true
    (:advised(found), :advised(rival)) => rank(found.best.outcome()) > rank(rival.best.outcome())
    else => false
  }
}

// The positions of all the closures that tie for worst. There are none if every closure ties.
pub fn worst_of(closures: [Closure]) -> List<Int> {
  claim never panics
  claim result.is_empty() == every one in closures {
    every other in closures { not is_worse(one, other) }
  }

  claim every worst in result {
    0 <= worst < closures.size
      and every closure in closures { not is_worse(closure, closures[worst]) }
  }

  // A row that isn't marked is really better than any that is.
  claim every at, closure in closures {
    result.has(at) or every worst in result { is_worse(closures[worst], closure) }
  }

  // The mark is never on a closure that has advice, while another leaves someone with no car.
  claim if closures.any(it => it is :cut_off(_, _)) and closures.any(it => it is :advised(_)) {
    not result.is_empty() and every worst in result { closures[worst] is :cut_off(_, _) }
  }

  harms = closures.map(harm)
  most = harms.max() else return []
  if harms.all(it => it == most) { return [] }
  List.filled_by(harms.size, at => at).filter(at => harms[at] == most)
}

// Higher is worse. An outcome's rank starts with 0 or 1.
table harm(closure: Closure) -> (Int, Int) {
  :advised(found)        => rank(found.best.outcome())
  :no_fit                => (2, 0)
  :cut_off(_, residents) => (3, residents)
}
