// The whole job closes each car in turn. This file says which closure will be worst.
import ./block { Block, CarNumber }
import ./closure { Closure, assess }
import ./common_floor { missed_floor }
import ./plan { rank }
import ./survey { Survey }

// What closing each car comes to, starting with car A.
pub fn whole_job(survey: Survey) -> List<Closure> {
  claim terminates
  claim never panics except [bank.checked_wait]
  claim result.size == survey.block.cars
  claim every car, closure in result { identical(closure, assess(survey, car)) }

  List.filled_by(survey.block.cars, car => assess(survey, car))
}

// Whether it makes no difference which car is closed.
pub fn are_closures_alike(block: Block) -> Bool { block.are_cars_alike() }

// That's never said when the closed car decides whether a running car stops at the common floor.
pub proof fn alike_closures_agree(survey: Survey, one: CarNumber, other: CarNumber) {
  spec block = survey.block

  require are_closures_alike(block) and not block.occupied_floors().is_empty()
  require one < block.cars and other < block.cars
  require assess(survey, one) returns _ and assess(survey, other) returns _

  claim missed_floor(block, assess(survey, one)) == missed_floor(block, assess(survey, other))

  closure.alike_cars_all_run(survey, one)
  closure.alike_cars_all_run(survey, other)
}

// The rule for the worst row. The code has its own `harm`. Keep the two apart, so that a slip in
// either is caught.
spec fn is_worse(one: Closure, other: Closure) -> Bool {
  match (one, other) {
    (:cut_off(_, residents), :cut_off(_, others)) => residents > others
    (:cut_off(_, _), _) => true
    (:no_fit, :advised(_)) => true
    (:advised(found), :advised(rival)) => rank(found.best.outcome()) > rank(rival.best.outcome())
    else => false
  }
}

// The position of the worst closure, which is the first in a tie, or none if they all tie.
pub fn worst_of(closures: [Closure]) -> Int? {
  claim never panics
  claim (result is none) == every one in closures {
    every other in closures { not is_worse(one, other) }
  }

  claim if result is some(worst) {
    0 <= worst < closures.size and every at, closure in closures {
      if at < worst {
        is_worse(closures[worst], closure)
      } else {
        not is_worse(closure, closures[worst])
      }
    }
  }

  // The mark is never on a closure that has advice, while another leaves someone with no car.
  claim if closures.any(it => it is :cut_off(_, _)) and closures.any(it => it is :advised(_)) {
    result is some(worst) and closures[worst] is :cut_off(_, _)
  }

  harms = closures.map(harm)
  most = try harms.max()
  if harms.all(it => it == most) { none } else { harms.find(most) }
}

// Higher is worse. An outcome's rank starts with 0 or 1.
table harm(closure: Closure) -> (Int, Int) {
  :advised(found)        => rank(found.best.outcome())
  :no_fit                => (2, 0)
  :cut_off(_, residents) => (3, residents)
}
