// What the verdict has to add to its advice, so as not to mislead.
import ./comparison { Comparison }
import ./plan { Plan }
import ./rounding { whole_seconds }

const comfortable_percent = 90
const negligible_seconds = 5

// The position of the bank to warn of, in a plan that keeps up with little room to spare.
pub fn nearly_full_bank(plan: Plan) -> Int? {
  claim never panics
  claim (result is not none)
    == (plan.outcome() is :wait(_) and plan.banks.any(bank => bank.percent_full() > 90))

  // It's the fullest by the percentages that are shown, and the first in a tie.
  claim if result is some(fullest) {
    0 <= fullest < plan.banks.size and every at, bank in plan.banks {
      if at < fullest {
        bank.percent_full() < plan.banks[fullest].percent_full()
      } else {
        bank.percent_full() <= plan.banks[fullest].percent_full()
      }
    }
  }

  // A wait that comes with no warning leaves every bank a tenth of its capacity to spare.
  claim if result is none and plan.outcome() is :wait(_) {
    every bank in plan.banks { 10 * bank.demand.units <= 9 * bank.capacity.units }
  }

  if plan.outcome() is :queue(_, _) { return none }
  fullest = if plan.banks is [one, other] and other.percent_full() > one.percent_full() {
    1
  } else {
    0
  }

  if plan.banks[fullest].percent_full() > comfortable_percent { fullest } else { none }
}

// The wait with every car serving every floor, if another option is advised but gains little.
pub fn about_as_good(found: Comparison) -> Duration? {
  claim never panics
  claim if found.best.scheme != :all_floors
      and found.best.outcome() is :wait(best)
      and found.plan_for(:all_floors) is some(plan)
      and plan.outcome() is :wait(time) {
    if whole_seconds(time) <= whole_seconds(best) + 5 {
      result == some(time)
    } else {
      result is none
    }
  } else {
    result is none
  }

  // An option that can't keep up, or that's six seconds slower, is never called about as good.
  claim if result is some(time) {
    found.plan_for(:all_floors) is some(plan)
      and plan.banks.all(bank => bank.demand <= bank.capacity)
      and found.best.outcome() is :wait(best)
      and time.ms() < best.ms() + 6000
  }

  if found.best.scheme == :all_floors { return none }
  :wait(best) = found.best.outcome() else return none
  :wait(time) = (try found.plan_for(:all_floors)).outcome() else return none
  if whole_seconds(time) - whole_seconds(best) <= negligible_seconds { time } else { none }
}
