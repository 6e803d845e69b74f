// What the verdict has to add to its advice, so as not to mislead.
import ./plan { Plan }

const comfortable_percent = 90

// The position of the bank to warn of, in a plan that keeps up with little room to spare.
pub fn nearly_full_bank(plan: Plan) -> Int? {
  claim never panics
  claim (result is not none)
    == (plan.outcome() is :wait(_) and plan.banks.any(bank => bank.percent_full() > 90))

  // It's the fullest by the percentages that are shown, and the first in a tie.
  claim if result is some(fullest) {
    0 <= fullest < plan.banks.size and every at, bank in plan.banks {
      if at < fullest {
        bank.percent_full() < plan.banks[fullest].percent_full()
      } else {
        bank.percent_full() <= plan.banks[fullest].percent_full()
      }
    }
  }

  // A wait that comes with no warning leaves every bank a tenth of its capacity to spare.
  claim if result is none and plan.outcome() is :wait(_) {
    every bank in plan.banks { 10 * bank.demand.units <= 9 * bank.capacity.units }
  }

  if plan.outcome() is :queue(_, _) { return none }
  fullest = if plan.banks is [one, other] and other.percent_full() > one.percent_full() { 1 } else { 0 }
  if plan.banks[fullest].percent_full() > comfortable_percent { fullest } else { none }
}
