// What follows from the manager's entries.
import ./rules/closure { assess, before_work }
import ./rules/comparison { Comparison }
import ./rules/option { Option }
import ./rules/plan { Plan }
import ./rules/survey { Survey }
import ./estate

pub live survey = Survey(estate.block)
pub live closure = assess(@survey, estate.closed_car)
pub live comparison: Comparison? = if @closure is :advised(found) { found } else { none }
pub live before = before_work(@survey)

// The plan that's shown for an option, or none if it's withheld.
pub fn plan_for(option: Option) -> Plan? {
  found = try @comparison
  match option {
    :all_floors => found.plan_for(:all_floors)
    :odd_even => found.plan_for(:odd_even)
    :zones => {
      if estate.chosen_floor is some(floor) and found.plan_for(:zones(floor)) is some(chosen) {
        return chosen
      }

      found.best_zones
    }
  }
}
