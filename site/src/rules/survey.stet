// A block with the routes of all its schemes, so that each closure needn't work them out again.
import ./block { Block, CarNumber }
import ./plan { Plan, give_cars, is_possible, is_sound, make }
import ./scheme { Division, Scheme, division_of, has_residents }

// The simpler schemes are first.
pub type Survey { pub readonly block: Block, divisions: List<Division> }
  claim every division in @divisions {
    division.is_for(@block) and identical(division_of(@block, division.scheme), some(division))
  }
  claim every scheme: Scheme {
    if has_residents(@block, scheme) {
      any division in @divisions { division.scheme == scheme }
    }
  }

pub fn Survey.new(block: Block) -> Survey {
  claim terminates
  claim never panics except [route.checked_trip_time]
  claim identical(result.block, block)

  var schemes: List<Scheme> = [:all_floors, :odd_even]
  for divide in 1..block.floors { schemes.push(:zones(divide)) }
  prove every divide in 1..block.floors { schemes.has(:zones(divide)) }
  prove every divide: Int {
    if has_residents(block, :zones(divide)) { 1 <= divide < block.floors }
  }

  prove every scheme: Scheme {
    if has_residents(block, scheme) { schemes.has(scheme) }
  }

  Survey { block, divisions: schemes.filter_map(scheme => division_of(block, scheme)) }
}

// A plan for each scheme that can be run, just as if it had been made afresh.
pub fn Survey.plans(self, closed: CarNumber?) -> List<Plan> {
  claim every plan in result { is_possible(@block, plan.scheme, closed) }
  claim every plan in result { is_sound(plan, @block, closed) }
  claim every plan in result { identical(make(@block, plan.scheme, closed), some(plan)) }
  claim every scheme: Scheme {
    if is_possible(@block, scheme, closed) { make(@block, scheme, closed) is not none }
  }

  claim every scheme: Scheme {
    if make(@block, scheme, closed) is some(made) {
      any plan in result { identical(plan, made) }
    }
  }

  plans = @divisions.filter_map(division => give_cars(@block, division, closed))
  prove every division in @divisions {
    identical(make(@block, division.scheme, closed), give_cars(@block, division, closed))
  }

  prove every division in @divisions {
    if make(@block, division.scheme, closed) is some(made) {
      any plan in plans { identical(plan, made) }
    }
  }

  plans
}
