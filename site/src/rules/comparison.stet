// Every way to run the block while a car is out, and the best of them.
import ./block { CarNumber }
import ./plan { Plan, is_possible, is_sound, make }
import ./ranking { rank }
import ./scheme { Scheme }
import ./survey { Survey }

pub type Comparison {
  // There's one for each scheme that has a plan. The simpler schemes are first.
  pub readonly plans: List<Plan>,
  pub readonly best: Plan,
  pub readonly best_zones: Plan?,
}

pub fn compare(survey: Survey, closed: CarNumber?) -> Comparison? {
  spec block = survey.block

  claim terminates
  claim never panics except [bank.checked_wait]
  claim (result is none) == every scheme: Scheme { not is_possible(block, scheme, closed) }
  claim if result is some(found) {
    is_sound(found.best, block, closed) and found.plans.all(plan => is_sound(plan, block, closed))
  }

  claim if result is some(found) {
    every scheme: Scheme {
      if is_possible(block, scheme, closed) {
        any plan in found.plans { plan.scheme == scheme }
      }
    }
  }

  // What's advised is one of the plans, and each of those is the plan that its scheme makes.
  claim if result is some(found) {
    any plan in found.plans { identical(plan, found.best) }
  }

  claim if result is some(found) {
    every plan in found.plans { identical(make(block, plan.scheme, closed), some(plan)) }
  }

  // The advice and the chart never name two different floors as the best.
  claim if result is some(found) and found.best.scheme is :zones(_) {
    identical(found.best_zones, some(found.best))
  }

  // No scheme does better than the best, and no dividing floor does better than the best zones.
  claim if result is some(found) {
    every scheme: Scheme {
      if make(block, scheme, closed) is some(other) {
        rank(found.best.outcome()) <= rank(other.outcome())
      }
    }
  }

  claim if result is some(found) {
    every divide: Int {
      if make(block, :zones(divide), closed) is some(other) {
        found.best_zones is some(zones) and rank(zones.outcome()) <= rank(other.outcome())
      }
    }
  }

  claim if result is some(found) and found.best_zones is some(zones) {
    zones.scheme is :zones(_)
      and is_sound(zones, block, closed)
      and identical(make(block, zones.scheme, closed), some(zones))
  }

  plans = survey.plans(closed)
  best = try best_of(plans)
  best_zones = best_zones_of(plans)
  Comparison { plans, best, best_zones }
}

fn best_zones_of(plans: [Plan]) -> Plan? {
  claim if result is some(best) {
    best.scheme is :zones(_) and any plan in plans { identical(plan, best) }
  }

  claim every plan in plans {
    if plan.scheme is :zones(_) {
      result is some(best) and rank(best.outcome()) <= rank(plan.outcome())
    }
  }

  claim if result is some(best) {
    is_first_of_its_rank(best, plans.filter(plan => plan.scheme is :zones(_)))
  }

  best_of(plans.filter(plan => plan.scheme is :zones(_)))
}

spec fn is_first_of_its_rank(best: Plan, plans: [Plan]) -> Bool {
  any at, plan in plans {
    identical(plan, best)
      and every earlier in plans[..at] { rank(earlier.outcome()) > rank(best.outcome()) }
  }
}

// A tie goes to the first.
fn best_of(plans: [Plan]) -> Plan? {
  claim (result is none) == plans.is_empty()
  claim if result is some(best) {
    every plan in plans { rank(best.outcome()) <= rank(plan.outcome()) }
  }

  claim if result is some(best) { is_first_of_its_rank(best, plans) }

  plans.min_by(plan => rank(plan.outcome()))
}

pub fn Comparison.zonings(self) -> List<Plan> { @plans.filter(plan => plan.scheme is :zones(_)) }

pub fn Comparison.plan_for(self, scheme: Scheme) -> Plan? {
  claim (result is none) == every plan in @plans { plan.scheme != scheme }
  claim if result is some(found) {
    found.scheme == scheme and any plan in @plans { identical(plan, found) }
  }

  @plans.first_where(plan => plan.scheme == scheme)
}
