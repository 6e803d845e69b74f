// The verdict's promise that there'd be no queue if the same departures were spread over longer.
import ./bank { Bank, carried_in, has_room }
import ./block { Block, CarNumber, Minutes }
import ./comparison { compare }
import ./plan { Plan, is_possible, is_well_shared, make }
import ./pool { can_share }
import ./rounding { whole_minutes }
import ./route { Route, routes_ignore_the_peak }
import ./scheme { Scheme }
import ./survey { Survey }

part proofs/longer_peak

// The length of peak that's promised, for a queue that takes `clearing` to carry.
pub fn minutes_needed(block: Block, clearing: Duration) -> Int {
  // It's the peak and the clearing together, rounded up to a whole minute.
  claim (result - 1) * 60_000 < block.peak_minutes * 60_000 + clearing.ms() <= result * 60_000

  block.peak_minutes + whole_minutes(clearing)
}

// A manager who enters that many minutes, or more, is shown a wait.
pub proof fn longer_peak_has_no_queue(
  survey: Survey,
  again: Survey,
  closed: CarNumber?,
  minutes: Minutes,
) {
  spec block = survey.block
  spec longer = Block { ..block, peak_minutes: minutes }

  require identical(again.block, longer)
  require compare(survey, closed) is some(found)
    and found.best.outcome() is :queue(_, clearing)
    and minutes >= minutes_needed(block, clearing)
  require compare(again, closed) returns _

  claim compare(again, closed) is some(later) and later.best.outcome() is :wait(_)

  // The scheme that was advised keeps up then, and the new advice is no worse than that.
  prove longer.occupied_floors() == block.occupied_floors()
  if compare(survey, closed) is some(found) {
    still_possible(block, found.best.scheme, closed, minutes)
    if make(longer, found.best.scheme, closed) is some(later) {
      plan_keeps_up(block, closed, found.best, minutes, later)
    }
  }
}

// The promise may be for more minutes than can be entered. A bank's cars have room for everyone
// then too, and an option's time to clear is at least each of its banks'.
pub proof fn cars_have_room(block: Block, bank: Bank, minutes: Int) {
  require bank.is_for(block) and minutes >= block.peak_minutes
  require if bank.outcome is :queue(_, clearing) { minutes >= minutes_needed(block, clearing) }

  claim bank.demand.units <= carried_in(minutes, block, Route(block, bank.floors), bank.car_count)

  spec route = Route(block, bank.floors)
  spec clearing = if bank.outcome is :queue(_, time) { time.ms() } else { 0 }
  more_minutes_carry_more(block, route, bank.car_count, bank.demand.units, clearing, minutes)
}
