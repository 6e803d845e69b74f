// How the outcomes of a plan's banks add up to the plan's own.
import ./bank { Bank, Outcome }
import ./route { People }

// What a plan comes to, given how its banks do. These are the figures that are ranked.
pub spec fn is_overall(outcome: Outcome, banks: [Bank]) -> Bool {
  match banks {
    [only] => match (outcome, only.outcome) {
      (:wait(average), :wait(time)) => average.ms() == time.ms()
      else => outcome == only.outcome
    }
    [one, other] => match (one.outcome, other.outcome) {
      // Each resident's wait counts once, and the average is rounded down to a millisecond.
      (:wait(time), :wait(other_time)) => outcome is :wait(average)
        and average.ms()
          == (time.ms() * one.residents + other_time.ms() * other.residents)
            / (one.residents + other.residents)
      (:queue(people, clearing), :queue(more, other_clearing)) => outcome
          is :queue(all_people, all_clear)
        and all_people.units == people.units + more.units
        and all_clear == max(clearing, other_clearing)
      (:queue(_, _), :wait(_)) => outcome == one.outcome
      (:wait(_), :queue(_, _)) => outcome == other.outcome
    }
    else => false
  }
}

// The banks' queues added up, or if there are none, the average resident's wait. One bank's spare
// room is no use to another's queue.
pub fn overall(banks: [Bank]) -> Outcome {
  require 1 <= banks.size <= 2

  claim never panics
  claim is_overall(result, banks)

  var queued = 0, all_clear = 0s, waited = 0, residents = 0
  for bank in banks {
    residents += bank.residents
    match bank.outcome {
      :queue(people, clearing) => {
        queued += people.units
        all_clear = max(all_clear, clearing)
      }
      :wait(time) => waited += time.ms() * bank.residents
    }
  }

  if queued > 0 { return :queue(People.units(queued), all_clear) }
  :wait(Duration.from_ms(waited / residents))
}
