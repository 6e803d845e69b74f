// A plan divides the floors into banks, and shares the working cars among them.
import ./bank { Bank, Outcome, has_room }
import ./block { Block }
import ./route { People, Route }

// With zones, `divide` is the top floor of the low zone.
pub type Scheme = all_floors | odd_even | zones(divide: Int)

// If there are two banks, the odd or the low one is first.
pub type Plan { pub readonly scheme: Scheme, pub readonly banks: List<Bank> }
  claim @banks.size == if @scheme == :all_floors { 1 } else { 2 }

// The rule that every plan keeps.
pub spec fn is_sound(plan: Plan, block: Block) -> Bool {
  // Each occupied floor is served by just one bank, and no car stops where nobody lives.
  is_covered = every floor: Int {
    plan.banks.count(bank => bank.floors.has(floor))
      == if block.residents_on(floor) > 0 { 1 } else { 0 }
  }

  // Each bank has whole cars of its own, and together they're the cars that still work.
  has_cars = every bank in plan.banks { bank.cars >= 1 }
  is_covered and has_cars and plan.banks.sum(bank => bank.cars) == block.cars - 1
}

// Which floors each of a scheme's banks is for. The code has its own is_in_first_bank. Keep the two
// apart, so that a slip in either is caught.
spec fn is_meant_for(scheme: Scheme, position: Int, floor: Int) -> Bool {
  match scheme {
    :all_floors => position == 0
    :odd_even => if position == 0 { floor % 2 != 0 } else { floor % 2 == 0 }
    :zones(divide) => if position == 0 { floor < divide + 1 } else { floor > divide }
  }
}

// A scheme has a plan unless one of its banks would have no car, or nobody to carry.
pub spec fn is_possible(block: Block, scheme: Scheme) -> Bool {
  has_first = any floor in block.occupied_floors() { is_meant_for(scheme, 0, floor) }
  has_second = any floor in block.occupied_floors() { is_meant_for(scheme, 1, floor) }
  has_first and (scheme == :all_floors or (has_second and block.cars >= 3))
}

pub fn make(block: Block, scheme: Scheme) -> Plan? {
  claim never panics except [route.checked_trip_time, bank.checked_wait]
  claim (result is not none) == is_possible(block, scheme)
  claim if result is some(plan) { plan.scheme == scheme and is_sound(plan, block) }
  claim if result is some(plan) {
    every bank in plan.banks { bank.is_for(block) }
  }

  claim if result is some(plan) {
    every position, bank in plan.banks {
      bank.floors == block.occupied_floors().filter(floor => is_meant_for(scheme, position, floor))
    }
  }

  // A zone is named by its first and last floors, so no floor in that range is the other zone's.
  claim if result is some(plan) and scheme is :zones(_) {
    every low in plan.banks[0].floors {
      every high in plan.banks[1].floors { low < high }
    }
  }

  // With odd and even floors, no car has two neighboring floors to stop at.
  claim if result is some(plan) and scheme == :odd_even {
    every bank in plan.banks {
      every floor in bank.floors { not bank.floors.has(floor + 1) }
    }
  }

  claim if result is some(plan) and plan.banks is [low, high] {
    is_best_share(plan.banks, block, low.floors, high.floors)
  }

  // A queue is never shown if some way to share the cars would have room for everyone.
  claim if result is some(plan) and plan.banks is [low, high] and plan.outcome() is :queue(_, _) {
    every share in 1..block.cars - 1 {
      not (has_room(block, low.floors, share)
        and has_room(block, high.floors, block.cars - 1 - share))
    }
  }

  occupied = block.occupied_floors()
  first = occupied.filter(floor => is_in_first_bank(scheme, floor))
  second = occupied.filter(floor => not is_in_first_bank(scheme, floor))
  cars = block.cars_in_service()
  if first.is_empty() { return none }
  if scheme == :all_floors {
    return Plan { scheme, banks: [Bank(block, Route(block, first), cars)] }
  }

  if second.is_empty() or cars < 2 { return none }

  Plan { scheme, banks: best_share(block, first, second) }
}

table is_in_first_bank(scheme: Scheme, floor: Int) -> Bool {
  :all_floors    | _ => true
  :odd_even      | _ => floor % 2 == 1
  :zones(divide) | _ => floor <= divide
}

// No way to share the working cars between the two sets of floors does better than `banks`.
spec fn is_best_share(banks: [Bank], block: Block, first: [Int], second: [Int]) -> Bool {
  if not (block.can_serve(first) and block.can_serve(second)) { return false }
  if not (Route(block, first) returns _ and Route(block, second) returns _) { return false }
  (one, other) = (Route(block, first), Route(block, second))
  every share in 1..block.cars - 1 {
    two_banks(block, one, other, share) returns _
      and rank(overall(banks)) <= rank(overall(two_banks(block, one, other, share)))
  }
}

// Tries each way to share the working cars, and returns the two banks of the best.
fn best_share(block: Block, first: [Int], second: [Int]) -> List<Bank> {
  proved require block.cars >= 3 and block.can_serve(first) and block.can_serve(second)

  claim never panics except [route.checked_trip_time, bank.checked_wait]
  claim result is [one, other]
    and one.floors == first
    and other.floors == second
    and one.cars + other.cars == block.cars - 1
  claim every bank in result { bank.is_for(block) }
  claim is_best_share(result, block, first, second)
  claim every share in 1..block.cars - 1 {
    if has_room(block, first, share) and has_room(block, second, block.cars - 1 - share) {
      overall(result) is :wait(_)
    }
  }

  (one, other) = (Route(block, first), Route(block, second))
  shares = List.filled_by(block.cars_in_service() - 1, i => two_banks(block, one, other, i + 1))
  prove every share in 1..block.cars - 1 {
    two_banks(block, one, other, share) returns _
      and identical(shares[share - 1], two_banks(block, one, other, share))
  }

  prove every share in 1..block.cars - 1 {
    if has_room(block, first, share) and has_room(block, second, block.cars - 1 - share) {
      overall(shares[share - 1]) is :wait(_)
    }
  }

  shares.min_by(banks => rank(overall(banks))) else never
}

fn two_banks(block: Block, first: Route, second: Route, share: Int) -> List<Bank> {
  // The claims on the best share go through this, so it mustn't leave any share untried.
  claim result is [one, other]
    and (one.floors, one.cars) == (first.floors, share)
    and (other.floors, other.cars) == (second.floors, block.cars - 1 - share)

  [Bank(block, first, share), Bank(block, second, block.cars_in_service() - share)]
}

// What an option comes to, given how its banks do. These are the figures that are ranked.
spec fn is_overall(outcome: Outcome, banks: [Bank]) -> Bool {
  match banks {
    [only] => match (outcome, only.outcome) {
      (:wait(average), :wait(time)) => average.ms() == time.ms()
      else => outcome == only.outcome
    }
    [one, other] => match (one.outcome, other.outcome) {
      // Each resident's wait counts once, and the average is rounded down to a millisecond.
      (:wait(time), :wait(other_time)) => outcome is :wait(average)
        and average.ms()
          == (time.ms() * one.residents + other_time.ms() * other.residents)
            / (one.residents + other.residents)
      (:queue(people, clearing), :queue(more, other_clearing)) => outcome
          is :queue(all_people, all_clear)
        and all_people.units == people.units + more.units
        and all_clear == max(clearing, other_clearing)
      (:queue(_, _), :wait(_)) => outcome == one.outcome
      (:wait(_), :queue(_, _)) => outcome == other.outcome
    }
    else => false
  }
}

pub fn Plan.outcome(self) -> Outcome {
  claim never panics

  claim is_overall(result, @banks)

  // One bank's good wait never hides another's queue, or makes it seem to clear sooner.
  claim (result is :queue(_, _)) == @banks.any(bank => bank.demand > bank.capacity)
  claim every bank in @banks {
    if bank.outcome is :queue(people, clearing) {
      result is :queue(all_people, all_clear) and all_people >= people and all_clear >= clearing
    }
  }

  // An option never looks better than its best bank, or worse than its worst.
  claim any bank in @banks { rank(bank.outcome) <= rank(result) }
  claim any bank in @banks { rank(bank.outcome) >= rank(result) }

  overall(@banks)
}

// The banks' queues added up, or if there are none, the average resident's wait. One bank's spare
// room is no use to another's queue.
fn overall(banks: [Bank]) -> Outcome {
  require 1 <= banks.size <= 2

  claim never panics
  claim is_overall(result, banks)

  var queued = 0, all_clear = 0s, waited = 0, residents = 0
  for bank in banks {
    residents += bank.residents
    match bank.outcome {
      :queue(people, clearing) => {
        queued += people.units
        all_clear = max(all_clear, clearing)
      }
      :wait(time) => waited += time.ms() * bank.residents
    }
  }

  if queued > 0 { return :queue(People.units(queued), all_clear) }
  :wait(Duration.from_ms(waited / residents))
}

// Lower is better, and any wait beats any queue. Queues go by when the last of them clears. Going
// by their length would give nearly every car to the low floors, whose trips are quick, and leave
// the high floors waiting for hours.
pub table rank(outcome: Outcome) -> (Int, Int) {
  :wait(time)         => (0, time.ms())
  :queue(_, clearing) => (1, clearing.ms())
}

pub proof fn rank_prefers_shorter_waits(
  short: Duration,
  long: Duration,
  people: People,
  other: People,
) {
  require short.ms() < long.ms()

  claim rank(:wait(short)) < rank(:wait(long))
  claim rank(:wait(long)) < rank(:queue(people, short))
  claim rank(:queue(people, short)) < rank(:queue(other, long))
}

// The claims on what's best all go through `rank`, so this says all that it does, ties included.
pub proof fn rank_goes_by_time_alone(one: Outcome, other: Outcome) {
  claim (rank(one) <= rank(other)) == match (one, other) {
    (:wait(time), :wait(other_time)) => time.ms() <= other_time.ms()
    (:wait(_), :queue(_, _)) => true
    (:queue(_, _), :wait(_)) => false
    (:queue(_, clearing), :queue(_, other_clearing)) => clearing.ms() <= other_clearing.ms()
  }
}
