// How many of a pool's cars each of two banks should have.
import ./bank { Bank, has_room }
import ./block { Block, CarNumber, max_cars }
import ./overall { overall }
import ./pool { Pool, can_share }
import ./ranking { rank }
import ./route { Route }
import ./scheme { is_route_in }

// No way to share the working cars between the two sets of floors does better than `banks`.
pub spec fn is_best_share(
  banks: [Bank],
  block: Block,
  closed: CarNumber?,
  first: [Int],
  second: [Int],
) -> Bool {
  if not (block.can_serve(first) and block.can_serve(second)) { return false }
  if not (Route(block, first) returns _ and Route(block, second) returns _) { return false }
  (one, other) = (Route(block, first), Route(block, second))
  every share in 1..max_cars {
    every rest in 1..max_cars {
      if can_share(block, closed, first, second, share, rest) {
        two_banks(block, one, other, share, rest) returns _
          and rank(overall(banks)) <= rank(overall(two_banks(block, one, other, share, rest)))
      }
    }
  }
}

// Tries each way to share the pool's cars, and returns the two banks of the best.
pub fn best_share(block: Block, first: Route, second: Route, pool: Pool) -> List<Bank> {
  proved require pool.least_share() <= pool.most_share()
  proved require is_route_in(block, first) and is_route_in(block, second)

  claim never panics except [bank.checked_wait]
  claim result is [one, _]
    and pool.least_share() <= one.car_count <= pool.most_share()
    and two_banks(block, first, second, one.car_count, pool.running() - one.car_count) returns _
    and identical(
      result,
      two_banks(block, first, second, one.car_count, pool.running() - one.car_count),
    )
  claim every share in pool.least_share()..=pool.most_share() {
    two_banks(block, first, second, share, pool.running() - share) returns _
      and rank(overall(result))
        <= rank(overall(two_banks(block, first, second, share, pool.running() - share)))
  }

  claim every bank in result { bank.is_for(block) }
  claim every share in pool.least_share()..=pool.most_share() {
    if has_room(block, first.floors, share)
        and has_room(block, second.floors, pool.running() - share) {
      overall(result) is :wait(_)
    }
  }

  (least, running) = (pool.least_share(), pool.running())
  shares = List.filled_by(pool.most_share() - least + 1, i => {
    two_banks(block, first, second, least + i, running - (least + i))
  })

  prove every share in least..=pool.most_share() {
    two_banks(block, first, second, share, running - share) returns _
      and identical(shares[share - least], two_banks(block, first, second, share, running - share))
  }

  prove every share in least..=pool.most_share() {
    if has_room(block, first.floors, share) and has_room(block, second.floors, running - share) {
      overall(shares[share - least]) is :wait(_)
    }
  }

  shares.min_by(banks => rank(overall(banks))) else never
}

fn two_banks(block: Block, first: Route, second: Route, share: Int, rest: Int) -> List<Bank> {
  // The claims on the best share go through this, so it mustn't leave any share untried.
  claim result is [one, other]
    and (one.floors, one.car_count) == (first.floors, share)
    and (other.floors, other.car_count) == (second.floors, rest)

  [Bank(block, first, share), Bank(block, second, rest)]
}
