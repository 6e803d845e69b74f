// The working cars, by which of two banks they fit, and the ways to share them out.
import ./block { Block, CarNumber, max_cars }

part proofs/pool

pub type Pool {
  first_only: List<CarNumber>,
  both: List<CarNumber>,
  second_only: List<CarNumber>,
  pub readonly neither: List<CarNumber>,
}
  claim @first_only.size + @both.size + @second_only.size <= max_cars
  claim every later in 0..@both.size {
    every earlier in 0..later { @both[earlier] < @both[later] }
  }

pub spec fn have_a_car_each(block: Block, closed: CarNumber?, first: [Int], second: [Int]) -> Bool {
  working = block.working_cars(closed)
  any one in working {
    block.fits(one, first) and any other in working { other != one and block.fits(other, second) }
  }
}

// Whether the first floors can have `share` cars and the second `rest`, using all that fit either.
pub spec fn can_share(
  block: Block,
  closed: CarNumber?,
  first: [Int],
  second: [Int],
  share: Int,
  rest: Int,
) -> Bool {
  working = block.working_cars(closed)
  1 <= share <= working.count(car => block.fits(car, first))
    and 1 <= rest <= working.count(car => block.fits(car, second))
    and share + rest == working.count(car => block.fits(car, first) or block.fits(car, second))
}

pub fn Pool.new(block: Block, closed: CarNumber?, first: [Int], second: [Int]) -> Pool {
  claim never panics
  claim (result.least_share() <= result.most_share())
    == have_a_car_each(block, closed, first, second)
  claim every share: Int {
    every rest: Int {
      can_share(block, closed, first, second, share, rest)
        == (result.least_share() <= share <= result.most_share()
          and share + rest == result.running())
    }
  }

  claim result.running() + result.neither.size == block.working_cars(closed).size
  claim every car: CarNumber {
    spec works = block.working_cars(closed).has(car)
    spec fit = (block.fits(car, first), block.fits(car, second))
    result.first_only.has(car) == (works and fit == (true, false))
      and result.both.has(car) == (works and fit == (true, true))
      and result.second_only.has(car) == (works and fit == (false, true))
      and result.neither.has(car) == (works and fit == (false, false))
  }

  working = block.working_cars(closed)
  proof counts_add_up(block, working, first, second)
  pool = Pool {
    first_only: working.filter(car => block.fits(car, first) and not block.fits(car, second)),
    both: working.filter(car => block.fits(car, first) and block.fits(car, second)),
    second_only: working.filter(car => not block.fits(car, first) and block.fits(car, second)),
    neither: working.filter(car => not block.fits(car, first) and not block.fits(car, second)),
  }

  prove pool.first_only.size
    == working.count(car => block.fits(car, first) and not block.fits(car, second))
  prove pool.both.size == working.count(car => block.fits(car, first) and block.fits(car, second))
  prove pool.second_only.size
    == working.count(car => not block.fits(car, first) and block.fits(car, second))
  prove pool.neither.size
    == working.count(car => not block.fits(car, first) and not block.fits(car, second))
  prove pool.running() + pool.neither.size == working.size
  prove working.count(car => block.fits(car, first)) == pool.first_only.size + pool.both.size
  prove working.count(car => block.fits(car, second)) == pool.second_only.size + pool.both.size
  prove working.count(car => block.fits(car, first) or block.fits(car, second)) == pool.running()

  // If there's a share, these two cars show that each bank can have one.
  prove if pool.least_share() <= pool.most_share() {
    spec one = if pool.first_only.is_empty() { pool.both[0] } else { pool.first_only[0] }
    spec other = if pool.second_only.is_empty() {
      pool.both[pool.both.size - 1]
    } else {
      pool.second_only[0]
    }

    one != other
      and working.has(one)
      and working.has(other)
      and block.fits(one, first)
      and block.fits(other, second)
  }

  pool
}

pub fn Pool.running(self) -> Int { @first_only.size + @both.size + @second_only.size }

// The fewest and the most cars that the first bank can have, when the second has the rest. If the
// fewest is more than the most, they can't each have a car.
pub fn Pool.least_share(self) -> Int { max(1, @first_only.size) }
pub fn Pool.most_share(self) -> Int { @running() - max(1, @second_only.size) }

// Each bank's cars, when the first has `share` of them.
pub fn Pool.deal(self, share: Int) -> List<List<CarNumber>> {
  proved require @least_share() <= share <= @most_share()

  claim result.size == 2 and result[0].size == share and result[1].size == @running() - share
  claim every car in result[0] { @first_only.has(car) or @both.has(car) }
  claim every car in result[1] { @second_only.has(car) or @both.has(car) }
  claim every car in @first_only { result[0].has(car) }
  claim every car in @second_only { result[1].has(car) }
  claim every car in @both { result[0].has(car) or result[1].has(car) }

  // Of the cars that fit both banks, the first gets the earliest.
  claim every one in result[0] {
    every other in result[1] {
      @first_only.has(one) or @second_only.has(other) or one < other
    }
  }

  earliest = share - @first_only.size
  [(@first_only + @both[..earliest]).sorted(), (@second_only + @both[earliest..]).sorted()]
}
