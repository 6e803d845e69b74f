// The working cars, by which of two groups of floors they fit, and the ways to share them out.
import ./block { Block, CarNumber, max_cars }

pub type Pool {
  first_only: List<CarNumber>,
  both: List<CarNumber>,
  second_only: List<CarNumber>,
  pub readonly neither: List<CarNumber>,
}
  claim @first_only.size + @both.size + @second_only.size <= max_cars

pub fn Pool.new(block: Block, closed: CarNumber?, first: [Int], second: [Int]) -> Pool {
  var first_only = List<CarNumber>(), both = List<CarNumber>()
  var second_only = List<CarNumber>(), neither = List<CarNumber>()
  for car in block.working_cars(closed) {
    match (block.fits(car, first), block.fits(car, second)) {
      (true, false) => first_only.push(car)
      (true, true) => both.push(car)
      (false, true) => second_only.push(car)
      (false, false) => neither.push(car)
    }
  }

  Pool { first_only, both, second_only, neither }
}

pub fn Pool.running(self) -> Int { @first_only.size + @both.size + @second_only.size }

// The fewest and the most cars that the first group can have, when the second has the rest. If the
// fewest is more than the most, they can't each have a car.
pub fn Pool.least_share(self) -> Int { max(1, @first_only.size) }
pub fn Pool.most_share(self) -> Int { @running() - max(1, @second_only.size) }

// Each group's cars, when the first has `share` of them.
pub fn Pool.deal(self, share: Int) -> List<List<CarNumber>> {
  proved require @least_share() <= share <= @most_share()

  earliest = share - @first_only.size
  [(@first_only + @both[..earliest]).sorted(), (@second_only + @both[earliest..]).sorted()]
}
