// The three ways to run the cars that the page compares. A Scheme is an option with any dividing
// floor filled in, and a Plan is a scheme that has been given its cars.
import ./block { Block, CarNumber }

pub table Option | title: Str {
  all_floors     | "All floors"
  odd_even       | "Odd and even"
  zones          | "Low and high zones"
}

// What keeps an option from being run.
pub type Obstacle =
  | no_car_for_all_floors
  | one_working_car
  | one_occupied_floor
  | no_dividing_floor
  | odd_or_even_is_empty
  | no_car_for_odd_or_even
  | no_car_for_odd
  | no_car_for_even
  | one_car_for_both(CarNumber)

// Why an option is withheld. The answer means nothing for one that has a plan.
pub fn Option.obstacle(self, block: Block, closed: CarNumber) -> Obstacle {
  match self {
    :all_floors => :no_car_for_all_floors
    :odd_even | :zones if block.cars == 2 => :one_working_car
    :odd_even => obstacle_to_odd_and_even(block, closed)
    :zones if block.occupied_floors().size == 1 => :one_occupied_floor
    :zones => :no_dividing_floor
  }
}

fn obstacle_to_odd_and_even(block: Block, closed: CarNumber) -> Obstacle {
  occupied = block.occupied_floors()
  (odd, even) = (occupied.filter(it => it % 2 == 1), occupied.filter(it => it % 2 == 0))
  if odd.is_empty() or even.is_empty() { return :odd_or_even_is_empty }

  working = block.working_cars(closed)
  for_odd = working.first_where(car => block.fits(car, odd))
  for_even = working.first_where(car => block.fits(car, even))
  match (for_odd, for_even) {
    (none, none) => :no_car_for_odd_or_even
    (none, some(_)) => :no_car_for_odd
    (some(_), none) => :no_car_for_even
    (some(car), some(_)) => :one_car_for_both(car)
  }
}
