// What the lobby notices say of the common floor. A plan is made without it, and only read here.
import ./block { Block, CarNumber, CommonFloor }
import ./plan { Plan }

// The common floor, unless there's none or it's ignored.
pub fn floor_in_use(block: Block) -> CommonFloor? {
  floor = try block.common_floor
  if floor > block.floors or block.residents_on(floor) > 0 { none } else { floor }
}

// The floors above the lobby that a notice lists for the bank at `position`. A resident may board
// any of its cars, so it only has the common floor if they all open there.
pub fn stops(block: Block, plan: Plan, position: Int) -> List<Int> {
  floors = plan.banks[position].floors
  common = floor_in_use(block) else return floors
  if not plan.cars[position].all(car => block.landings_of(car).opens_on(common)) { return floors }

  floors.filter(floor => floor < common) + [common] + floors.filter(floor => floor > common)
}

// The running cars that open on a floor, in order of letter.
pub fn cars_to(block: Block, plan: Plan, floor: CommonFloor) -> List<CarNumber> {
  block.working_cars(none).filter(car => {
    plan.cars.any(cars => cars.has(car)) and block.landings_of(car).opens_on(floor)
  })
}
