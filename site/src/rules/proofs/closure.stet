// What follows from a plan's being sound.
part of closure

// A floor's bank has a first car, which works and opens there.
proof fn nobody_is_cut_off(plan: Plan, block: Block, closed: CarNumber) {
  require is_sound(plan, block, closed)

  claim every floor: Int { not is_cut_off(block, closed, floor) }

  prove every at, bank in plan.banks {
    spec car = plan.cars[at][0]
    car < block.cars and car != closed and block.fits(car, bank.floors)
  }

  prove every bank in plan.banks {
    every floor in bank.floors { not is_cut_off(block, closed, floor) }
  }
}

proof fn none_is_idle(plan: Plan, block: Block, closed: CarNumber) {
  require is_sound(plan, block, closed) and block.are_cars_alike()

  claim plan.idle.is_empty()

  prove every floor in plan.banks[0].floors { block.occupied_floors().has(floor) }
  prove every car in 0..block.cars { block.fits(car, plan.banks[0].floors) }
}
