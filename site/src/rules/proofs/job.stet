// The step from cars that are alike to closures that are.
part of job

// Among cars that are alike, the common floor is missed just when no working car opens there.
proof fn missed_by_alike_cars(survey: Survey, closed: CarNumber) {
  spec block = survey.block

  require block.are_cars_alike() and closed < block.cars and not block.occupied_floors().is_empty()
  require assess(survey, closed) returns _

  claim missed_floor(block, assess(survey, closed))
    == if floor_in_use(block) is some(floor) and not has_other_door(block, closed, floor) {
      some(floor)
    } else {
      none
    }

  closure.alike_cars_all_run(survey, closed)
  if assess(survey, closed) is :advised(found) and floor_in_use(block) is some(floor) {
    prove is_sound(found.best, block, closed) and found.best.idle.is_empty()
    spec going = cars_to(block, found.best, floor)
    prove every car: CarNumber {
      going.has(car)
        == (car < block.cars and car != closed and block.landings_of(car).opens_on(floor))
    }

    prove if going.size > 0 { going.has(going[0]) and has_other_door(block, closed, floor) }
  }
}
