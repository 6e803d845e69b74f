import ./block { example }
import ./landings { Landings }
import ./samples { simple_block }

test "a floor is cut off only if someone lives there, and no car that works opens on it" {
  var block = simple_block([5, 6, 0, 7, 8])
  block.set_landings(0, Landings { highest: 1 })
  block.set_landings(1, Landings { lowest: 4, parity: :odd })
  expect assess(Survey(block), 2) is :cut_off(floors, 13) and floors == [2, 4]
  expect assess(Survey(block), 0) is :advised(_)
}

test "a car beyond the number of cars is no help, and no hindrance" {
  var block = example()
  block.set_landings(5, Landings { highest: 1 })
  expect block.are_cars_alike()

  for car in 0..4 { block.set_landings(car, Landings { highest: 38 }) }
  expect assess(Survey(block), 4) is :cut_off(_, 64)
}

test "before the work, cars that are alike serve all floors, though zones would be quicker" {
  var block = Block { ..example(), peak_percent: 45 }
  expect before_work(Survey(block))?.scheme == some(:all_floors)

  block.set_landings(0, Landings { highest: 39 })
  expect before_work(Survey(block))?.scheme is some(:zones(_))
}
