import random
import ./bank { Bank }
import ./block { example }
import ./landings { Landings }
import ./samples { limited_block, simple_block }

test "a floor is cut off only if someone lives there, and no car that works opens on it" {
  var block = simple_block([5, 6, 0, 7, 8])
  block.set_landings(0, Landings { highest: 1 })
  block.set_landings(1, Landings { lowest: 4, parity: :odd })
  expect assess(Survey(block), 2) is :cut_off(floors, 13) and floors == [2, 4]
  expect assess(Survey(block), 0) is :advised(_)
}

test "a car beyond the number of cars is no help, and no hindrance" {
  var block = example()
  block.set_landings(5, Landings { highest: 1 })
  expect block.are_cars_alike()

  for car in 0..4 { block.set_landings(car, Landings { highest: 38 }) }
  expect assess(Survey(block), 4) is :cut_off(_, 64)
}

test "before the work, cars that are alike serve all floors, though zones would be quicker" {
  var block = Block { ..example(), peak_percent: 45 }
  expect before_work(Survey(block))?.scheme == some(:all_floors)

  block.set_landings(0, Landings { highest: 39 })
  expect before_work(Survey(block))?.scheme is some(:zones(_))
}

fn figures(closure: Closure) -> List<(Scheme, List<Bank>)> {
  :advised(found) = closure else return []
  found.plans.map(plan => (plan.scheme, plan.banks))
}

test "if every car opens on every occupied floor, each closure has the figures of no limits" {
  var rng = random.new(2027)
  for _ in 0..50 {
    plain = Block { ..limited_block(edit rng), landings: Map() }
    var block = copy plain
    occupied = block.occupied_floors()
    block.set_landings(0, Landings { lowest: occupied.first(), highest: occupied.last() })
    expect block.are_cars_alike()
    for closed in 0..block.cars {
      expect figures(assess(Survey(block), closed)) == figures(assess(Survey(plain), 0))
    }
  }
}
