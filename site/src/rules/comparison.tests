import ./block { Block, example }
import ./closure { before_work }
import ./samples { car_a, simple_block }

fn compared(block: Block) -> Comparison {
  compare(Survey(block), car_a) else panic("nobody lives there")
}

test "an empty block has nothing to compare" {
  expect compare(Survey(simple_block([0, 0])), car_a) is none
}

test "every dividing floor with residents on both sides is tried" {
  schemes = compared(simple_block([0, 5, 0, 5, 5, 0])).plans.map(plan => plan.scheme)
  expect schemes == [:all_floors, :odd_even, :zones(2), :zones(3), :zones(4)]
}

test "of two dividing floors that differ by an empty floor, the lower is chosen" {
  expect compared(simple_block([5, 0, 5])).best_zones?.scheme == some(:zones(1))
}

test "with one car left, serving all floors is the only plan" {
  found = compared(Block { ..example(), cars: 2 })
  expect found.plans.size == 1 and found.best.scheme == :all_floors and found.best_zones is none
  expect before_work(Survey(Block { ..example(), cars: 2 }))?.banks.map(bank => bank.car_count)
    == some([2])
}

test "zones win a busy morning, and lose a quiet one" {
  expect compared(example()).best.scheme is :zones(_)
  expect compared(Block { ..example(), peak_percent: 10 }).best.scheme == :all_floors
}

test "any block that can be entered can be compared" (block: Block) {
  found = compare(Survey(block), car_a) else return
  for plan in found.plans {
    for bank in plan.banks {
      expect bank.percent_full() >= 1
      expect 0.999 <= bank.trip.stops <= min(bank.trip.load, F64(bank.floors.size)) + 0.001
    }
  }
}
