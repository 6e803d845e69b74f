import ./samples { simple_block }

fn layout(block: Block, scheme: Scheme) -> List<(List<Int>, Int)> {
  plan = make(block, scheme) else return []
  plan.banks.map(bank => (bank.floors, bank.cars))
}

test "each scheme divides the occupied floors, and uses all but one of the cars" {
  block = simple_block([5, 5, 0, 5, 5])
  expect layout(block, :all_floors) == [([1, 2, 4, 5], 2)]
  expect layout(block, :odd_even) == [([1, 5], 1), ([2, 4], 1)]
  expect layout(block, :zones(4)) == [([1, 2, 4], 1), ([5], 1)]
}

test "a lone car can't be shared between two banks" {
  block = Block { ..simple_block([5, 5]), cars: 2 }
  expect layout(block, :all_floors) == [([1, 2], 1)]
  expect make(block, :odd_even) is none and make(block, :zones(1)) is none
}

test "no car is given to floors where nobody lives" {
  expect make(simple_block([5, 0, 5]), :odd_even) is none
  expect make(simple_block([0, 5, 5]), :zones(1)) is none
  expect make(simple_block([0, 0]), :all_floors) is none
}

test "an odd car goes to the busier bank, and one resident is enough to keep a car" {
  expect layout(Block { ..simple_block([5, 60]), cars: 4 }, :odd_even) == [([1], 1), ([2], 2)]
  expect layout(Block { ..simple_block([200, 1]), cars: 6 }, :zones(1)) == [([1], 4), ([2], 1)]
}

test "spare room in one bank doesn't shorten the other's queue" {
  // The car to floor 3 carries 40 of the 50 who leave.
  expect make(simple_block([1, 0, 100]), :zones(1))?.outcome() == some(:queue(10.0, 150s))
}

test "when nothing keeps up, the high floors aren't given up for a shorter queue" {
  // Each floor sends 200. A car carries 54.54 from floor 1, or 40 from floor 3, so a third car for
  // floor 1 would leave fewer behind. But floor 3 would then need 40 more minutes, and not 15.
  block = Block { ..simple_block([200, 0, 200]), peak_percent: 100, cars: 5 }
  expect layout(block, :zones(1)) == [([1], 2), ([3], 2)]
  expect make(block, :zones(1))?.outcome() == some(:queue(210.91, 15m))
}

test "the average wait counts each resident once" {
  // Thirty people wait 4.08 seconds on floor 1, and ten wait 8.05 on floor 3.
  block = Block { ..simple_block([30, 0, 10]), peak_percent: 1 }
  some(:wait(time)) = make(block, :zones(1))?.outcome() else panic("there's no wait")
  expect (time.ms() - 5_072).abs() <= 10
}
