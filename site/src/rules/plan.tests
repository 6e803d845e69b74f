import random
import ./landings { Landings }
import ./route { Route }
import ./samples { car_a, has_door, limited_block, simple_block }

fn layout(block: Block, scheme: Scheme) -> List<(List<Int>, Int)> {
  plan = make(block, scheme, car_a) else return []
  plan.banks.map(bank => (bank.floors, bank.car_count))
}

test "each scheme divides the occupied floors, and uses all but one of the cars" {
  block = simple_block([5, 5, 0, 5, 5])
  expect layout(block, :all_floors) == [([1, 2, 4, 5], 2)]
  expect layout(block, :odd_even) == [([1, 5], 1), ([2, 4], 1)]
  expect layout(block, :zones(4)) == [([1, 2, 4], 1), ([5], 1)]
}

test "a lone car can't be shared between two banks" {
  block = Block { ..simple_block([5, 5]), cars: 2 }
  expect layout(block, :all_floors) == [([1, 2], 1)]
  expect make(block, :odd_even, car_a) is none and make(block, :zones(1), car_a) is none
}

test "no car is given to floors where nobody lives" {
  expect make(simple_block([5, 0, 5]), :odd_even, car_a) is none
  expect make(simple_block([0, 5, 5]), :zones(1), car_a) is none
  expect make(simple_block([0, 0]), :all_floors, car_a) is none
}

test "an odd car goes to the busier bank, and one resident is enough to keep a car" {
  expect layout(Block { ..simple_block([5, 60]), cars: 4 }, :odd_even) == [([1], 1), ([2], 2)]
  expect layout(Block { ..simple_block([200, 1]), cars: 6 }, :zones(1)) == [([1], 4), ([2], 1)]
}

test "spare room in one bank doesn't shorten the other's queue" {
  // The car to floor 3 carries 40 of the 50 who leave.
  expect make(simple_block([1, 0, 100]), :zones(1), car_a)?.outcome() == some(:queue(10.0, 150s))
}

test "when nothing keeps up, the high floors aren't given up for a shorter queue" {
  // Each floor sends 200. A car carries 54.54 from floor 1, or 40 from floor 3, so a third car for
  // floor 1 would leave fewer behind. But floor 3 would then need 40 more minutes, and not 15.
  block = Block { ..simple_block([200, 0, 200]), peak_percent: 100, cars: 5 }
  expect layout(block, :zones(1)) == [([1], 2), ([3], 2)]
  expect make(block, :zones(1), car_a)?.outcome() == some(:queue(210.91, 15m))
}

test "the average wait counts each resident once" {
  // Thirty people wait 4.08 seconds on floor 1, and ten wait 8.05 on floor 3.
  block = Block { ..simple_block([30, 0, 10]), peak_percent: 1 }
  some(:wait(time)) = make(block, :zones(1), car_a)?.outcome() else panic("there's no wait")
  expect (time.ms() - 5_072).abs() <= 10
}

// Each bank's cars and then the idle ones, by their letters.
fn letters(block: Block, scheme: Scheme, closed: CarNumber?) -> List<Text> {
  plan = make(block, scheme, closed) else return []
  (plan.cars + [plan.idle]).map(cars => cars.map(car => "ABCDEFGHIJ"[car..car + 1]).join(""))
}

test "the earliest letters go to the first bank, unless only a later car fits it" {
  var block = Block { ..simple_block([20, 20]), cars: 5 }
  expect letters(block, :zones(1), 1) == ["AC", "DE", ""]

  block.set_landings(0, Landings { lowest: 2 })
  block.set_landings(4, Landings { highest: 1 })
  expect letters(block, :zones(1), 1) == ["CE", "AD", ""]
  expect letters(block, :all_floors, 1) == ["CD", "AE"]
  expect letters(block, :all_floors, none) == ["BCD", "AE"]
}

test "a car needs no door where nobody lives" {
  var block = simple_block([5, 0, 5, 0])
  block.set_landings(1, Landings { highest: 3, parity: :odd })
  expect letters(block, :all_floors, 0) == ["BC", ""]
}

test "one car that fits both banks can't be given to both" {
  var block = simple_block([5, 5, 5, 5])
  block.set_landings(1, Landings { lowest: 2, highest: 3 })
  expect letters(block, :all_floors, 0) == ["C", "B"]
  expect make(block, :odd_even, 0) is none and make(block, :zones(2), 0) is none
}

// A slow model of the sharing, which tries every way to give each car to a bank or to leave it out.
// Keep it apart from give_cars, which it checks.
fn letters_by_trial(block: Block, scheme: Scheme, closed: CarNumber?) -> List<Text> {
  occupied = block.occupied_floors()
  bank_floors: List<List<Int>> = match scheme {
    :all_floors => [occupied]
    :odd_even => [occupied.filter(it => it % 2 == 1), occupied.filter(it => it % 2 == 0)]
    :zones(top) => [occupied.filter(it => it <= top), occupied.filter(it => it > top)]
  }

  if bank_floors.any(floors => floors.is_empty()) { return [] }

  // Each way has the first bank's letters, then any second bank's, and then the idle cars'.
  var ways = [List.filled(bank_floors.size + 1, Text())][..].map(way => way)
  for car in 0..block.cars {
    if some(car) == closed { continue }
    var places = List.filled_by(bank_floors.size, at => at)
    places.retain(at => bank_floors[at].all(floor => has_door(block, car, floor)))
    if places.is_empty() { places.push(bank_floors.size) }
    ways = ways.flat_map(way => places.map(at => {
      var longer = copy way
      longer[at].add("ABCDEFGHIJ"[car..car + 1])
      longer
    }))
  }

  ways.retain(way => way[..bank_floors.size].all(cars => cars != ""))
  routes = bank_floors.map(floors => Route(block, floors))
  best = ways.min_by(way => {
    banks = List.filled_by(bank_floors.size, at => Bank(block, routes[at], way[at].size))
    (rank(overall(banks)), way[0].size, way[0])
  })

  best else []
}

test "each plan has the cars that trying every way would give it" {
  var rng = random.new(2027), kinds = Set<(Int, Bool)>()
  for _ in 0..300 {
    block = limited_block(edit rng)
    closed: CarNumber? = if rng.below(5) == 0 { none } else { rng.below(block.cars) }
    for scheme in [Scheme.all_floors, :odd_even, :zones(rng.below(block.floors + 1))] {
      expected = letters_by_trial(block, scheme, closed)
      expect letters(block, scheme, closed) == expected
      kinds.add((expected.size, expected.last() == ""))
    }
  }

  // Some were withheld, and some had one bank or two, with idle cars and without.
  expect kinds.size == 5
}
