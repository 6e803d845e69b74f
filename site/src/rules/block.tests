import json

test "the example has 39 floors of 32 residents" {
  expect example().population() == 1248
  expect not example().occupied_floors().has(25)
}

test "a floor can differ from the rest, and go back to the usual number" {
  var block = Block { ..example(), floors: 3, usual_residents: 10 }
  block.set_residents(2, 0)
  block.set_residents(3, 7)
  expect block.occupied_floors() == [1, 3]
  expect block.population() == 17

  block.set_residents(2, none)
  expect block.population() == 27
}

test "a floor above the roof is ignored, and comes back with the roof" {
  var block = example()
  block.set_residents(40, 5)
  block.floors = 4
  expect block.population() == 128

  block.floors = 40
  expect block.residents_on(40) == 5
}

test "landings are saved with the block, and clearing them leaves no trace" {
  var block = example()
  block.set_landings(1, Landings { highest: 20, parity: :odd })
  expect json.decode<Block>(json.encode(block)) == block
  expect block.fits(1, [1, 19]) and not block.fits(1, [19, 20]) and block.fits(0, [19, 20])

  block.set_landings(1, Landings {})
  expect block == example()
}

test "saved landings can't have the lowest above the highest" {
  var block = example()
  block.set_landings(1, Landings { lowest: 10, highest: 20 })
  expect json.try_decode<Block>(json.encode(block).replace(`"lowest":10`, `"lowest":21`)) is none
}
