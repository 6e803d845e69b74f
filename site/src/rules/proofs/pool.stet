// The steps from a pool's lists to the ways in which its cars can be shared.
part of pool

// Each car fits just the first floors, both, just the second or neither.
proof fn counts_add_up(block: Block, cars: [CarNumber], first: [Int], second: [Int]) {
  spec first_only = cars.count(car => block.fits(car, first) and not block.fits(car, second))
  spec both = cars.count(car => block.fits(car, first) and block.fits(car, second))
  spec second_only = cars.count(car => not block.fits(car, first) and block.fits(car, second))
  spec neither = cars.count(car => not block.fits(car, first) and not block.fits(car, second))

  claim cars.count(car => block.fits(car, first)) == first_only + both
  claim cars.count(car => block.fits(car, second)) == second_only + both
  claim cars.count(car => block.fits(car, first) or block.fits(car, second))
    == first_only + both + second_only
  claim cars.size == first_only + both + second_only + neither

  if cars.size > 0 { counts_add_up(block, cars[1..], first, second) }
}
