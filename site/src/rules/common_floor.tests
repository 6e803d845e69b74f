import random
import ./closure { before_work }
import ./job { whole_job }
import ./samples { has_door, limited_block }
import ./survey { Survey }

test "no common floor changes any closure's figures, advice or cars" {
  set_time_limit(120s)

  var rng = random.new(1)
  for _ in 0..100 {
    block = limited_block(edit rng)
    (job, before) = (whole_job(Survey(block)), before_work(Survey(block)))
    for floor in 1..=block.floors + 1 {
      survey = Survey(Block { ..block, common_floor: floor })
      expect whole_job(survey) == job and before_work(survey) == before
    }
  }
}

// The stops and the line, worked out floor by floor. Returns how many running cars are left out.
fn expect_notice_to_match(block: Block, plan: Plan, common: CommonFloor) -> Int {
  for at, bank in plan.banks {
    is_listed = plan.cars[at].all(car => has_door(block, car, common))
    floors = List.filled_by(block.floors, i => i + 1)
    expect stops(block, plan, at)
      == floors.filter(floor => bank.floors.has(floor) or (floor == common and is_listed))
  }

  running = plan.cars.flat_map(cars => cars).sorted()
  expect cars_to(block, plan, common) == running.filter(car => has_door(block, car, common))
  running.count(car => not has_door(block, car, common))
}

test "on drawn blocks with limits, just the cars with a door there go to the common floor" {
  set_time_limit(120s)

  var rng = random.new(2), left_out = Set<Int>()
  for _ in 0..300 {
    drawn = limited_block(edit rng)
    common = rng.between(1, drawn.floors)
    var block = Block { ..drawn, common_floor: common }
    block.set_residents(common, 0)
    for plan in Survey(block).plans(rng.below(block.cars)) {
      left_out.add(expect_notice_to_match(block, plan, common))
    }
  }

  expect left_out.has(0) and left_out.has(1) and left_out.has(2)
}
