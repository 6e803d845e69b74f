// How near the estimates are to the simulation, on blocks that the wait's formula wasn't fitted to.
import random { Rng }
import ./bank { Bank }
import ./block { Block }
import ./comparison { compare }
import ./morning { calls, run }
import ./plan { make }
import ./samples { car_a, simple_block }
import ./setting { Setting }
import ./survey { Survey }

type SettingRange = (Setting, F64, F64)

// The entries that the estimates use, with the least and the most that an ordinary housing tower
// might have. They're drawn in this order, so any change here changes README.md's samples.
const ordinary_ranges: List<SettingRange> = [
  (:floors, 10.0, 60.0),
  (:floor_height, 2.5, 3.5),
  (:usual_residents, 10.0, 80.0),
  (:peak_percent, 5.0, 60.0),
  (:peak_minutes, 15.0, 90.0),
  (:cars, 2.0, 8.0),
  (:capacity, 8.0, 24.0),
  (:speed, 1.0, 5.0),
  (:acceleration, 0.5, 1.2),
  (:door_opening, 1.5, 4.0),
  (:door_closing, 2.5, 7.0),
  (:step_time, 0.8, 2.0),
]

const whole_ranges =
  ordinary_ranges.map(((setting, _, _)) => (setting, setting.least, setting.most))

// A block with every entry drawn from its range, and up to five floors that are empty or crowded.
fn drawn_block(edit rng: Rng, ranges: [SettingRange]) -> Block {
  var block = simple_block([])
  for (setting, least, most) in ranges {
    number = least + (most - least) * rng.float()
    text = number.to_fixed(if setting.kind.is_whole { 0 } else { 2 })
    block = setting.entered(block, text) else panic("it was refused")
  }

  for _ in 0..rng.below(6) {
    block.set_residents(
      1 + rng.below(block.floors),
      if rng.below(2) == 0 { 0 } else { min(200, 2 * block.usual_residents) },
    )
  }

  block
}

// The average wait in seconds, over enough mornings to carry 2,000 people.
fn simulated_wait(block: Block, banks: [Bank]) -> F64 {
  var waits = List<F64>(), seed = 0
  while waits.size < 2_000 {
    called = calls(block, seed)
    for bank in banks {
      for rider in run(block, bank, called, 1e9).riders {
        waits.push((rider.picked_up else panic("left behind")) - rider.called)
      }
    }

    seed += 1
  }

  waits.sum() / F64(waits.size)
}

// Each of the three options, where the zones are divided halfway up.
fn banks_of(block: Block) -> List<Bank> {
  plans = [
    make(block, :all_floors, car_a),
    make(block, :odd_even, car_a),
    make(block, :zones(block.floors / 2), car_a),
  ]
  plans.flat_map(plan => plan?.banks else [])
}

// The estimated wait over the simulated one, for `count` banks that keep up.
fn wait_ratios(count: Int, ranges: [SettingRange]) -> List<F64> {
  var rng = random.new(2027), ratios = List<F64>()
  while ratios.size < count {
    block = drawn_block(edit rng, ranges)
    for bank in banks_of(block) {
      :wait(estimate) = bank.outcome else continue
      ratios.push(estimate.float_seconds() / simulated_wait(block, [bank]))
    }
  }

  ratios[..count]
}

test "on ordinary towers, 19 waits in 20 are within a quarter of the simulation's" {
  ratios = wait_ratios(400, ordinary_ranges)
  expect ratios.count(ratio => ratio.is_near(1.0, 0.25)) >= 380
  expect ratios.all(ratio => ratio.is_near(1.0, 0.4))
  expect (ratios.sum() / 400.0).is_near(1.0, 0.05)
}

test "on any blocks that can be entered, 7 waits in 10 are within a quarter" {
  ratios = wait_ratios(400, whole_ranges)
  expect ratios.count(ratio => ratio.is_near(1.0, 0.25)) >= 280
  expect ratios.all(ratio => 0.6 <= ratio <= 3.0)
}

test "on ordinary towers, the advice is within 15% of the simulation's best option" {
  var rng = random.new(2027), tried = 0
  while tried < 40 {
    block = drawn_block(edit rng, ordinary_ranges)
    found = compare(Survey(block), car_a) else continue
    if found.best.outcome() is :queue(_, _) or found.plans.size == 1 { continue }

    advised = simulated_wait(block, found.best.banks)
    for other in [found.plan_for(:all_floors), found.plan_for(:odd_even), found.best_zones] {
      plan = other else continue
      expect advised <= 1.15 * simulated_wait(block, plan.banks)
    }

    tried += 1
  }
}

test "on ordinary towers, a long queue clears when the estimate says, to within 5%" {
  var rng = random.new(2027), tried = 0
  while tried < 100 {
    block = Block { ..drawn_block(edit rng, ordinary_ranges), peak_percent: 100 }
    for bank in banks_of(block) {
      :queue(_, clearing) = bank.outcome else continue
      if bank.percent_full() < 150 { continue }

      riders = run(block, bank, calls(block, 1), 1e9).riders
      last = riders.map(rider => rider.picked_up else panic("left behind")).max() else 0.0
      expect (block.peak_seconds() + clearing.float_seconds()).is_near(last, last / 20.0)
      tried += 1
    }
  }
}

// The drawn blocks are nearly even, and miss these two. If a better formula mends them, change what
// README.md and the page say about it.
test "with slow stops and uneven floors, a wait can be far too long or too short" {
  slow = Block { ..simple_block([]), door_opening: 12.0, door_closing: 12.0, step_time: 12.0 }

  one_floor = Block {
    ..slow,
    floors: 2,
    exceptions: simple_block([0, 200]).exceptions,
    peak_percent: 42,
    peak_minutes: 6,
    cars: 8,
    capacity: 26,
    floor_height: 3.4,
    acceleration: 1.2,
    speed: 9.0,
    door_opening: 4.0,
    door_closing: 14.5,
    step_time: 13.2,
  }

  crowded_below = Block {
    ..slow,
    floors: 63,
    floor_height: 2.25,
    usual_residents: 4,
    exceptions: simple_block(List.filled_by(15, _ => 120)).exceptions,
    peak_minutes: 120,
    cars: 10,
    capacity: 20,
    speed: 2.5,
    acceleration: 1.5,
  }

  ratios = [one_floor, crowded_below].map(block => {
    bank = (make(block, :all_floors, car_a) else panic("there's no plan")).banks[0]
    :wait(estimate) = bank.outcome else panic("there's a queue")
    (estimate.float_seconds() / simulated_wait(block, [bank])).round_to(1)
  })

  expect ratios == [4.7, 0.6]
}
