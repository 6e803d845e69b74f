// The steps from one bank's capacity to the promise about a longer peak.
part of longer_peak

// Capacity is rounded down, so a longer peak carries at least as many for each of its minutes.
proof fn more_minutes_carry_more(
  block: Block,
  route: Route,
  cars: Int,
  demand: Int,
  clearing_ms: Int,
  minutes: Int,
) {
  spec had = carried_in(block.peak_minutes, block, route, cars)

  require cars >= 1 and clearing_ms >= 0
  require (demand - had) * block.peak_minutes * 60_000 <= clearing_ms * had
  require minutes * 60_000 >= block.peak_minutes * 60_000 + clearing_ms

  claim demand <= carried_in(minutes, block, route, cars)

  spec time = route.full_trip_time.micros()
  spec places = 100 * (cars * block.capacity) * 60_000_000
  prove had * time <= places * block.peak_minutes
  prove demand * block.peak_minutes <= had * minutes
}

// `later` has the same floors in the longer peak, though it may have other cars.
proof fn bank_keeps_up(block: Block, bank: Bank, minutes: Minutes, later: Bank) {
  spec longer = Block { ..block, peak_minutes: minutes }

  require bank.is_for(block) and minutes >= block.peak_minutes
  require if bank.outcome is :queue(_, clearing) { minutes >= minutes_needed(block, clearing) }
  require later.is_for(longer) and later.floors == bank.floors

  claim has_room(longer, bank.floors, bank.car_count)

  cars_have_room(block, bank, minutes)
  routes_ignore_the_peak(block, minutes, bank.floors)
}

// The same cars work, and fit the same floors, however long the peak is.
proof fn cars_ignore_the_peak(
  block: Block,
  closed: CarNumber?,
  minutes: Minutes,
  first: [Int],
  second: [Int],
) {
  spec longer = Block { ..block, peak_minutes: minutes }
  spec working = block.working_cars(closed)

  claim longer.working_cars(closed) == working
  claim every car: CarNumber {
    longer.fits(car, first) == block.fits(car, first)
      and longer.fits(car, second) == block.fits(car, second)
  }

  claim working.count(car => longer.fits(car, first))
    == working.count(car => block.fits(car, first))
  claim working.count(car => longer.fits(car, second))
    == working.count(car => block.fits(car, second))
  claim working.count(car => longer.fits(car, first) or longer.fits(car, second))
    == working.count(car => block.fits(car, first) or block.fits(car, second))
}

proof fn still_possible(block: Block, scheme: Scheme, closed: CarNumber?, minutes: Minutes) {
  spec longer = Block { ..block, peak_minutes: minutes }

  require is_possible(block, scheme, closed)

  claim is_possible(longer, scheme, closed)
}

// The old way to share the cars now has room, so the best way has no queue.
proof fn plan_keeps_up(
  block: Block,
  closed: CarNumber?,
  plan: Plan,
  minutes: Minutes,
  later: Plan,
) {
  spec longer = Block { ..block, peak_minutes: minutes }

  require identical(make(block, plan.scheme, closed), some(plan))
  require identical(make(longer, plan.scheme, closed), some(later))
  require plan.outcome() is :queue(_, clearing) and minutes >= minutes_needed(block, clearing)

  claim later.outcome() is :wait(_)

  prove later.banks.size == plan.banks.size
  prove every i in 0..plan.banks.size { later.banks[i].floors == plan.banks[i].floors }
  prove every bank in plan.banks { bank.is_for(block) }
  bank_keeps_up(block, plan.banks[0], minutes, later.banks[0])
  if plan.banks.size == 2 { bank_keeps_up(block, plan.banks[1], minutes, later.banks[1]) }

  spec first = plan.banks[0]
  spec second = plan.banks[plan.banks.size - 1]
  cars_ignore_the_peak(block, closed, minutes, first.floors, second.floors)
  if plan.banks.size == 1 {
    prove later.banks[0].car_count
      == longer.working_cars(closed).count(car => longer.fits(car, first.floors))
  } else {
    prove can_share(block, closed, first.floors, second.floors, first.car_count, second.car_count)
    prove can_share(longer, closed, first.floors, second.floors, first.car_count, second.car_count)
    prove can_share(
      longer,
      closed,
      first.floors,
      second.floors,
      later.banks[0].car_count,
      later.banks[1].car_count,
    )

    // With their old cars both banks have room, so cars that are well shared leave no queue.
    prove has_room(longer, later.banks[0].floors, first.car_count)
    prove has_room(longer, later.banks[1].floors, second.car_count)
    prove is_well_shared(later, longer, closed)
  }
}
