// What a simulated morning looks like at one moment.
import ./block { Block }
import ./morning { Leg, Rider, Run }
import ./motion

// `height` is in floors, and is fractional during a flight.
pub data CarPosition { height: F64, aboard: Int, is_open: Bool }

pub fn cars_at(block: Block, run: Run, now: F64) -> List<CarPosition> {
  run.cars.map(legs => {
    current = legs.partition_point(leg => leg.end() <= now)
    if legs.get(current) is some(leg) and leg.start <= now { return position_on(block, leg, now) }
    CarPosition { height: 0.0, aboard: 0, is_open: false }
  })
}

fn position_on(block: Block, leg: Leg, now: F64) -> CarPosition {
  floors = leg.to - leg.from
  if floors == 0 {
    return CarPosition { height: F64(leg.to), aboard: leg.aboard, is_open: true }
  }

  done = motion.progress(block, floors.abs(), (now - leg.start) / leg.seconds)
  CarPosition { height: F64(leg.from) + F64(floors) * done, aboard: leg.aboard, is_open: false }
}

// How many people are waiting on each floor, starting from the lobby.
pub fn waiting_at(block: Block, runs: [Run], now: F64) -> List<Int> {
  var waiting = List.filled(block.floors + 1, 0)
  for run in runs {
    for rider in run.riders {
      if is_waiting(rider, now) { waiting[rider.floor] += 1 }
    }
  }

  waiting
}

fn is_waiting(rider: Rider, now: F64) -> Bool {
  rider.called <= now < (rider.picked_up else F64.infinity())
}

// How many are waiting in the whole block, at `steps + 1` even times from the start of the peak to
// its end.
pub fn queue_over_time(block: Block, runs: [Run], steps: Size) -> List<Int> {
  List.filled_by(steps + 1, step => {
    waiting_at(block, runs, block.peak_seconds() * F64(step) / F64(steps)).sum()
  })
}
