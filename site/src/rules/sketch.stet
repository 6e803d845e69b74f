// An average trip has no route of its own, so this makes up a typical one to draw. Its stops are
// whole, and its stretches are sized to add up to the average's travel, doors and boarding.
import ./bank { Bank }
import ./block { Block }
import ./motion
import ./trip { Trip }

pub table Part | label: Str {
  travel       | "Travel"
  doors        | "Doors"
  boarding     | "Boarding"
}

// `start` and `seconds` place it in the trip, and `from` and `to` are floors.
pub data Stretch { part: Part, start: F64, seconds: F64, from: Int, to: Int }

pub fn typical_trip(block: Block, bank: Bank) -> List<Stretch> {
  trip = bank.trip
  stops = typical_stops(block, bank.floors, trip.stops.round().to_int_clamped(1, bank.floors.size))
  path = [0] + stops + [0]
  flights =
    List.filled_by(stops.size + 1, i => motion.flight_time(block, (path[i + 1] - path[i]).abs()))
  doors = trip.doors / F64(flights.size)
  opening = doors * block.door_opening / block.door_time()

  var stretches = List<Stretch>()
  for i, flight in flights {
    // People get on a few at a time, and all get off together in the lobby.
    floor = path[i + 1]
    boarding = trip.boarding / 2.0 / if floor == 0 { 1.0 } else { F64(stops.size) }
    add(edit stretches, :travel, trip.travel * flight / flights.sum(), floor)
    add(edit stretches, :doors, opening, floor)
    add(edit stretches, :boarding, boarding, floor)
    add(edit stretches, :doors, doors - opening, floor)
  }

  stretches
}

fn add(edit stretches: List<Stretch>, part: Part, seconds: F64, to: Int) {
  (start, from) = stretches.last().map(last => (last.start + last.seconds, last.to)) else (0.0, 0)
  stretches.push(Stretch { part, start, seconds, from, to })
}

// `count` different floors, from the top down, with about as many residents between each two.
fn typical_stops(block: Block, floors: [Int], count: Int) -> List<Int> {
  everyone = block.residents_of(floors)
  var stops = List<Int>(), at = floors.size
  for lower_stops in reverse 0..count {
    residents_below = everyone * (lower_stops + 1) / (count + 1)
    at -= 1
    while at > lower_stops and block.residents_of(floors[..at]) > residents_below { at -= 1 }
    stops.push(floors[at])
  }

  stops
}

pub fn Part.seconds_in(self, trip: Trip) -> F64 {
  match self {
    :travel => trip.travel
    :doors => trip.doors
    :boarding => trip.boarding
  }
}

// The running total is what's rounded, so that the three parts add up to the rounded trip.
pub fn Part.whole_seconds_in(self, trip: Trip) -> Int {
  before = Part.all[..Int(self)].sum(part => part.seconds_in(trip))
  ((before + @seconds_in(trip)).round() - before.round()).to_int_clamped(0)
}
