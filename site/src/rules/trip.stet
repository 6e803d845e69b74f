// The average round trip of one car. It climbs empty to its highest call, collects people on the
// way down, and lets them out in the lobby. Each of them comes from a floor that's drawn at random,
// in proportion to its residents.
import ./block { Block, Minutes, Residents, max_floors }
import ./motion

// The times are in seconds. `stops` leaves out the lobby.
pub data Trip { load: F64, stops: F64, highest: F64, travel: F64, doors: F64, boarding: F64 }

pub fn Trip.seconds(self) -> F64 { @travel + @doors + @boarding }

// The average of many trips, of which `share` are like `other` and the rest are like this one.
pub fn Trip.mixed_with(self, other: Trip, share: F64) -> Trip {
  Trip {
    load: mix(@load, other.load, share),
    stops: mix(@stops, other.stops, share),
    highest: mix(@highest, other.highest, share),
    travel: mix(@travel, other.travel, share),
    doors: mix(@doors, other.doors, share),
    boarding: mix(@boarding, other.boarding, share),
  }
}

fn mix(from: F64, to: F64, share: F64) -> F64 { from + (to - from) * share }

// The average trips for loads of one person, two people and so on, up to a full car.
pub fn trips_by_load(block: Block, floors: [Int]) -> List<Trip> {
  proved require block.can_serve(floors)

  claim terminates
  claim never panics
  claim result.size == block.capacity
  claim every i, trip in result { trip.load == F64(i + 1) }

  // The times that are added up are those of the rule for hops, short ones included.
  claim before Odds.travel(flights: times) {
    every distance, seconds in times { motion.is_flight_time(seconds, block, distance) }
  }

  flights = motion.flight_times(block)
  var odds = Odds(floors.map(floor => block.residents_on(floor)))
  var trips = List<Trip>()
  for load in 1..=block.capacity {
    odds.add_passenger()
    stops = odds.stops()
    trips.push(Trip {
      load: F64(load),
      stops,
      highest: odds.highest(floors),
      travel: odds.travel(floors, flights),
      doors: (stops + 1.0) * block.door_time(),
      boarding: F64(load) * 2.0 * block.step_time,
    })
  }

  trips
}

// A trip with a given load takes as long, however long the peak is.
pub proof fn trips_ignore_the_peak(block: Block, minutes: Minutes, floors: [Int]) {
  require block.can_serve(floors)

  spec longer = Block { ..block, peak_minutes: minutes }
  claim identical(trips_by_load(longer, floors), trips_by_load(block, floors))

  prove longer.can_serve(floors)
  prove identical(motion.flight_times(longer), motion.flight_times(block))
  prove floors.map(floor => longer.residents_on(floor))
    == floors.map(floor => block.residents_on(floor))
}

// For each run of neighboring floors, the chance that nobody in the car comes from it. Every other
// chance follows from those. Here a floor goes by its position in the list of those served.
type Odds { count: Int, one_misses: List<F64>, all_miss: List<F64> }
  claim 0 <= @count <= max_floors
  claim @one_misses.size == (@count + 1) * (@count + 1) and @all_miss.size == @one_misses.size

// The odds for an empty car.
fn Odds.new(residents: [Residents]) -> Odds {
  proved require residents.size <= max_floors

  claim never panics
  claim result.count == residents.size

  var below: List<Int> = [0]
  for i, people in residents { below.push(below[i] + people) }
  everyone = F64(below[residents.size])

  var one_misses = List<F64>()
  for row, start in below {
    invariant one_misses.size == row * below.size

    for end in below { one_misses.push(1.0 - F64(max(0, end - start)) / everyone) }
  }

  Odds { count: residents.size, all_miss: List.filled(one_misses.size, 1.0), one_misses }
}

fn Odds.add_passenger(edit self) {
  for i, chance in @one_misses { @all_miss[i] *= chance }
}

// The chance that the car stops at none of the floors in `start..end`.
fn Odds.passes(self, start: Int, end: Int) -> F64 { @all_miss[start * (@count + 1) + end] }

fn Odds.is_highest(self, floor: Int) -> F64 { @passes(floor + 1, @count) - @passes(floor, @count) }

fn Odds.is_lowest(self, floor: Int) -> F64 { @passes(0, floor) - @passes(0, floor + 1) }

// The chance that the car stops at both floors, and at none between them.
fn Odds.hops(self, high: Int, low: Int) -> F64 {
  misses_an_end = @passes(low, high) + @passes(low + 1, high + 1) - @passes(low, high + 1)
  @passes(low + 1, high) - misses_an_end
}

fn Odds.stops(self) -> F64 {
  var stops = 0.0
  for floor in 0..@count { stops += 1.0 - @passes(floor, floor + 1) }
  stops
}

fn Odds.highest(self, floors: [Int]) -> F64 {
  var highest = 0.0
  for i, floor in floors { highest += @is_highest(i) * F64(floor) }
  highest
}

// Every possible hop is timed by itself and weighted by its chance. Timing an average hop would
// hide the short ones, on which the car never reaches full speed.
fn Odds.travel(self, floors: [Int], flights: [F64]) -> F64 {
  var seconds = 0.0
  for high, floor in floors {
    seconds += (@is_highest(high) + @is_lowest(high)) * flights[floor]
    for low in 0..high { seconds += @hops(high, low) * flights[floor - floors[low]] }
  }

  seconds
}
