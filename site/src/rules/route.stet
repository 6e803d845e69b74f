// A set of floors that some cars serve together, and what the cars face there.
import ./block { Block, Minutes, max_population }
import ./motion
import ./trip { Trip, trips_by_load, trips_ignore_the_peak }

// A share of the residents needn't be a whole number. A whole percentage of them is exact in this.
pub type People = Decimal(2)

// A full car's round trip is kept in whole microseconds, so that capacity can be worked out
// exactly. The quickest that can be entered takes 8 seconds, and the slowest about an hour.
pub type TripTime = Duration where 1s <= it <= 3h

pub type Route {
  pub readonly floors: List<Int>,
  pub readonly residents: Int,
  // How many of those leave during the peak.
  pub readonly leaving: People,
  // The seconds that a car takes from the lobby to the average resident's floor.
  pub readonly climb: F64,
  // The average trip with one person aboard, with two, and so on up to a full car.
  trips: List<Trip>,
  pub readonly full_trip_time: TripTime,
}
  claim not @floors.is_empty() and not @trips.is_empty()
  claim 1 <= @residents <= max_population and 0 < @leaving.units <= 100 * @residents

pub fn Route.new(block: Block, floors: [Int]) -> Route {
  proved require block.can_serve(floors)

  claim never panics except [checked_trip_time]
  claim result.floors == floors
  claim result.residents == floors.sum(floor => Int(block.residents_on(floor)))
  claim result.leaving.units == result.residents * block.peak_percent

  // A full trip's time is its three parts together, to the nearest microsecond.
  claim trips_by_load(block, floors) returns _
  spec full = trips_by_load(block, floors)[block.capacity - 1]
  claim Duration.from_float_seconds(full.travel + full.doors + full.boarding)
    == some(result.full_trip_time)

  residents = block.residents_of(floors)
  var climbs = 0.0
  for floor in floors {
    climbs += F64(block.residents_on(floor)) * motion.flight_time(block, floor)
  }

  trips = trips_by_load(block, floors)
  Route {
    floors,
    residents,
    leaving: People.units(residents * block.peak_percent),
    climb: climbs / F64(residents),
    full_trip_time: checked_trip_time(trips[block.capacity - 1].seconds()),
    trips,
  }
}

// The same people leave, and a full trip takes as long, however long the peak is.
pub proof fn routes_ignore_the_peak(block: Block, minutes: Minutes, floors: [Int]) {
  spec longer = Block { ..block, peak_minutes: minutes }

  require block.can_serve(floors) and longer.can_serve(floors)
  require Route(block, floors) returns _ and Route(longer, floors) returns _

  claim Route(longer, floors).full_trip_time == Route(block, floors).full_trip_time
  claim Route(longer, floors).leaving == Route(block, floors).leaving

  trips_ignore_the_peak(block, minutes, floors)
}

// A trip's time is a sum of thousands of chances, and isn't proved to be in range.
fn checked_trip_time(seconds: F64) -> TripTime {
  claim Duration.from_float_seconds(seconds) == some(result)

  if not (2.0 <= seconds <= 10_000.0) { panic("no round trip takes {seconds} seconds") }
  Duration.from_float_seconds(seconds) else never
}

pub fn as_float(people: People) -> F64 { F64(people.units) / 100.0 }

pub fn Route.full_trip(self) -> Trip { @trips[@trips.size - 1] }

// The trip that a car settles into if `rate` people a second call for it. A fuller car takes
// longer, so more people gather for the next trip. The load stops rising when a trip carries just
// as many as gather during it, or when the car is full.
pub fn Route.usual_trip(self, rate: F64) -> Trip {
  enough = @trips.find_where(trip => surplus(trip, rate) >= 0.0) else return @full_trip()
  if enough == 0 { return @trips[0] }

  (lighter, heavier) = (@trips[enough - 1], @trips[enough])
  shortfall = -surplus(lighter, rate)
  lighter.mixed_with(heavier, shortfall / (shortfall + surplus(heavier, rate)))
}

// How many more people a trip carries than gather while it's being made. People come in chance
// clumps, and no trip is made for nobody, so the average is over the trips that have someone.
fn surplus(trip: Trip, rate: F64) -> F64 {
  trip.load - rate * trip.seconds() / chance_of_a_call(trip, rate)
}

// The chance that someone calls during a trip, which is also the share of time that a car is busy.
pub fn chance_of_a_call(trip: Trip, rate: F64) -> F64 { -(-rate * trip.seconds()).expm1() }
