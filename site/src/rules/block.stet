// What the manager enters about the block, its residents and its cars.
import json { Json }
import ./landings { Landings }

pub const max_floors = 80
pub const max_residents = 200
pub const max_population = max_floors * max_residents
pub const max_cars = 10

pub type FloorCount = Int where 1 <= it <= max_floors
pub type CommonFloor = Int where 1 <= it <= max_floors
pub type Residents = Int where 0 <= it <= max_residents
pub type Percent = Int where 1 <= it <= 100
pub type Minutes = Int where 5 <= it <= 120
pub type CarCount = Int where 2 <= it <= max_cars

// A car's place in the lobby, where 0 is car A.
pub type CarNumber = Int where 0 <= it < max_cars
pub type Capacity = Int where 2 <= it <= 30
pub type FloorHeight = F64 where 2.0 <= it <= 6.0
pub type Speed = F64 where 0.5 <= it <= 10.0
pub type Acceleration = F64 where 0.3 <= it <= 2.0
pub type Pause = F64 where 0.5 <= it <= 15.0
pub type Limited = Landings where it.has_limits()

// The top floor of the low zone.
pub type DividingFloor = Int where 1 <= it < max_floors

// The lobby is floor 0, and people live on floors 1 to `floors`.
pub data Block {
  floors: FloorCount,
  floor_height: FloorHeight,
  usual_residents: Residents,
  // The floors that don't have the usual number. One that's above the top floor is kept but
  // ignored, so that a slip in typing `floors` loses nothing.
  exceptions: Map<Int, Residents>,
  peak_percent: Percent,
  peak_minutes: Minutes,
  // This counts the car that's being replaced.
  cars: CarCount,
  capacity: Capacity,
  speed: Speed,
  acceleration: Acceleration,
  door_opening: Pause,
  door_closing: Pause,
  // The time that one person takes to step in, and again to step out.
  step_time: Pause,
  // The cars that have limits. One that's beyond the number of cars is kept but ignored.
  landings: Map<CarNumber, Limited> = Map(),
  // Nobody lives there, but everyone goes. No estimate has it.
  common_floor: CommonFloor? = none,
}

pub Block is Json

// A forty-story block with eight flats to a floor, and a refuge floor where nobody lives.
pub fn example() -> Block {
  var exceptions = Map<Int, Residents>()
  exceptions[25] = 0

  Block {
    floors: 40,
    floor_height: 2.75,
    usual_residents: 32,
    exceptions,
    peak_percent: 35,
    peak_minutes: 30,
    cars: 5,
    capacity: 15,
    speed: 2.5,
    acceleration: 0.8,
    door_opening: 2.5,
    door_closing: 5.0,
    step_time: 1.2,
  }
}

// With none closed, these are the cars from before the work.
pub fn Block.working_cars(self, closed: CarNumber?) -> List<CarNumber> {
  claim every car: CarNumber { result.has(car) == (car < @cars and some(car) != closed) }
  claim every later in 0..result.size {
    every earlier in 0..later { result[earlier] < result[later] }
  }

  claim result.size == if closed is some(car) and car < @cars { @cars - 1 } else { @cars }

  var working = List<CarNumber>()
  for car in 0..@cars {
    if some(car) != closed { working.push(car) }
  }

  working
}

pub fn Block.residents_on(self, floor: Int) -> Residents {
  // Every claim about occupied floors rests on this.
  claim if floor <= 0 or floor > @floors { result == 0 }
  claim if 1 <= floor <= @floors {
    if @exceptions.has(floor) { result == @exceptions[floor] } else { result == @usual_residents }
  }

  if floor < 1 or floor > @floors { return 0 }
  @exceptions.get(floor) else @usual_residents
}

pub fn Block.residents_of(self, floors: [Int]) -> Int {
  floors.sum(floor => Int(@residents_on(floor)))
}

// Whether some cars could be given these floors: they're occupied, and go from the lowest up.
pub spec fn Block.can_serve(self, floors: [Int]) -> Bool {
  are_occupied = every floor in floors { @residents_on(floor) > 0 }
  are_in_order = every high in 0..floors.size {
    every low in 0..high { floors[low] < floors[high] }
  }

  1 <= floors.size <= @floors and are_occupied and are_in_order
}

// The floors where someone lives, from the lowest up.
pub fn Block.occupied_floors(self) -> List<Int> {
  claim every floor: Int { result.has(floor) == (@residents_on(floor) > 0) }
  claim every floor in result { 1 <= floor <= @floors }
  claim result.is_empty() or @can_serve(result)

  var occupied = List<Int>()
  for floor in 1..=@floors {
    if @residents_on(floor) > 0 { occupied.push(floor) }
  }

  occupied
}

pub fn Block.population(self) -> Int { @residents_of(@occupied_floors()) }

// With none, the floor goes back to having the usual number.
pub fn Block.set_residents(edit self, floor: Int, residents: Residents?) {
  // A floor that's entered as occupied is one that the plans have to serve.
  claim if 1 <= floor <= @floors { @residents_on(floor) == (residents else @usual_residents) }
  claim every other: Int {
    other == floor or @residents_on(other) == (old self).residents_on(other)
  }

  if residents is some(count) {
    @exceptions[floor] = count
  } else {
    _ = @exceptions.swap_remove(floor)
  }
}

pub fn Block.landings_of(self, car: CarNumber) -> Landings {
  claim result == if @landings.has(car) { @landings[car] } else { Landings {} }

  @landings.get(car) else Landings {}
}

pub fn Block.set_landings(edit self, car: CarNumber, landings: Landings) {
  claim @landings_of(car) == landings
  claim every other: CarNumber {
    other == car or @landings_of(other) == (old self).landings_of(other)
  }

  if landings.has_limits() { @landings[car] = landings } else { _ = @landings.swap_remove(car) }
}

// Whether a car has a door on each of these floors.
pub fn Block.fits(self, car: CarNumber, floors: [Int]) -> Bool {
  claim result == every floor in floors { @landings_of(car).opens_on(floor) }

  landings = @landings_of(car)
  floors.all(floor => landings.opens_on(floor))
}

// Whether every car opens on every occupied floor, so that any limits make no difference.
pub fn Block.are_cars_alike(self) -> Bool {
  claim result == every car in 0..@cars { @fits(car, @occupied_floors()) }

  occupied = @occupied_floors()
  @working_cars(none).all(car => @fits(car, occupied))
}

// The seconds that the doors take at each stop.
pub fn Block.door_time(self) -> F64 { @door_opening + @door_closing }

pub fn Block.peak_seconds(self) -> F64 { F64(@peak_minutes) * 60.0 }
