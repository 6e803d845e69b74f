// How a scheme divides the occupied floors between its banks, before they have any cars.
import ./block { Block }
import ./route { Route }

// With zones, `divide` is the top floor of the low zone.
pub type Scheme = all_floors | odd_even | zones(divide: Int)

// Which floors each of a scheme's banks is for. The code has its own is_in_first_bank. Keep the two
// apart, so that a slip in either is caught.
pub spec fn is_meant_for(scheme: Scheme, position: Int, floor: Int) -> Bool {
  match scheme {
    :all_floors => position == 0
    :odd_even => if position == 0 { floor % 2 != 0 } else { floor % 2 == 0 }
    :zones(divide) => if position == 0 { floor < divide + 1 } else { floor > divide }
  }
}

pub spec fn floors_meant_for(block: Block, scheme: Scheme, position: Int) -> [Int] {
  block.occupied_floors().filter(floor => is_meant_for(scheme, position, floor))
}

// Whether each of a scheme's banks would have someone to carry.
pub spec fn has_residents(block: Block, scheme: Scheme) -> Bool {
  not floors_meant_for(block, scheme, 0).is_empty()
    and (scheme == :all_floors or not floors_meant_for(block, scheme, 1).is_empty())
}

// A scheme's routes, one for each bank. They're the slow part of a plan, and are the same whichever
// car is closed.
pub type Division { pub readonly scheme: Scheme, pub readonly routes: List<Route> }
  claim @routes.size == if @scheme == :all_floors { 1 } else { 2 }

pub spec fn Division.is_for(self, block: Block) -> Bool {
  every position, route in @routes {
    route.floors == floors_meant_for(block, @scheme, position) and is_route_in(block, route)
  }
}

pub spec fn is_route_in(block: Block, route: Route) -> Bool {
  block.can_serve(route.floors)
    and Route(block, route.floors) returns _
    and identical(route, Route(block, route.floors))
}

pub fn division_of(block: Block, scheme: Scheme) -> Division? {
  claim never panics except [route.checked_trip_time]
  claim (result is not none) == has_residents(block, scheme)
  claim if result is some(division) { division.scheme == scheme and division.is_for(block) }

  occupied = block.occupied_floors()
  first = occupied.filter(floor => is_in_first_bank(scheme, floor))
  second = occupied.filter(floor => not is_in_first_bank(scheme, floor))
  if first.is_empty() { return none }
  if scheme == :all_floors { return Division { scheme, routes: [Route(block, first)] } }
  if second.is_empty() { return none }

  Division { scheme, routes: [Route(block, first), Route(block, second)] }
}

table is_in_first_bank(scheme: Scheme, floor: Int) -> Bool {
  :all_floors    | _ => true
  :odd_even      | _ => floor % 2 == 1
  :zones(divide) | _ => floor <= divide
}
