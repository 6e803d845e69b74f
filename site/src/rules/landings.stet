// The floors where one car has a door. Every car has one in the lobby too.
import json { Json }
import ./block { max_floors }

pub type Landing = Int where 1 <= it <= max_floors

pub table Parity | label: Str {
  every_floor    | "Every floor"
  odd            | "Odd floors"
  even           | "Even floors"
}

pub Parity is Json

// An end that's none has no limit.
pub data Landings {
  lowest: Landing? = none,
  highest: Landing? = none,
  parity: Parity = :every_floor,
} where are_in_order(lowest, highest)

pub Landings is Json

pub fn are_in_order(lowest: Landing?, highest: Landing?) -> Bool {
  (lowest else 1) <= (highest else max_floors)
}

pub fn Landings.has_limits(self) -> Bool {
  @lowest is not none or @highest is not none or @parity != :every_floor
}

pub fn Landings.opens_on(self, floor: Int) -> Bool {
  // Every claim about doors rests on this.
  spec is_too_low = @lowest is some(lowest) and floor < lowest
  spec is_too_high = @highest is some(highest) and floor > highest
  spec is_skipped = @parity == if floor % 2 == 0 { :odd } else { :even }
  claim if 1 <= floor <= max_floors { result == not (is_too_low or is_too_high or is_skipped) }

  (@lowest else 1) <= floor <= (@highest else max_floors) and match @parity {
    :every_floor => true
    :odd => floor % 2 == 1
    :even => floor % 2 == 0
  }
}

// These landings, after the same entries as turned `start` into `now`. If those would put the
// lowest above the highest, both ends are the newer ones.
pub fn Landings.with_entries(self, start: Landings, now: Landings) -> Landings {
  lowest = if now.lowest == start.lowest { @lowest } else { now.lowest }
  highest = if now.highest == start.highest { @highest } else { now.highest }
  parity = if now.parity == start.parity { @parity } else { now.parity }
  if not are_in_order(lowest, highest) { return Landings { ..now, parity } }
  Landings { lowest, highest, parity }
}
