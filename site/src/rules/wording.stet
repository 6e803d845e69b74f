// How the results are put into words.
import ./bank { Outcome }
import ./block { Block, CarNumber }
import ./closure { Closure }
import ./landings { Landings }
import ./option { Obstacle }
import ./plan { Plan }
import ./rounding { whole_seconds }
import ./route { People, as_float }
import ./setting { Setting }
import ./typed { Kind }

// A wait, or a queue's time to clear, such as "1 min 7 s".
pub fn duration_text(time: Duration) -> Text { minutes_and_seconds(whole_seconds(time)) }

// The same words for a time that's kept as a float, as those of a round trip are.
pub fn float_seconds_text(seconds: F64) -> Text {
  minutes_and_seconds(seconds.round().to_int_clamped(0))
}

fn minutes_and_seconds(seconds: Int) -> Text {
  if seconds < 60 { return "{seconds} s" }
  if seconds % 60 == 0 { "{seconds / 60} min" } else { "{seconds / 60} min {seconds % 60} s" }
}

// Part of a person counts as a whole one, so that no queue reads as empty.
pub fn people_text(people: People) -> Text {
  people.units.ceil_div(100).with_noun("person", "people")
}

pub fn growth_text(queue: People, block: Block) -> Text {
  rate = as_float(queue) / F64(block.peak_minutes)
  if rate < 0.1 { "under 0.1 people a minute" } else { "{rate.to_fixed(1)} people a minute" }
}

pub fn outcome_text(outcome: Outcome) -> Text {
  match outcome {
    :wait(time) => "{duration_text(time)} wait"
    :queue(people, _) => "queue grows to {people_text(people)}"
  }
}

pub fn result_text(plan: Plan) -> Text {
  outcome = plan.outcome()
  :queue(_, clearing) = outcome else return outcome_text(outcome)
  "{outcome_text(outcome)}, and takes {duration_text(clearing)} to clear"
}

pub fn cars_text(count: Int) -> Text { count.with_noun("car", "cars") }

pub fn letter(car: CarNumber) -> Text { "ABCDEFGHIJ"[car..car + 1] }

// Such as "A, B and C".
pub fn listed(items: [Text], last_word: Str = "and") -> Text {
  if items.size <= 2 { return items.join(" {last_word} ") }
  "{items[..items.size - 1].join(", ")} {last_word} {items[items.size - 1]}"
}

pub fn letters_text(cars: [CarNumber]) -> Text { listed(cars.map(letter)) }

// Such as "car A" or "cars A and B".
pub fn named_cars(cars: [CarNumber]) -> Text {
  "{if cars.size == 1 { "car" } else { "cars" }} {letters_text(cars)}"
}

// The start of a sentence, such as "Car A serves" or "Cars A and B serve".
pub fn cars_do(cars: [CarNumber], verb: Str) -> Text {
  if cars is [only] { "Car {letter(only)} {verb}s" } else { "Cars {letters_text(cars)} {verb}" }
}

pub fn landings_text(landings: Landings) -> Text {
  floors = landings.parity.label.lower_ascii()
  kind = if landings.parity == :every_floor { "floors" } else { floors }
  match (landings.lowest, landings.highest) {
    (none, none) => floors
    (some(lowest), none) => "{kind} from {lowest} up"
    (none, some(highest)) => "{kind} up to {highest}"
    (some(lowest), some(highest)) if lowest == highest and landings.opens_on(lowest) =>
      "floor {lowest}"
    (some(lowest), some(highest)) => "{kind} {lowest}–{highest}"
  }
}

// A sentence for each set of cars that have the same limits.
pub fn limits_text(block: Block) -> Text {
  var alike = Map<Landings, List<CarNumber>>()
  for car in 0..block.cars {
    if block.landings.get(car) is some(landings) { alike.get_or_insert(landings, []).push(car) }
  }

  if alike.is_empty() { return "Every car opens on every floor." }
  alike.map((landings, cars) => "{cars_do(cars, "open")} on {landings_text(landings)}.").join(" ")
}

pub fn idle_text(plan: Plan) -> Text? {
  if plan.idle.is_empty() { none } else { "{cars_do(plan.idle, "stand")} idle." }
}

pub fn no_car_text(floor: Int) -> Text { "No running car stops at floor {floor}." }

// Which cars to take to the common floor.
pub fn directions(floor: Int, cars: [CarNumber]) -> Text {
  if cars.is_empty() { return no_car_text(floor) }
  "For floor {floor}, take car {listed(cars.map(letter), last_word: "or")}."
}

// A sentence for each bank's cars, and one for any that are idle.
pub fn duties(plan: Plan) -> List<Text> {
  var sentences = List.filled_by(plan.banks.size, i => {
    "{cars_do(plan.cars[i], "serve")} {bank_name(plan, i).lower_ascii()}."
  })

  if idle_text(plan) is some(idle) { sentences.push(idle) }
  sentences
}

// The name of the bank at `position` in a plan.
pub fn bank_name(plan: Plan, position: Int) -> Text {
  match plan.scheme {
    :all_floors => "All floors"
    :odd_even => if position == 0 { "Odd floors" } else { "Even floors" }
    :zones(_) => match plan.banks[position].floors {
      [only] => "Floor {only}"
      floors => "Floors {floors[0]}–{floors[floors.size - 1]}"
    }
  }
}

pub fn advice(plan: Plan) -> Text {
  match plan.scheme {
    :all_floors if plan.idle.is_empty() => "Let every car serve every floor"
    :all_floors => "Let {named_cars(plan.cars[0])} serve every floor"
    :odd_even => "Split the cars between odd and even floors"
    :zones(divide) => "Divide the block above floor {divide}"
  }
}

pub fn obstacle_text(obstacle: Obstacle) -> Text {
  match obstacle {
    :no_car_for_all_floors => "No working car opens on every occupied floor."
    :one_working_car => "This takes at least two cars, and only one is running."
    :one_occupied_floor => "Only one floor is occupied, so there's nothing to divide."
    :no_dividing_floor =>
      "No dividing floor gives each zone a working car that opens on all of its floors."
    :odd_or_even_is_empty => "This takes residents on both odd and even floors."
    :no_car_for_odd_or_even =>
      "No working car opens on all of the odd floors, or on all of the even floors."
    :no_car_for_odd => "No working car opens on all of the odd floors."
    :no_car_for_even => "No working car opens on all of the even floors."
    :one_car_for_both(car) =>
      "Only car {letter(car)} fits the odd or the even floors, and each needs a car of its own."
  }
}

// What closing a car comes to, in a line.
pub fn headline(closure: Closure) -> Text {
  match closure {
    :advised(found) if found.best.outcome() is :wait(_) => advice(found.best)
    :advised(found) => "No option keeps up. {advice(found.best)} to clear the queue soonest"
    :no_fit => "The landings fit none of the three options"
    :cut_off(floors, residents) => {
      subject = if floors is [only] {
        "Floor {only} is"
      } else {
        "Floors {floors_text(floors)} are"
      }

      "{subject} cut off, with {residents.with_noun("resident", "residents")}"
    }
  }
}

// Three or more floors in a row are given as a range, as in "2, 3 and 7–12".
fn floors_text(floors: [Int]) -> Text {
  var parts = List<Text>(), start = 0
  while start < floors.size {
    var end = start + 1
    while end < floors.size and floors[end] == floors[end - 1] + 1 { end += 1 }
    if end - start >= 3 {
      parts.push("{floors[start]}–{floors[end - 1]}")
    } else {
      parts.append(floors[start..end].map(floor => "{floor}"))
    }

    start = end
  }

  listed(parts)
}

// What a field says while its text is refused.
pub fn request_text(kind: Kind, least: F64, most: F64) -> Text {
  number = if kind.is_whole { "whole number" } else { "number" }
  or_blank = if kind.may_be_blank { ", or leave it blank" } else { "" }
  "Enter a {number} from {least} to {most}{or_blank}."
}

// A setting's number, or for one that's blank, words such as "no common floor".
pub fn setting_text(setting: Setting, block: Block) -> Text {
  text = setting.text_in(block)
  if text == "" { "no {setting.label.lower_ascii()}" } else { text }
}
