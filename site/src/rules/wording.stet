// How the results are put into words.
import ./bank { Outcome }
import ./block { Block }
import ./plan { Plan, Scheme }
import ./route { People, as_float }

fn seconds_text(whole: Int) -> Text {
  if whole < 60 { return "{whole} s" }
  if whole % 60 == 0 { "{whole / 60} min" } else { "{whole / 60} min {whole % 60} s" }
}

pub fn time_text(seconds: F64) -> Text { seconds_text(seconds.round().to_int_clamped(0)) }

// The seconds that a time is shown as.
pub fn whole_seconds(time: Duration) -> Int {
  claim 1000 * result - 500 <= time.ms() < 1000 * result + 500

  (time.ms() + 500).floor_div(1000)
}

pub fn duration_text(time: Duration) -> Text { seconds_text(whole_seconds(time)) }

// Part of a person counts as a whole one, so that no queue reads as empty.
pub fn people_text(people: People) -> Text {
  people.units.ceil_div(100).with_noun("person", "people")
}

pub fn growth_text(queue: People, block: Block) -> Text {
  rate = as_float(queue) / F64(block.peak_minutes)
  if rate < 0.1 { "under 0.1 people a minute" } else { "{rate.to_fixed(1)} people a minute" }
}

// This is rounded up, so that the queue is gone by then.
pub fn whole_minutes(clearing: Duration) -> Int { clearing.ms().ceil_div(60_000) }

pub fn outcome_text(outcome: Outcome) -> Text {
  match outcome {
    :wait(time) => "{duration_text(time)} wait"
    :queue(people, _) => "queue grows to {people_text(people)}"
  }
}

pub fn cars_text(cars: Int) -> Text { cars.with_noun("car", "cars") }

// The name of the bank at `position` in a plan.
pub fn bank_name(plan: Plan, position: Int) -> Text {
  match plan.scheme {
    :all_floors => "All floors"
    :odd_even => if position == 0 { "Odd floors" } else { "Even floors" }
    :zones(_) => match plan.banks[position].floors {
      [only] => "Floor {only}"
      floors => "Floors {floors[0]}–{floors[floors.size - 1]}"
    }
  }
}

pub fn advice(scheme: Scheme) -> Text {
  match scheme {
    :all_floors => "Let every car serve every floor"
    :odd_even => "Split the cars between odd and even floors"
    :zones(divide) => "Divide the block above floor {divide}"
  }
}
