// The answer, in a few sentences. It's about the advised option, whichever floor has been chosen.
import icons { Icon }
import ../estate
import ../results
import ../rules/caveats { about_as_good, nearly_full_bank }
import ../rules/common_floor { missed_floor }
import ../rules/comparison { Comparison }
import ../rules/longer_peak { minutes_needed }
import ../rules/plan { Plan }
import ../rules/wording {
  advice, bank_name, cars_text, duration_text, duties, growth_text, headline, letter, no_car_text,
  people_text,
}

pub view Verdict() {
  live keeps_up = results.comparison?.best.outcome() is some(:wait(_))

  <section id="verdict" class.overloaded={not @keeps_up} aria-live="polite">
    <p class="eyebrow">
      if results.comparison is some(found) {
        running = found.best.banks.sum(bank => bank.car_count)
        "With {cars_text(running)} of {estate.block.cars} running"
      } else {
        "With car {letter(estate.closed_car)} closed"
      }
    </p>
    <h2>{headline(results.closure)}</h2>
    match results.closure {
      :advised(found) => <Reasons found={found}/>
      :cut_off(_, _) => <p class="reason">"No working car opens there. {before_text()}"</p>
      :no_fit => <p class="reason">
        "Every occupied floor has a working car, but this page doesn't plan for three or more zones. "
        {before_text()}
      </p>
    }
    if missed_floor(estate.block, results.closure) is some(floor) {
      <p class="missed"><Icon name={icons.triangle_alert}/>{no_car_text(floor)}</p>
    }
  </section>
}

view Reasons(found: Comparison) {
  match found.best.outcome() {
    :wait(time) => {
      <p class="reason">
        "Residents will wait about {duration_text(time)} on average. "
        if found.best.banks.size == 2 {
          "Those on {bank_wait_text(found.best, 0)}, and those on {bank_wait_text(found.best, 1)}. "
        }
        if about_as_good(found) is some(other) {
          "Serving all floors is about as good, at {duration_text(other)}. "
        }
        {before_text()}
      </p>
      if nearly_full_bank(found.best) is some(position) {
        <p class="caution">
          <Icon name={icons.triangle_alert}/>
          {caution_text(found.best, position)}
        </p>
      }
    }
    :queue(people, clearing) => <p class="reason">
      "The queue grows by {growth_text(people, estate.block)}, to {people_text(people)}. "
      "There'd be none if departures were spread over at least {minutes_needed(estate.block, clearing)} minutes. "
      {before_text()}
    </p>
  }
  <p class="cars">"Car {letter(estate.closed_car)} is closed. {duties(found.best).join(" ")}"</p>
}

fn bank_wait_text(plan: Plan, position: Int) -> Text {
  :wait(time) = plan.banks[position].outcome else panic("an option with a wait has no queue")
  "{bank_name(plan, position).lower_ascii()} wait {duration_text(time)}"
}

fn caution_text(plan: Plan, position: Int) -> Text {
  floors = bank_name(plan, position).lower_ascii()
  percent = plan.banks[position].percent_full()
  "Demand from {floors} is at {percent}% of capacity, so a slightly busier morning could bring a growing queue."
}

fn before_text() -> Text {
  plan = results.before else return ""
  option = advice(plan)
  start = if estate.block.are_cars_alike() {
    cars = if estate.block.cars == 2 { "both" } else { "all {estate.block.cars}" }
    "With {cars} cars serving every floor,"
  } else {
    "Before the work, the best option is to {option[..1].lower_ascii()}{option[1..]}, and"
  }

  match plan.outcome() {
    :wait(time) => "{start} the wait is {duration_text(time)}."
    :queue(people, _) => "{start} a queue already grows to {people_text(people)}."
  }
}
