// The answer, in a few sentences. It's about the advised option, whichever floor has been chosen.
import icons { Icon }
import ../estate
import ../rules/caveats { about_as_good, nearly_full_bank }
import ../rules/comparison { Comparison }
import ../rules/longer_peak { minutes_needed }
import ../rules/plan { Plan }
import ../rules/wording {
  advice, bank_name, cars_text, duties, growth_text, letter, people_text, duration_text,
}

pub view Verdict(found: Comparison) {
  live outcome = found.best.outcome()
  live running = found.best.banks.sum(bank => bank.cars)

  <section id="verdict" class.overloaded={@outcome is :queue(_, _)} aria-live="polite">
    <p class="eyebrow">"With {cars_text(@running)} of {estate.block.cars} running"</p>
    match @outcome {
      :wait(time) => {
        <h2>{advice(found.best)}</h2>
        <p class="reason">
          "Residents will wait about {duration_text(time)} on average. "
          if found.best.banks.size == 2 {
            "Those on {bank_wait_text(found.best, 0)}, and those on {bank_wait_text(found.best, 1)}. "
          }
          if about_as_good(found) is some(other) {
            "Serving all floors is about as good, at {duration_text(other)}. "
          }
          {before_text(found)}
        </p>
        if nearly_full_bank(found.best) is some(position) {
          <p class="caution">
            <Icon name={icons.triangle_alert}/>
            {caution_text(found.best, position)}
          </p>
        }
      }
      :queue(people, clearing) => {
        <h2>"No option keeps up. {advice(found.best)} to clear the queue soonest"</h2>
        <p class="reason">
          "The queue grows by {growth_text(people, estate.block)}, to {people_text(people)}. "
          "There'd be none if departures were spread over at least {minutes_needed(estate.block, clearing)} minutes. "
          {before_text(found)}
        </p>
      }
    }
    <p class="cars">"Car {letter(estate.closed_car)} is closed. {duties(found.best).join(" ")}"</p>
  </section>
}

fn bank_wait_text(plan: Plan, position: Int) -> Text {
  :wait(time) = plan.banks[position].outcome else panic("an option with a wait has no queue")
  "{bank_name(plan, position).lower_ascii()} wait {duration_text(time)}"
}

fn caution_text(plan: Plan, position: Int) -> Text {
  floors = bank_name(plan, position).lower_ascii()
  percent = plan.banks[position].percent_full()
  "Demand from {floors} is at {percent}% of capacity, so a slightly busier morning could bring a growing queue."
}

fn before_text(found: Comparison) -> Text {
  start = "With all {found.before.cars} cars serving every floor"
  match found.before.outcome {
    :wait(time) => "{start}, the wait is {duration_text(time)}."
    :queue(people, _) => "{start}, a queue already grows to {people_text(people)}."
  }
}
