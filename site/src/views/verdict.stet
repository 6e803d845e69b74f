// The answer, in a sentence or two.
import ../estate
import ../rules/comparison { Comparison }
import ../rules/longer_peak { minutes_needed }
import ../rules/wording { advice, cars_text, growth_text, people_text, duration_text }

pub view Verdict(found: Comparison) {
  live outcome = found.best.outcome()
  live cars = estate.block.cars

  <section id="verdict" class.overloaded={@outcome is :queue(_, _)} aria-live="polite">
    <p class="eyebrow">"With {cars_text(@cars - 1)} of {@cars} running"</p>
    match @outcome {
      :wait(time) => {
        <h2>{advice(found.best.scheme)}</h2>
        <p class="reason">
          "Residents will wait about {duration_text(time)}. {before_text(found)}"
        </p>
      }
      :queue(people, clearing) => {
        <h2>"No option keeps up. {advice(found.best.scheme)} to clear the queue soonest"</h2>
        <p class="reason">
          "It grows by {growth_text(people, estate.block)}, to {people_text(people)}. "
          "There'd be none if departures were spread over {minutes_needed(estate.block, clearing)} minutes. "
          {before_text(found)}
        </p>
      }
    }
  </section>
}

fn before_text(found: Comparison) -> Text {
  start = "With all {found.before.cars} cars serving every floor"
  match found.before.outcome {
    :wait(time) => "{start}, the wait is {duration_text(time)}."
    :queue(people, _) => "{start}, a queue already grows to {people_text(people)}."
  }
}
