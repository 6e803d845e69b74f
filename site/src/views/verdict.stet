// The answer, in a sentence or two.
import ../estate
import ../rules/comparison { Comparison }
import ../rules/plan { Plan }
import ../rules/wording { advice, cars_text, growth_text, people_text, wait_text }

pub view Verdict(found: Comparison) {
  live outcome = found.best.outcome()
  live cars = estate.block.cars

  <section id="verdict" class.overloaded={@outcome is :queue(_)} aria-live="polite">
    <p class="eyebrow">"With {cars_text(@cars - 1)} of {@cars} running"</p>
    match @outcome {
      :wait(time) => {
        <h2>{advice(found.best.scheme)}</h2>
        <p class="reason">"Residents will wait about {wait_text(time)}. {before_text(found)}"</p>
      }
      :queue(people) => {
        <h2>"No option keeps up. {advice(found.best.scheme)} for the shortest queue"</h2>
        <p class="reason">
          "It grows by {growth_text(people, estate.block)}, to {people_text(people)}. "
          "It would clear if departures were spread over {minutes_needed(found.best)} minutes. "
          {before_text(found)}
        </p>
      }
    }
  </section>
}

fn before_text(found: Comparison) -> Text {
  start = "With all {found.before.cars} cars serving every floor"
  match found.before.outcome {
    :wait(time) => "{start}, the wait is {wait_text(time)}."
    :queue(people) => "{start}, a queue already grows to {people_text(people)}."
  }
}

fn minutes_needed(plan: Plan) -> Int {
  plan.banks.map(bank => bank.minutes_needed(estate.block)).max() else panic("a plan has a bank")
}
