// How the zones do at every dividing floor, and a slider to try any of them.
import ../estate
import ../results
import ../rules/bank { Outcome }
import ../rules/plan { Plan }
import ../rules/wording { bank_name, cars_text, float_seconds_text, outcome_text, result_text }

// `plans` has one for each dividing floor that can be run, from the lowest up. There may be gaps.
pub view Dividing(plans: [Plan], best: Plan, shown: Plan) {
  live first = divide_of(plans[0])
  live last = divide_of(plans[plans.size - 1])
  live floors = List.filled_by(@last - @first + 1, i => @first + i)
  var is_dragging = false

  // In a gap, a dragged thumb goes to the nearer side, and a key carries it on across.
  fn slide_to(floor: Int) {
    offered = plans.map(divide_of)
    below = offered.last_where(it => it <= floor) else @first
    above = offered.first_where(it => it >= floor) else @last
    goes_up = if @is_dragging { above - floor < floor - below } else { floor > divide_of(shown) }
    estate.divide_at(if goes_up { above } else { below }, divide_of(best))
  }

  <section id="dividing" class="panel">
    <header>
      <h2>"Where to divide the zones"</h2>
      <p>
        if estate.block.are_cars_alike() {
          "Every floor "
        } else {
          "Every floor that the landings allow "
        }
        "is tried, with every way to share the cars. The best is floor {divide_of(best)}: {result_text(best)}."
      </p>
    </header>
    <ul class="legend">
      <li class="wait">"Average wait"</li>
      <li class="queue">"Growing queue, by how long it takes to clear after the peak"</li>
    </ul>
    <div class="chart" style.--columns={@floors.size}>
      <Columns floors={@floors} plans={plans} best={best} shown={shown}/>
      <p class="axis-title">"Top floor of the low zone"</p>
      <CarShares floors={@floors} plans={plans}/>
      <input
        type="range"
        aria-label="Top floor of the low zone"
        min={@first}
        max={@last}
        value={divide_of(shown)}
        on.input={slide_to(value)}
        on.pointerdown={@is_dragging = true}
        on.pointerup={@is_dragging = false}
        on.pointercancel={@is_dragging = false}
      />
    </div>
    <div class="tried">
      <div aria-live="polite">
        <h3>"Divided above floor {divide_of(shown)}: {result_text(shown)}"</h3>
        <p>
          for i, bank in shown.banks key i {
            <span class.second={i == 1}>
              "{bank_name(shown, i)}: {cars_text(bank.car_count)}, {outcome_text(bank.outcome)}"
            </span>
          }
        </p>
      </div>
      <UseTheBest/>
    </div>
  </section>
}

// The zones' card draws this too, when there's no floor to offer but a choice is still saved.
pub view UseTheBest() {
  <div class="use-best">
    if estate.chosen_floor is some(floor)
        and results.plan_for(:zones)?.scheme != some(:zones(floor)) {
      <small>"The chosen floor, {floor}, is kept but can't be run."</small>
    }
    <button disabled={estate.chosen_floor is none} on.click={estate.divide_at_best()}>
      "Use the best floor"
    </button>
  </div>
}

// The slider does the columns' job for a keyboard or a screen reader.
// Waits stand on the axis and queues hang from it, since the two are on different scales.
view Columns(floors: [Int], plans: [Plan], best: Plan, shown: Plan) {
  live longest_wait = plans.map(plan => seconds_waited(plan.outcome())).max() else 0.0
  live longest_queue = plans.map(plan => seconds_to_clear(plan.outcome())).max() else 0.0
  live label_every = if floors.size <= 12 { 1 } else if floors.size <= 50 { 5 } else { 10 }

  <div
    class="plot"
    class.no-waits={@longest_wait == 0.0}
    class.no-queues={@longest_queue == 0.0}
    aria-hidden="true"
  >
    if @longest_wait > 0.0 {
      <span class="scale top">{float_seconds_text(@longest_wait)}</span>
    }
    if @longest_queue > 0.0 {
      <span class="scale bottom">{float_seconds_text(@longest_queue)}</span>
    }
    for floor in floors {
      if plan_at(plans, floor) is some(plan) {
        outcome = plan.outcome()
        <div
          id="divide-{floor}"
          class="column"
          role="presentation"
          class.best={plan.scheme == best.scheme}
          class.shown={plan.scheme == shown.scheme}
          data-tip="Floor {floor}: {result_text(plan)}"
          on.click={estate.divide_at(floor, divide_of(best))}
        >
          match outcome {
            :wait(_) => <span
              class="wait"
              style.height="{percent(seconds_waited(outcome), @longest_wait)}%"
            ></span>
            :queue(_, _) => <span
              class="queue"
              style.height="{percent(seconds_to_clear(outcome), @longest_queue)}%"
            ></span>
          }
          if floor % @label_every == 0 { <span class="floor">"{floor}"</span> }
        </div>
      } else {
        <div class="gap">
          if floor % @label_every == 0 { <span class="floor">"{floor}"</span> }
        </div>
      }
    }
  </div>
}

// A strip under the columns, which says how many cars each zone gets there.
view CarShares(floors: [Int], plans: [Plan]) {
  <div class="shares" aria-hidden="true">
    <span class="scale">"Low + high"</span>
    for i, (share, columns) in runs_of_shares(floors, plans) key i {
      <span class="share" style.flex-grow={columns}>
        if columns * 8 >= floors.size { "{share}" }
      </span>
    }
  </div>
}

fn runs_of_shares(floors: [Int], plans: [Plan]) -> List<(Text, Int)> {
  var runs = List<(Text, Int)>()
  for floor in floors {
    share = match plan_at(plans, floor) {
      some(plan) => "{plan.banks[0].car_count} + {plan.banks[1].car_count} cars"
      none => "Can't run"
    }

    if runs.last()?.0 != some(share) { runs.push((share, 0)) }
    runs[runs.size - 1].1 += 1
  }

  runs
}

fn divide_of(plan: Plan) -> Int {
  :zones(divide) = plan.scheme else panic("this plan has no zones")
  divide
}

fn plan_at(plans: [Plan], floor: Int) -> read Plan? {
  plans.first_where(plan => divide_of(plan) == floor)
}

fn seconds_waited(outcome: Outcome) -> F64 {
  if outcome is :wait(time) { F64(time.ms()) / 1000.0 } else { 0.0 }
}

fn seconds_to_clear(outcome: Outcome) -> F64 {
  if outcome is :queue(_, clearing) { F64(clearing.ms()) / 1000.0 } else { 0.0 }
}

fn percent(part: F64, whole: F64) -> F64 { (100.0 * part / whole).round_to(1) }
