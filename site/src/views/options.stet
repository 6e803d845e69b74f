// The three options side by side, each with its wait or its queue.
import ../estate
import ../replay
import ../rules/bank { Bank, Outcome }
import ../rules/option { Option }
import ../rules/wording {
  bank_name, duration_text, growth_text, idle_text, letter, named_cars, people_text, whole_minutes,
}
import ./dividing { UseTheBest }
import ./notice { NoticeButton }
import ./player { QueueChart }
import ./tower { Tower }

pub view Options() {
  <section class="choices" aria-label="The options">
    for option in Option.all { <Card option={option}/> }
  </section>
}

view Card(option: Option) {
  live plan = estate.plan_for(option)
  live is_best = @plan is not none and @plan?.scheme == estate.comparison?.best.scheme
  live is_tried = option == :zones and @plan?.scheme != estate.comparison?.best_zones?.scheme

  <article id="card-{option.name}" class.best={@is_best}>
    <header>
      <h3>{option.title}</h3>
      if @is_best { <span class="badge primary">"Best"</span> }
      if @is_tried { <span class="badge">"Your choice"</span> }
    </header>
    if @plan is some(plan) {
      <Headline outcome={plan.outcome()}/>
      <ul>
        for i, bank in plan.banks key i {
          <BankLine
            name="{bank_name(plan, i)}, {named_cars(plan.cars[i])}"
            bank={bank}
            class.second={i == 1}
          />
        }
        if idle_text(plan) is some(idle) { <li class="idle">{idle}</li> }
      </ul>
      <div id="morning-{option.name}" class="morning" class.queue={plan.outcome() is :queue(_, _)}>
        <Tower plan={plan} runs={replay.runs[Int(option)]}/>
        <QueueChart option={option}/>
      </div>
      <footer><NoticeButton plan={plan} title={option.title}/></footer>
    } else {
      <p class="unavailable">{why_not(option)}</p>
      if option == :zones and estate.chosen_floor is not none { <UseTheBest/> }
    }
  </article>
}

view Headline(outcome: Outcome) {
  <div class="headline" class.queue={outcome is :queue(_, _)}>
    match outcome {
      :wait(time) => {
        <strong>{duration_text(time)}</strong>
        <span>"Average wait. The cars keep up with the morning's departures."</span>
      }
      :queue(people, clearing) => {
        <strong>"Queue grows"</strong>
        <span>
          "By {growth_text(people, estate.block)}, to {people_text(people)} when the peak ends. It takes {whole_minutes(clearing)} min more to clear."
        </span>
      }
    }
  </div>
}

view BankLine(name: Str, bank: Bank, ...li) {
  live percent = bank.percent_full()

  <li class.queue={@percent > 100} ...>
    <span class="name">{name}</span>
    <span class="percent">"{@percent}% of capacity"</span>
    // The gauge ends at 125%, and is marked at 100%.
    <span class="gauge"><span style.width="{F64(min(@percent, 125)) / 1.25}%"></span></span>
  </li>
}

fn why_not(option: Option) -> Text {
  if option == :all_floors { return "No working car opens on every occupied floor." }
  if estate.block.cars == 2 {
    return "This takes at least two cars, and only one is running."
  }

  occupied = estate.block.occupied_floors()
  if option == :zones {
    if occupied.size == 1 {
      return "Only one floor is occupied, so there's nothing to divide."
    }

    return "No dividing floor gives each zone a working car that opens on all of its floors."
  }

  (odd, even) = (occupied.filter(it => it % 2 == 1), occupied.filter(it => it % 2 == 0))
  if odd.is_empty() or even.is_empty() {
    return "This takes residents on both odd and even floors."
  }

  working = estate.block.working_cars(estate.closed_car)
  for_odd = working.first_where(car => estate.block.fits(car, odd))
  for_even = working.first_where(car => estate.block.fits(car, even))
  match (for_odd, for_even) {
    (none, none) => "No working car opens on all of the odd floors, or on all of the even floors."
    (none, some(_)) => "No working car opens on all of the odd floors."
    (some(_), none) => "No working car opens on all of the even floors."
    (some(car), some(_)) =>
      "Only car {letter(car)} fits the odd or the even floors, and each needs a car of its own."
  }
}
