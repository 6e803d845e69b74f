// The three options side by side, each with its wait or its queue.
import ../estate
import ../replay
import ../results
import ../rules/bank { Bank, Outcome }
import ../rules/option { Option }
import ../rules/rounding { whole_minutes }
import ../rules/wording {
  bank_name, duration_text, growth_text, idle_text, named_cars, obstacle_text, people_text,
}
import ./dividing { UseTheBest }
import ./notice { NoticeButton }
import ./player { QueueChart }
import ./tower { Tower }

pub view Options() {
  <section class="choices" aria-label="The options">
    for option in Option.all { <Card option={option}/> }
  </section>
}

view Card(option: Option) {
  live plan = results.plan_for(option)
  live is_best = @plan is not none and @plan?.scheme == results.comparison?.best.scheme
  live is_tried = option == :zones and @plan?.scheme != results.comparison?.best_zones?.scheme

  <article id="card-{option.name}" class.best={@is_best}>
    <header>
      <h3>{option.title}</h3>
      if @is_best { <span class="badge primary">"Best"</span> }
      if @is_tried { <span class="badge">"Your choice"</span> }
    </header>
    if @plan is some(plan) {
      <Headline outcome={plan.outcome()}/>
      <ul>
        for i, bank in plan.banks key i {
          <BankLine
            name="{bank_name(plan, i)}, {named_cars(plan.cars[i])}"
            bank={bank}
            class.second={i == 1}
          />
        }
        if idle_text(plan) is some(idle) { <li class="idle">{idle}</li> }
      </ul>
      <div id="morning-{option.name}" class="morning" class.queue={plan.outcome() is :queue(_, _)}>
        <Tower plan={plan} runs={replay.runs[Int(option)]}/>
        <QueueChart option={option}/>
      </div>
      <footer><NoticeButton plan={plan} title={option.title}/></footer>
    } else {
      <p class="unavailable">{obstacle_text(option.obstacle(estate.block, estate.closed_car))}</p>
      if option == :zones and estate.chosen_floor is not none { <UseTheBest/> }
    }
  </article>
}

view Headline(outcome: Outcome) {
  <div class="headline" class.queue={outcome is :queue(_, _)}>
    match outcome {
      :wait(time) => {
        <strong>{duration_text(time)}</strong>
        <span>"Average wait. The cars keep up with the morning's departures."</span>
      }
      :queue(people, clearing) => {
        <strong>"Queue grows"</strong>
        <span>
          "By {growth_text(people, estate.block)}, to {people_text(people)} when the peak ends. It takes {whole_minutes(clearing)} min more to clear."
        </span>
      }
    }
  </div>
}

view BankLine(name: Str, bank: Bank, ...li) {
  live percent = bank.percent_full()

  <li class.queue={@percent > 100} ...>
    <span class="name">{name}</span>
    <span class="percent">"{@percent}% of capacity"</span>
    // The gauge ends at 125%, and is marked at 100%.
    <span class="gauge"><span style.width="{F64(min(@percent, 125)) / 1.25}%"></span></span>
  </li>
}
