// The three choices side by side, each with its wait or its queue.
import ../estate { Choice }
import ../replay
import ../rules/bank { Bank, Outcome }
import ../rules/comparison { Comparison }
import ../rules/wording {
  bank_name, growth_text, idle_text, named_cars, people_text, duration_text, whole_minutes,
}
import ./notice { NoticeButton }
import ./player { QueueChart }
import ./tower { Tower }

pub view Choices(found: Comparison) {
  <section class="choices" aria-label="The options">
    for choice in Choice.all { <Card choice={choice} found={found}/> }
  </section>
}

view Card(choice: Choice, found: Comparison) {
  live plan = estate.plan_for(choice)
  live is_best = @plan?.scheme == some(found.best.scheme)
  live is_tried = choice == :zones and @plan?.scheme != found.best_zones?.scheme

  <article id="card-{choice.name}" class.best={@is_best}>
    <header>
      <h3>{choice.title}</h3>
      if @is_best { <span class="badge primary">"Best"</span> }
      if @is_tried { <span class="badge">"Your choice"</span> }
    </header>
    if @plan is some(plan) {
      <Headline outcome={plan.outcome()}/>
      <ul>
        for i, bank in plan.banks key i {
          <BankLine
            name="{bank_name(plan, i)}, {named_cars(plan.cars[i])}"
            bank={bank}
            class.second={i == 1}
          />
        }
        if idle_text(plan) is some(idle) { <li class="idle">{idle}</li> }
      </ul>
      <div id="morning-{choice.name}" class="morning" class.queue={plan.outcome() is :queue(_, _)}>
        <Tower plan={plan} runs={replay.runs[Int(choice)]}/>
        <QueueChart choice={choice}/>
      </div>
      <footer><NoticeButton plan={plan} title={choice.title}/></footer>
    } else {
      <p class="unavailable">{why_not(choice)}</p>
    }
  </article>
}

view Headline(outcome: Outcome) {
  <div class="headline" class.queue={outcome is :queue(_, _)}>
    match outcome {
      :wait(time) => {
        <strong>{duration_text(time)}</strong>
        <span>"Average wait. The cars keep up with the morning's departures."</span>
      }
      :queue(people, clearing) => {
        <strong>"Queue grows"</strong>
        <span>
          "By {growth_text(people, estate.block)}, to {people_text(people)} when the peak ends. It takes {whole_minutes(clearing)} min more to clear."
        </span>
      }
    }
  </div>
}

view BankLine(name: Str, bank: Bank, ...li) {
  live percent = bank.percent_full()

  <li class.queue={@percent > 100} ...>
    <span class="name">{name}</span>
    <span class="percent">"{@percent}% of capacity"</span>
    // The gauge ends at 125%, and is marked at 100%.
    <span class="gauge"><span style.width="{F64(min(@percent, 125)) / 1.25}%"></span></span>
  </li>
}

fn why_not(choice: Choice) -> Text {
  if estate.block.cars == 2 {
    return "This takes at least two cars, and only one is running."
  }

  if choice == :zones {
    return "Only one floor is occupied, so there's nothing to divide."
  }

  "This takes residents on both odd and even floors."
}
