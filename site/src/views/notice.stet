// A notice to print for the lobby, which tells residents which car to take.
import icons { Icon }
import widgets/dialog
import ../estate
import ../rules/plan { Plan }
import ../rules/wording { bank_name }

pub view NoticeButton(plan: Plan, title: Str) {
  var is_open = false

  <button class="ghost small" aria-label="Lobby notice for {title}" on.click={@is_open = true}>
    <Icon name={icons.printer}/>
    "Lobby notice"
  </button>
  if @is_open { <Notice plan={plan} on.close={@is_open = false}/> }
}

view Notice(plan: Plan, on.close) {
  // The towers draw the closed shaft last, but it may be any of the real ones.
  live closed = estate.closed_car

  <dialog.Dialog class="notice" aria-label="Lobby notice" on.close={on.close()}>
    <h2>"Which car do I take?"</h2>
    <p class="lead">"Car {letter(@closed)} is closed while it's being replaced."</p>
    for i, bank in plan.banks key i {
      first_car = if i == 0 { 0 } else { plan.banks[0].cars }
      <div class="bank" class.second={i == 1}>
        <h3>{bank_name(plan, i)}</h3>
        <ul aria-label="Cars">
          for car in first_car..first_car + bank.cars {
            <li>
              {letter(if car < @closed { car } else { car + 1 })}
            </li>
          }
        </ul>
        <p>"Stops at G, {bank.floors.map(floor => "{floor}").join(", ")}"</p>
      </div>
    }
    <p>"Please allow extra time in the morning. Thank you for your patience."</p>
    <footer>
      <label>
        "Closed car"
        <select value={@closed} on.change={estate.close_car(value)}>
          for car in 0..estate.block.cars { <option value="{car}">{letter(car)}</option> }
        </select>
      </label>
      <button on.click={on.close()}>"Close"</button>
      <button class="primary" on.click={Window.print()}>"Print"</button>
    </footer>
  </dialog.Dialog>
}

fn letter(car: Int) -> Text { "ABCDEFGHIJ"[car..car + 1] }
