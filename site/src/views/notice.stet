// A notice to print for the lobby, which tells residents which car to take.
import icons { Icon }
import widgets/dialog
import ../estate
import ../rules/common_floor { cars_to, floor_in_use, stops }
import ../rules/plan { Plan }
import ../rules/wording { bank_name, directions, idle_text, letter }
import ./closed_car { ClosedCar }

pub view NoticeButton(plan: Plan, title: Str) {
  var is_open = false

  <button class="ghost small" aria-label="Lobby notice for {title}" on.click={@is_open = true}>
    <Icon name={icons.printer}/>
    "Lobby notice"
  </button>
  if @is_open { <Notice plan={plan} on.close={@is_open = false}/> }
}

view Notice(plan: Plan, on.close) {
  <dialog.Dialog class="notice" aria-label="Lobby notice" on.close={on.close()}>
    <h2>"Which car do I take?"</h2>
    <p class="lead">"Car {letter(estate.closed_car)} is closed while it's being replaced."</p>
    if idle_text(plan) is some(idle) { <p class="lead">{idle}</p> }
    for i in 0..plan.banks.size {
      <div class="bank" class.second={i == 1}>
        <h3>{bank_name(plan, i)}</h3>
        <ul aria-label="Cars">
          for car in plan.cars[i] { <li>{letter(car)}</li> }
        </ul>
        <p>"Stops at G, {stops(estate.block, plan, i).map(floor => "{floor}").join(", ")}"</p>
      </div>
    }
    if floor_in_use(estate.block) is some(floor) {
      <p class="directions">{directions(floor, cars_to(estate.block, plan, floor))}</p>
    }
    <p>"Please allow extra time in the morning. Thank you for your patience."</p>
    <footer>
      <label>"Closed car" <ClosedCar/></label>
      <button on.click={on.close()}>"Close"</button>
      <button class="primary" on.click={Window.print()}>"Print"</button>
    </footer>
  </dialog.Dialog>
}
