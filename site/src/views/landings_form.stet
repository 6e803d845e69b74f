// Each car's landings: a summary in the form, and a dialog whose entries take effect as they're
// typed.
import widgets/dialog
import ../estate
import ../rules/block { CarNumber, max_floors }
import ../rules/landings { Landings, Parity, are_in_order }
import ../rules/typed { FloorOrBlank, read_floor, text_or_blank }
import ../rules/wording { landings_text, letter, limits_text, request_text }
import ./typing { typing }

pub view LandingsForm() {
  var is_open = false

  <div class="summary">
    <p id="limits">{limits_text(estate.block)}</p>
    <button class="link" on.click={@is_open = true}>"Edit the landings"</button>
  </div>
  if @is_open {
    <dialog.Dialog class="landings" aria-label="Landings car by car" on.close={@is_open = false}>
      <h2>"Landings car by car"</h2>
      <p>"Leave an end blank for no limit. Every car reaches the lobby."</p>
      <div class="cars">
        <div class="headings" aria-hidden="true">
          <span>"Car"</span><span>"Lowest"</span><span>"Highest"</span><span>"Opens on"</span>
        </div>
        for car in 0..estate.block.cars { <CarFields car={car}/> }
      </div>
      <footer><button class="primary" on.click={@is_open = false}>"Done"</button></footer>
    </dialog.Dialog>
  }
}

// The two ends are read together, so that mending either one takes both.
view CarFields(car: CarNumber) {
  live in_use = estate.block.landings_of(car)
  var lowest_typed = text_or_blank(@in_use.lowest)
  var highest_typed = text_or_blank(@in_use.highest)
  live lowest = read_floor(@lowest_typed)
  live highest = read_floor(@highest_typed)
  live fields = typing(@in_use, earlier => meaning(earlier), on.replace: show(value))
  live is_crossed = with_ends(@fields.earlier, @lowest, @highest) is none

  fn meaning(earlier: Landings) -> Landings {
    ends = with_ends(earlier, @lowest, @highest) else earlier
    Landings { ..ends, parity: @in_use.parity }
  }

  fn show(landings: Landings) {
    @lowest_typed = text_or_blank(landings.lowest)
    @highest_typed = text_or_blank(landings.highest)
  }

  fn is_refused(end: FloorOrBlank?) -> Bool { end is none or @is_crossed }

  fn enter(end: FloorOrBlank?) {
    if is_refused(end) {
      estate.revert_landings(car, @fields.meant)
    } else {
      estate.enter_landings(car, @fields.meant)
    }
  }

  <div role="group" aria-label="Car {letter(car)}">
    <b>{letter(car)}</b>
    <input
      aria-label="Lowest landing of car {letter(car)}"
      aria-invalid={is_refused(@lowest)}
      aria-describedby="problem-car-{car}"
      inputmode="numeric"
      value={edit @lowest_typed}
      on.input={enter(@lowest)}
      on.change={@fields.finish_edit()}
    />
    <input
      aria-label="Highest landing of car {letter(car)}"
      aria-invalid={is_refused(@highest)}
      aria-describedby="problem-car-{car}"
      inputmode="numeric"
      value={edit @highest_typed}
      on.input={enter(@highest)}
      on.change={@fields.finish_edit()}
    />
    <select
      aria-label="Floors of car {letter(car)}"
      value={@in_use.parity}
      on.change={estate.enter_landings(car, Landings { ..@in_use, parity: value })}
    >
      for parity in Parity.all { <option value={parity.name}>{parity.label}</option> }
    </select>
    if is_refused(@lowest) or is_refused(@highest) {
      <p class="problem" id="problem-car-{car}" role="alert">
        if @lowest is none or @highest is none {
          "{request_text(:whole_or_blank, 1.0, F64(max_floors))} "
        } else {
          "The lowest landing can't be above the highest. "
        }
        "The results are for {landings_text(@in_use)}."
      </p>
    }
  </div>
}

// The `earlier` landings with each end that could be read, or none if the two would then cross.
fn with_ends(earlier: Landings, lowest: FloorOrBlank?, highest: FloorOrBlank?) -> Landings? {
  low = if lowest is some(end) { end.floor } else { earlier.lowest }
  high = if highest is some(end) { end.floor } else { earlier.highest }
  if are_in_order(low, high) { Landings { ..earlier, lowest: low, highest: high } } else { none }
}
