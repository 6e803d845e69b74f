// Each car's landings: a summary in the form, and a dialog whose entries take effect as they're
// typed.
import widgets/dialog
import ../estate
import ../rules/block { CarNumber, max_floors }
import ../rules/landings { Landings, Parity, are_in_order }
import ../rules/typed { read_floor, text_or_blank }
import ../rules/wording { landings_text, letter, limits_text, request_text }

pub view LandingsForm() {
  var is_open = false

  <div class="summary">
    <p id="limits">{limits_text(estate.block)}</p>
    <button class="link" on.click={@is_open = true}>"Edit the landings"</button>
  </div>
  if @is_open {
    <dialog.Dialog class="landings" aria-label="Landings car by car" on.close={@is_open = false}>
      <h2>"Landings car by car"</h2>
      <p>"Leave an end blank for no limit. Every car reaches the lobby."</p>
      <div class="cars">
        <div class="headings" aria-hidden="true">
          <span>"Car"</span><span>"Lowest"</span><span>"Highest"</span><span>"Opens on"</span>
        </div>
        for car in 0..estate.block.cars { <CarFields car={car}/> }
      </div>
      <footer><button class="primary" on.click={@is_open = false}>"Done"</button></footer>
    </dialog.Dialog>
  }
}

// The two ends are read together, so that mending either one takes both.
view CarFields(car: CarNumber) {
  live in_use = estate.block.landings_of(car)
  var lowest_typed = text_or_blank(@in_use.lowest)
  var highest_typed = text_or_blank(@in_use.highest)

  // The landings from before this edit, which refused text goes back to, as in the other fields.
  var settled = @in_use
  live lowest = if read_floor(@lowest_typed) is some(end) { end.floor } else { @settled.lowest }
  live highest = if read_floor(@highest_typed) is some(end) { end.floor } else { @settled.highest }
  live is_crossed = not are_in_order(@lowest, @highest)
  live meant = if @is_crossed {
    Landings { ..@settled, parity: @in_use.parity }
  } else {
    Landings { lowest: @lowest, highest: @highest, parity: @in_use.parity }
  }

  task follow_landings {
    restart on @in_use

    if @meant != @in_use {
      @lowest_typed = text_or_blank(@in_use.lowest)
      @highest_typed = text_or_blank(@in_use.highest)
      @settled = @in_use
    }
  }

  fn enter_end(typed: Str) {
    if read_floor(typed) is not none and not @is_crossed {
      estate.enter_landings(car, @meant)
    } else {
      estate.revert_landings(car, @meant)
    }
  }

  <div role="group" aria-label="Car {letter(car)}">
    <b>{letter(car)}</b>
    <input
      aria-label="Lowest landing of car {letter(car)}"
      aria-invalid={@is_crossed or read_floor(@lowest_typed) is none}
      aria-describedby="problem-car-{car}"
      inputmode="numeric"
      value={edit @lowest_typed}
      on.input={enter_end(@lowest_typed)}
      on.change={@settled = @in_use}
    />
    <input
      aria-label="Highest landing of car {letter(car)}"
      aria-invalid={@is_crossed or read_floor(@highest_typed) is none}
      aria-describedby="problem-car-{car}"
      inputmode="numeric"
      value={edit @highest_typed}
      on.input={enter_end(@highest_typed)}
      on.change={@settled = @in_use}
    />
    <select
      aria-label="Floors of car {letter(car)}"
      value={@in_use.parity}
      on.change={estate.enter_landings(car, Landings { ..@in_use, parity: value })}
    >
      for parity in Parity.all { <option value={parity.name}>{parity.label}</option> }
    </select>
    are_ends = read_floor(@lowest_typed) is not none and read_floor(@highest_typed) is not none
    if @is_crossed or not are_ends {
      <p class="problem" id="problem-car-{car}" role="alert">
        if are_ends {
          "The lowest landing can't be above the highest. "
        } else {
          "{request_text(:whole_or_blank, 1.0, F64(max_floors))} "
        }
        "The results are for {landings_text(@in_use)}."
      </p>
    }
  </div>
}
