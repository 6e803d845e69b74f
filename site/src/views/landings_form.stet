// Each car's landings: a summary in the form, and a dialog whose entries take effect as they're
// typed.
import unicode
import widgets/dialog
import ../estate
import ../rules/block { CarNumber, max_floors }
import ../rules/landings { Landing, Landings, Parity, are_in_order }
import ../rules/wording { landings_text, letter, limits_text }

pub view LandingsForm() {
  var is_open = false

  <div class="summary">
    <p id="limits">{limits_text(estate.block)}</p>
    <button class="link" on.click={@is_open = true}>"Edit the landings"</button>
  </div>
  if @is_open {
    <dialog.Dialog class="landings" aria-label="Landings car by car" on.close={@is_open = false}>
      <h2>"Landings car by car"</h2>
      <p>"Leave an end blank for no limit. Every car reaches the lobby."</p>
      <div class="cars">
        <div class="headings" aria-hidden="true">
          <span>"Car"</span><span>"Lowest"</span><span>"Highest"</span><span>"Opens on"</span>
        </div>
        for car in 0..estate.block.cars { <CarFields car={car}/> }
      </div>
      <footer><button class="primary" on.click={@is_open = false}>"Done"</button></footer>
    </dialog.Dialog>
  }
}

// The two ends are read together, so that mending either one takes both.
view CarFields(car: CarNumber) {
  live in_use = estate.block.landings_of(car)
  var lowest_typed = end_text(@in_use.lowest)
  var highest_typed = end_text(@in_use.highest)

  // The landings from before this edit, which refused text goes back to, as in the other fields.
  var settled = @in_use
  live lowest = if is_end(@lowest_typed) { read_end(@lowest_typed) } else { @settled.lowest }
  live highest = if is_end(@highest_typed) { read_end(@highest_typed) } else { @settled.highest }
  live is_crossed = not are_in_order(@lowest, @highest)
  live meant = if @is_crossed {
    Landings { ..@settled, parity: @in_use.parity }
  } else {
    Landings { lowest: @lowest, highest: @highest, parity: @in_use.parity }
  }

  task follow_landings {
    restart on @in_use

    if @meant != @in_use {
      @lowest_typed = end_text(@in_use.lowest)
      @highest_typed = end_text(@in_use.highest)
      @settled = @in_use
    }
  }

  fn enter_end(typed: Str) {
    if is_end(typed) and not @is_crossed {
      estate.enter_landings(car, @meant)
    } else {
      estate.revert_landings(car, @meant)
    }
  }

  <div role="group" aria-label="Car {letter(car)}">
    <b>{letter(car)}</b>
    <input
      aria-label="Lowest landing of car {letter(car)}"
      aria-invalid={@is_crossed or not is_end(@lowest_typed)}
      aria-describedby="problem-car-{car}"
      inputmode="numeric"
      value={edit @lowest_typed}
      on.input={enter_end(@lowest_typed)}
      on.change={@settled = @in_use}
    />
    <input
      aria-label="Highest landing of car {letter(car)}"
      aria-invalid={@is_crossed or not is_end(@highest_typed)}
      aria-describedby="problem-car-{car}"
      inputmode="numeric"
      value={edit @highest_typed}
      on.input={enter_end(@highest_typed)}
      on.change={@settled = @in_use}
    />
    <select
      aria-label="Floors of car {letter(car)}"
      value={@in_use.parity}
      on.change={estate.enter_landings(car, Landings { ..@in_use, parity: value })}
    >
      for parity in Parity.all { <option value={parity.name}>{parity.label}</option> }
    </select>
    are_ends = is_end(@lowest_typed) and is_end(@highest_typed)
    if @is_crossed or not are_ends {
      <p class="problem" id="problem-car-{car}" role="alert">
        if are_ends {
          "The lowest landing can't be above the highest. "
        } else {
          "Enter a whole number from 1 to {max_floors}, or leave it blank. "
        }
        "The results are for {landings_text(@in_use)}."
      </p>
    }
  </div>
}

fn end_text(end: Landing?) -> Text { end.map(floor => "{floor}") else "" }

fn read_end(typed: Str) -> Landing? { Landing.of(try unicode.trim(typed).to_int()) }

fn is_end(typed: Str) -> Bool { unicode.trim(typed) == "" or read_end(typed) is not none }
