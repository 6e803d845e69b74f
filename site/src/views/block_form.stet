// The fields for the block. A setting takes effect as it's typed, and a floor's own number as its
// field is left.
import widgets/dialog
import ../estate
import ../rules/block { Block }
import ../rules/common_floor { floor_in_use }
import ../rules/setting { Setting }
import ../rules/typed { ResidentsOrBlank }
import ../rules/wording { request_text, setting_text }
import ../saves
import ../undo
import ./closed_car { ClosedCar }
import ./landings_form { LandingsForm }
import ./typing { typing }

pub view BlockForm() {
  <aside id="entries" aria-label="Entries" on.change={undo.note_finished_edit()}>
    if saves.block.is_unreadable {
      <Unreadable>"The saved entries couldn't be read, so this is the example."</Unreadable>
    }
    if saves.dividing_floor.is_unreadable {
      <Unreadable>"The saved dividing floor couldn't be read, so the best is shown."</Unreadable>
    }
    if saves.closed_car.is_unreadable {
      <Unreadable>"The saved closed car couldn't be read, so the last is closed."</Unreadable>
    }
    <div>
      <Group legend="The block" settings={[:floors, :floor_height, :usual_residents]}/>
      <Population/>
      <CommonFloor/>
    </div>
    <Group legend="The morning peak" settings={[:peak_percent, :peak_minutes]}/>
    <div>
      <Group legend="The cars" settings={[:cars, :capacity, :speed, :acceleration]}/>
      <label class="field closed-car">"Closed car" <ClosedCar/></label>
      <LandingsForm/>
    </div>
    <Group legend="At each stop" settings={[:door_opening, :door_closing, :step_time]}/>
    <button class="small" disabled={estate.is_example} on.click={undo.restore_example()}>
      "Restore the example"
    </button>
  </aside>
}

view Unreadable(children: view()) {
  <p class="unreadable alert warning" role="alert">children()</p>
}

view Group(legend: Str, settings: [Setting]) {
  <fieldset>
    <legend>{legend}</legend>
    // Restoring the example starts each field afresh, which clears any text that was refused.
    for setting in settings { <Field key={undo.times_restored} setting={setting}/> }
  </fieldset>
}

view Field(setting: Setting) {
  live in_use = setting.text_in(estate.block)
  var typed = @in_use
  live accepted = setting.entered(estate.block, @typed).map(block => setting.text_in(block))
  live is_refused = @accepted is none
  live field = typing(@in_use, earlier => @accepted else earlier, on.replace: @typed = value)

  <label class="field">
    <span>{setting.label}</span>
    <span class="input">
      <input
        aria-label={setting.label}
        aria-invalid={@is_refused}
        aria-describedby="unit-{setting.name} problem-{setting.name}"
        inputmode={if setting.kind.is_whole { "numeric" } else { "decimal" }}
        value={edit @typed}
        on.input={
          if @is_refused {
            estate.revert_setting(setting, @field.meant)
          } else {
            estate.enter_setting(setting, @field.meant)
          }
        }
        on.change={@field.finish_edit()}
      />
      <span class="unit" id="unit-{setting.name}">{setting.unit}</span>
    </span>
  </label>
  if @is_refused {
    <p class="problem" id="problem-{setting.name}" role="alert">
      "{request_text(setting.kind, setting.least, setting.most)} "
      "The results are for {setting_text(setting, estate.block)}."
    </p>
  }
}

view CommonFloor() {
  <div class="common-floor">
    <Field key={undo.times_restored} setting={:common_floor}/>
    if estate.block.common_floor is some(floor) and floor_in_use(estate.block) is none {
      why = if floor > estate.block.floors {
        "it's above the top floor"
      } else {
        "people live there"
      }
      <p id="ignored" class="note" role="status">"Floor {floor} is ignored, because {why}."</p>
    }
  </div>
}

view Population() {
  var is_listing_floors = false
  live residents = estate.block.population().with_noun("resident", "residents")

  <div class="population">
    <p id="population">"{@residents}. {exceptions_text(estate.block)}"</p>
    <button class="link" on.click={@is_listing_floors = true}>"Edit floor by floor"</button>
  </div>
  if @is_listing_floors { <FloorList on.close={@is_listing_floors = false}/> }
}

view FloorList(on.close) {
  // An entry is taken as its field loses the focus, which has to happen before the field goes.
  action close() {
    skip if running

    Window.focus("floors-done")
    await next_draw()
    await on.close()
  }

  <dialog.Dialog class="floor-list" aria-label="Residents floor by floor" on.close={close()}>
    <h2>"Residents floor by floor"</h2>
    <p>
      "A blank floor has the usual {estate.block.usual_residents}. Enter up to 200, or 0 for a refuge floor or any other where nobody lives."
    </p>
    <div class="floors">
      for floor in 1..=estate.block.floors { <FloorField floor={floor}/> }
    </div>
    <footer><button id="floors-done" class="primary" on.click={close()}>"Done"</button></footer>
  </dialog.Dialog>
}

// Unlike the other fields, this one is entered only as its edit ends. It's tied to a number and not
// to text, so Stet itself marks invalid text, goes back to the earlier entry and gives the notice.
view FloorField(floor: Int) {
  live in_use = ResidentsOrBlank { residents: estate.block.exceptions.get(floor) }
  var typed = @in_use
  live field = typing(@in_use, _ => @typed, on.replace: @typed = value)

  <label>
    "{floor}/F"
    <input
      aria-label="Residents on floor {floor}"
      inputmode="numeric"
      placeholder="{estate.block.usual_residents}"
      value={edit @typed}
      on.change={
        if ResidentsOrBlank.read(value) is some(it) { estate.enter_residents(floor, it.residents) }
      }
    />
  </label>
}

fn exceptions_text(block: Block) -> Text {
  var differing = List<Int>()
  for floor in 1..=block.floors {
    if block.residents_on(floor) != block.usual_residents { differing.push(floor) }
  }

  match differing {
    [] => "Every floor is alike."
    [floor] if block.residents_on(floor) == 0 => "Floor {floor} is empty."
    [floor] => "Floor {floor} has {block.residents_on(floor)}."
    else => "{differing.size} floors differ."
  }
}
