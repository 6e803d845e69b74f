// The block that the manager has entered, which is saved in the browser.
import json { Json }
import storage
import widgets/toasts
import ./rules/block { Block, CarNumber, Residents, example, max_cars, max_floors }
import ./rules/landings { Landings }
import ./rules/setting { Setting, repeat_entries }

const block_key = "block"
const car_key = "closed_car"
const divide_key = "dividing_floor"

live saved = storage.slot(block_key, example())

pub live block = @saved.value
pub live is_example = @block == example() and @chosen_divide.value is none

live picked_car = storage.slot<CarNumber?>(car_key, none)

// The car that's being replaced is the last, unless the manager has picked another of the block's.
pub live closed_car = min(@picked_car.value else max_cars, @block.cars - 1)

pub fn close_car(car: CarNumber) {
  accept_defaults()
  @picked_car.set(car)
}

// The top floor of the low zone.
pub type DividingFloor = Int where 1 <= it < max_floors

// The floor that the manager has chosen in place of the best. It's kept while it can't be run,
// so that a slip in typing the floors loses nothing.
live chosen_divide = storage.slot<DividingFloor?>(divide_key, none)

pub live chosen_floor = @chosen_divide.value

// Picking the best floor isn't saved, so that the zones go on following the best.
pub fn divide_at(floor: DividingFloor, best: DividingFloor) {
  if floor == best { divide_at_best() } else { @chosen_divide.set(floor) }
}

pub fn divide_at_best() {
  @chosen_divide.set(none)
  if edit @undo is some(offered) { offered.chosen = none }
}

// What was saved and can't be read has given way to a default, which the form has to say.
pub live is_block_unreadable = @saved.is_unreadable
pub live is_closed_car_unreadable = @picked_car.is_unreadable
pub live is_divide_unreadable = @chosen_divide.is_unreadable

// Any entry settles for those defaults, even one that changes nothing.
pub fn accept_defaults() {
  set_aside_if_unreadable<Block>(block_key)
  set_aside_if_unreadable<CarNumber?>(car_key)
  set_aside_if_unreadable<DividingFloor?>(divide_key)
}

// A slot does this itself, but only when its value changes.
fn set_aside_if_unreadable<T: Json + Owned>(key: Str) {
  text = Storage.get(:local, key) else return
  if json.try_decode<T>(text) is not none { return }
  _ = Storage.set(:local, "{key}.unread", text)
  _ = Storage.set(:local, key, none)
}

// Text that the setting can't have changes nothing.
pub fn enter(setting: Setting, typed: Str) {
  @saved.change(it => {
    if setting.entered(it, typed) is some(changed) { it = changed }
  })
}

pub fn set_residents(floor: Int, residents: Residents?) {
  accept_defaults()
  @saved.change(it => it.set_residents(floor, residents))
}

// Only what differs from this tab's landings is entered, since another's may be newer.
pub fn enter_landings(car: CarNumber, landings: Landings) {
  shown = @block.landings_of(car)
  @saved.change(it => it.set_landings(car, it.landings_of(car).with_entries(shown, landings)))
}

// The form starts its fields afresh whenever this changes.
pub var times_restored = 0

// What Undo brings back, and the blocks that the form has held since it was last restored.
data Undo { block: Block, chosen: DividingFloor?, since: List<Block> = [example()] }

// This is none unless Undo is offered.
var undo: Undo? = none

// The form calls this as each edit ends. A field that's changed and then put back to the example's
// number has been entered too, which the last block alone wouldn't show.
pub fn finish_entry() {
  if edit @undo is some(offered) { offered.since.push(@block) }
}

// Whatever has been entered or chosen meanwhile, in any tab, is kept.
fn Undo.block_after(self, now: Block) -> Block {
  var kept = copy @block
  for earlier in @since { repeat_entries(edit kept, earlier, now) }
  kept
}

fn Undo.chosen_after(self, now: DividingFloor?) -> DividingFloor? {
  if now is none { @chosen } else { now }
}

pub action restore_example() {
  restart if running

  @times_restored += 1
  entered = @saved.change(it => replace(edit it, example()))
  chosen = @chosen_divide.change(it => it.take())

  // An Undo that's still offered goes on to cover this restore too.
  @undo = match @undo {
    some(last) => Undo { block: last.block_after(entered), chosen: last.chosen_after(chosen) }
    none => Undo { block: entered, chosen }
  }

  is_pressed = await toasts.show_with_button("The example block is back.", "Undo")
  if @undo.take() is some(offered) and is_pressed {
    @saved.change(it => it = offered.block_after(it))
    @chosen_divide.change(it => it = offered.chosen_after(it))
  }
}
