// Restoring the example, and the Undo that's offered after it. Undo takes back just the restoring,
// so it keeps whatever has been entered or chosen since, in any tab.
import widgets/toasts
import ./estate
import ./rules/block { Block, DividingFloor, example, max_cars }
import ./rules/setting { Setting }
import ./saves

// What Undo brings back, and the blocks that the form has held since it was last restored.
data Offer { block: Block, chosen: DividingFloor?, since: List<Block> = [example()] }

var offer: Offer? = none

// The form starts its fields afresh whenever this changes.
pub var times_restored = 0

pub action restore_example() {
  restart if running

  @times_restored += 1
  entered = saves.block.change(it => replace(edit it, example()))
  chosen = saves.dividing_floor.change(it => it.take())

  // An Undo that's still offered goes on to cover this restore too.
  @offer = match @offer {
    some(last) => Offer { block: last.block_after(entered), chosen: last.chosen_after(chosen) }
    none => Offer { block: entered, chosen }
  }

  is_pressed = await toasts.show_with_button("The example block is back.", "Undo")
  if @offer.take() is some(offer) and is_pressed {
    saves.block.change(it => it = offer.block_after(it))
    saves.dividing_floor.change(it => it = offer.chosen_after(it))
  }
}

// A field that's changed and then put back to the example's number has been entered too, which the
// last block alone wouldn't show. So the form calls this as each edit ends.
pub fn note_finished_edit() {
  if edit @offer is some(offer) { offer.since.push(estate.block) }
}

// In the same way, picking the best floor replaces the choice that Undo would bring back.
task note_best_floor {
  restart on estate.times_best_picked

  if edit @offer is some(offer) { offer.chosen = none }
}

fn Offer.chosen_after(self, now: DividingFloor?) -> DividingFloor? {
  if now is none { @chosen } else { now }
}

fn Offer.block_after(self, now: Block) -> Block {
  var kept = copy @block
  for earlier in @since { repeat_entries(edit kept, earlier, now) }
  kept
}

// Makes the same entries in `block` as turned `start` into `now`.
fn repeat_entries(edit block: Block, start: Block, now: Block) {
  for setting in Setting.all {
    text = setting.text_in(now)
    if text != setting.text_in(start) {
      block = setting.entered(block, text) else panic("a setting's own text can be entered")
    }
  }

  for floor in start.exceptions.keys() + now.exceptions.keys() {
    residents = now.exceptions.get(floor)
    if residents != start.exceptions.get(floor) { block.set_residents(floor, residents) }
  }

  for car in 0..max_cars {
    landings = block.landings_of(car).with_entries(start.landings_of(car), now.landings_of(car))
    block.set_landings(car, landings)
  }
}

// Among the page tests in undo.tests, this would be tried on far fewer blocks.
test "repeating entries makes all of them, and no others" (start: Block, other: Block) {
  var changed = copy start, unchanged = copy other
  repeat_entries(edit changed, start, other)
  repeat_entries(edit unchanged, start, start)
  expect changed == other and unchanged == other
}
