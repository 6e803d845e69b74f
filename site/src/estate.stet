// What the manager has entered and picked, and the ways to change it.
//
// Each entry in the form sets aside any save that couldn't be read, even if it changes nothing, and
// that ends the form's messages about them. Choosing a dividing floor isn't such an entry, and nor
// is going back from refused text.
import ./rules/block { CarNumber, DividingFloor, Residents, example, max_cars }
import ./rules/landings { Landings }
import ./rules/setting { Setting }
import ./saves

pub live block = saves.block.value

// The car that's being replaced is the last, unless the manager has picked another of the block's.
pub live closed_car = min(saves.closed_car.value else max_cars, @block.cars - 1)

// The floor that the manager has chosen in place of the best. It's kept while it can't be run,
// so that a slip in typing the floors loses nothing.
pub live chosen_floor = saves.dividing_floor.value

pub live is_example = @block == example() and @chosen_floor is none

pub fn enter_setting(setting: Setting, text: Str) {
  saves.set_aside_unreadable()
  save_setting(setting, text)
}

// A refused "250" goes back to the `earlier` number, since "25" took effect on the way.
pub fn revert_setting(setting: Setting, earlier: Str) { save_setting(setting, earlier) }

fn save_setting(setting: Setting, text: Str) {
  saves.block.change(it => {
    if setting.entered(it, text) is some(changed) { it = changed }
  })
}

pub fn enter_landings(car: CarNumber, landings: Landings) {
  saves.set_aside_unreadable()
  save_landings(car, landings)
}

pub fn revert_landings(car: CarNumber, earlier: Landings) { save_landings(car, earlier) }

// Only what differs from this tab's landings is saved, since another's may be newer.
fn save_landings(car: CarNumber, landings: Landings) {
  shown = @block.landings_of(car)
  saves.block.change(it => it.set_landings(car, it.landings_of(car).with_entries(shown, landings)))
}

pub fn enter_residents(floor: Int, residents: Residents?) {
  saves.set_aside_unreadable()
  saves.block.change(it => it.set_residents(floor, residents))
}

pub fn close_car(car: CarNumber) {
  saves.set_aside_unreadable()
  saves.closed_car.set(car)
}

// Picking the best floor isn't saved, so that the zones go on following the best.
pub fn divide_at(floor: DividingFloor, best: DividingFloor) {
  if floor == best { divide_at_best() } else { saves.dividing_floor.set(floor) }
}

// The saves can't show this, since the best floor is saved as no choice at all.
pub var times_best_picked = 0

pub fn divide_at_best() {
  saves.dividing_floor.set(none)
  @times_best_picked += 1
}
