// The three things that are saved in the browser, and what becomes of a save that can't be read.
import json { Json }
import storage
import ./rules/block { Block, CarNumber, DividingFloor, example }

const block_key = "block"
const car_key = "closed_car"
const floor_key = "dividing_floor"

// A damaged save gives way to its default, and its slot's `is_unreadable` is true until it's set
// aside.
pub live block = storage.slot(block_key, example())
pub live closed_car = storage.slot<CarNumber?>(car_key, none)
pub live dividing_floor = storage.slot<DividingFloor?>(floor_key, none)

// A slot does this for its own save, but only when its value changes.
pub fn set_aside_unreadable() {
  set_aside_if_unreadable<Block>(block_key)
  set_aside_if_unreadable<CarNumber?>(car_key)
  set_aside_if_unreadable<DividingFloor?>(floor_key)
}

fn set_aside_if_unreadable<T: Json + Owned>(key: Str) {
  text = Storage.get(:local, key) else return
  if json.try_decode<T>(text) is not none { return }
  _ = Storage.set(:local, "{key}.unread", text)
  _ = Storage.set(:local, key, none)
}
