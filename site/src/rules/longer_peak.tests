import ./block { Residents, example }
import ./samples { car_a, simple_block }

fn promised(block: Block) -> Int? {
  :queue(_, clearing) = (try compare(Survey(block), car_a)).best.outcome() else return none
  minutes_needed(block, clearing)
}

fn keeps_up_in(minutes: Int, block: Block) -> Bool {
  compare(Survey(Block { ..block, peak_minutes: minutes }), car_a)?.best.outcome() is some(:wait(_))
}

test "the promised peak has no queue, and one that's a minute shorter has" {
  block = Block { ..example(), peak_percent: each(55, 70), cars: each(3, 5, 6) }
  minutes = promised(block) else panic("there's no queue")
  expect keeps_up_in(minutes, block) and not keeps_up_in(minutes - 1, block)
}

// Rounding matters where a peak is only just long enough, and round figures often give that.
test "the promise is kept in blocks whose figures come out exactly" {
  var tried = 0
  for capacity in [6, 8, 14] {
    for floor in 1..=6 {
      for residents in 160..=200 {
        layout: List<Residents> =
          List.filled_by(floor, i => if i == floor - 1 { residents } else { 0 })
        block = Block {
          ..simple_block(layout),
          capacity,
          cars: 2,
          peak_percent: 90,
          peak_minutes: 5,
        }

        minutes = promised(block) else continue
        expect keeps_up_in(minutes, block)
        tried += 1
      }
    }
  }

  expect tried > 700
}
