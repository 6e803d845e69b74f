// A car's height through one typical round trip, over a ribbon of what it's doing.
import ../estate
import ../rules/bank { Bank }
import ../rules/motion
import ../rules/sketch { Stretch, typical_trip }

const curve_steps = 24

// The drawing's units are seconds across and floors down, and it's stretched to fit its box.
// `longest` is the number of seconds that it shows, which is the same for every bank.
pub view TripChart(bank: Bank, longest: F64) {
  live floors = estate.block.floors
  live stretches = typical_trip(estate.block, bank)

  <div class="trip-chart">
    for floor in ticks(@floors, [1, 2, 5, 10, 20], 5) {
      <span class="floor-tick" style.bottom="{100.0 * F64(floor) / F64(@floors)}%">
        <span>
          if floor == 0 { "G" } else { "{floor}/F" }
        </span>
      </span>
    }
    <svg
      viewBox="0 0 {longest} {@floors}"
      preserveAspectRatio="none"
      role="img"
      aria-label="A car's height through a typical trip"
    >
      for i, stretch in @stretches key i {
        <g class="part-{stretch.part.name}">
          <polygon points="{stretch.start},{@floors} {curve(stretch)} {stretch.start + stretch.seconds},{@floors}"/>
          <polyline points={curve(stretch)}/>
        </g>
      }
    </svg>
    <div class="ribbon">
      for i, stretch in @stretches key i {
        <span
          class="part-{stretch.part.name}"
          style.width="{100.0 * stretch.seconds / longest}%"
        ></span>
      }
    </div>
    for second in ticks(longest.to_int_clamped(1), [5, 10, 30, 60, 120, 300, 600], 7) {
      <span class="time-tick" style.left="{100.0 * F64(second) / longest}%">
        "{second / 60}:{(second % 60).zero_pad(2)}"
      </span>
    }
  </div>
}

fn curve(stretch: Stretch) -> Text {
  floors = stretch.to - stretch.from
  steps = if floors == 0 { 1 } else { curve_steps }
  points = List.filled_by(steps + 1, step => {
    share = F64(step) / F64(steps)
    done = if floors == 0 { 0.0 } else { motion.progress(estate.block, floors.abs(), share) }
    depth = F64(estate.block.floors - stretch.from) - F64(floors) * done
    "{(stretch.start + share * stretch.seconds).to_fixed(2)},{depth.to_fixed(2)}"
  })

  points.join(" ")
}

// Round numbers from 0 to `end`, at the smallest of `spacings` that leaves no more than `most`
// gaps.
fn ticks(end: Int, spacings: [Int], most: Int) -> List<Int> {
  spacing = spacings.first_where(it => end <= it * most) else spacings[spacings.size - 1]
  List.filled_by(end / spacing + 1, i => i * spacing)
}
