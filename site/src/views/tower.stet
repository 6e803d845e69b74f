// A section through the block: its shafts, its cars and the people on its landings.
import ../estate
import ../replay
import ../rules/bank { Bank }
import ../rules/block { CarNumber }
import ../rules/morning { Run }
import ../rules/plan { Plan }
import ../rules/snapshot { CarPosition, cars_at, waiting_at }
import ../rules/wording { letter }

// The drawing's own units. It's 260 wide and 352 high.
const left = 32.0
const flats_left = 208.0
const right = 244.0
const ground = 346.0
const tallest = 332.0
const dot_spacing = 7.0

live row = min(26.0, tallest / F64(estate.block.floors + 1))
live shaft_width = if estate.block.cars <= 6 { 16.0 } else { 10.5 }
live landing_left = left + F64(estate.block.cars) * @shaft_width + 2.0
live roof = top_of(F64(estate.block.floors))

fn top_of(floor: F64) -> F64 { ground - (floor + 1.0) * @row }
fn middle_of(floor: Int) -> F64 { top_of(F64(floor)) + @row / 2.0 }
fn shaft_left(shaft: Int) -> F64 { left + F64(shaft) * @shaft_width }
fn shaft_middle(shaft: Int) -> F64 { shaft_left(shaft) + @shaft_width / 2.0 }

pub view Tower(plan: Plan, runs: [Run]) {
  live waiting = waiting_at(estate.block, runs, replay.now)

  <svg viewBox="0 0 260 352" role="img" aria-label="The block, with {@waiting.sum()} waiting">
    <Shell/>
    for i, bank in plan.banks key i {
      run = runs.get(i) else continue
      <g class="bank" class.second={i == 1}>
        <Floors bank={bank} shafts={plan.cars[i]}/>
        for floor in bank.floors { <Crowd floor={floor} people={@waiting[floor]}/> }
        for at, position in cars_at(estate.block, run, replay.now) key at {
          <Car shaft={plan.cars[i][at]} position={position}/>
        }
      </g>
    }
    for car in plan.idle {
      <g class="idle">
        <Car shaft={car} position={CarPosition { height: 0.0, aboard: 0, is_open: false }}/>
      </g>
    }
  </svg>
}

view Shell() {
  live floors = estate.block.floors
  live closed_shaft = shaft_middle(estate.closed_car)

  <rect class="plant" x={left} y={@roof - 9.0} width={@landing_left - left} height="10" rx="2"/>
  for car in 0..estate.block.cars {
    <text class="letter" x={shaft_middle(car)} y={@roof - 4.5}>{letter(car)}</text>
  }
  <rect class="plant" x={flats_left + 4.0} y={@roof - 6.0} width="28" height="7" rx="1.5"/>
  <rect class="wall" x={left} y={@roof} width={right - left} height={ground - @roof}/>
  <rect class="flats" x={flats_left} y={@roof} width={right - flats_left} height={ground - @roof}/>
  for floor in estate.block.occupied_floors() {
    y = middle_of(floor)
    <line
      class="windows"
      x1={flats_left + 4.0}
      x2={right - 3.0}
      y1={y}
      y2={y}
      stroke-width={@row * 0.5}
    />
  }
  <line class="closed" x1={@closed_shaft} x2={@closed_shaft} y1={@roof + 1.0} y2={ground}/>
  <line class="hazard" x1={@closed_shaft} x2={@closed_shaft} y1={@roof + 1.0} y2={ground}/>
  <line class="ground" x1="2" x2="260" y1={ground + 1.0} y2={ground + 1.0}/>
  for floor in 0..=@floors if floor % 5 == 0 or @floors <= 12 {
    <text class="storey" x={left - 4.0} y={middle_of(floor)}>
      if floor == 0 { "G" } else { "{floor}" }
    </text>
  }
}

// A bank's landings, and its shafts with a door at each of them.
view Floors(bank: Bank, shafts: [CarNumber]) {
  for floor in [0] + bank.floors {
    y = top_of(F64(floor)) + 0.5
    for shaft in shafts {
      <rect
        class="doors"
        x={shaft_left(shaft) + 1.0}
        y={y}
        width={@shaft_width - 1.0}
        height={@row - 1.0}
      />
    }
    if floor > 0 {
      <rect
        class="landing"
        x={@landing_left}
        y={y}
        width={flats_left - @landing_left}
        height={@row - 1.0}
      />
    }
  }
  for shaft in shafts {
    x = shaft_middle(shaft)
    <line class="cable" x1={x} x2={x} y1={@roof} y2={ground}/>
  }
}

// Each person is a dot. Those who don't fit on the landing are counted at its end.
view Crowd(floor: Int, people: Int) {
  live room = ((flats_left - @landing_left - 24.0) / dot_spacing).to_int_clamped(1)

  for place in 0..min(people, @room) {
    <circle
      class="person"
      cx={@landing_left + 6.0 + F64(place) * dot_spacing}
      cy={middle_of(floor)}
      r={min(2.7, @row * 0.42)}
    />
  }
  if people > @room {
    <text class="more" x={flats_left - 2.0} y={middle_of(floor)} font-size={min(9.0, @row)}>
      "+{people - @room}"
    </text>
  }
}

// A car fills from the bottom as people board, and lights up while its doors are open.
view Car(shaft: Int, position: CarPosition) {
  live height = max(13.0, @row - 2.0)
  live filled = @height * F64(position.aboard) / F64(estate.block.capacity)
  live bottom = top_of(position.height) + @row

  <g
    class="car"
    class.open={position.is_open}
    transform="translate({shaft_left(shaft) + 2.5} {@bottom})"
  >
    <rect class="cab" y={-@height} width={@shaft_width - 5.0} height={@height} rx="1.5"/>
    <rect class="load" y={-@filled} width={@shaft_width - 5.0} height={@filled} rx="1.5"/>
  </g>
}
