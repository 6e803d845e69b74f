// Each bank's round trip as a bar of travel, doors and boarding, and one of them in detail.
import widgets/tabs
import ../estate
import ../rules/block { Block }
import ../rules/motion
import ../rules/sketch { Part }
import ../rules/wording { cars_text, float_seconds_text }
import ./named_banks { NamedBank }
import ./trip_chart { TripChart }

pub view RoundTrips(banks: [NamedBank]) {
  var picked = ""
  live selected = banks.first_where(it => it.id == @picked) else banks[0]
  live longest = banks.map(it => it.bank.trip.seconds()).max() else 1.0

  <section id="trips" class="panel">
    <header>
      <h2>"Where a round trip goes"</h2>
      <p>
        "Fewer floors to serve means fewer stops, and a car that's back sooner. Pick a bar to see a typical trip, which is stretched or squeezed to match the bar's averages."
      </p>
    </header>
    <tabs.Tabs
      id="trip"
      aria-label="Banks of cars"
      is_vertical={true}
      items={banks.map(it => it.id)}
      selected={@selected.id}
      on.select={@picked = value}
    >
      view label(id) {
        if banks.first_where(it => it.id == id) is some(named) {
          <TripBar named={named} longest={@longest}/>
        }
      }
    </tabs.Tabs>
    <tabs.Panel id="trip">
      trip = @selected.bank.trip
      <div class="caption">
        <h3>
          "{@selected.name}: {trip.load.to_fixed(1)} people in {trip.stops.to_fixed(1)} stops, on average"
        </h3>
        <ul class="legend">
          for part in Part.all {
            <li class="part-{part.name}">"{part.label} {part.whole_seconds_in(trip)} s"</li>
          }
        </ul>
      </div>
      <TripChart bank={@selected.bank} longest={@longest}/>
    </tabs.Panel>
    <p id="hops" class="note">{hops_text(estate.block)}</p>
  </section>
}

view TripBar(named: NamedBank, longest: F64) {
  live trip = named.bank.trip

  <span class="name">{named.name} <small>" {cars_text(named.bank.car_count)}"</small></span>
  <span id="bar-{named.id}" class="bar">
    for part in Part.all {
      <span
        class="part-{part.name}"
        style.width="{(100.0 * part.seconds_in(@trip) / longest).round_to(2)}%"
      ></span>
    }
  </span>
  <span class="total">
    {float_seconds_text(@trip.seconds())} " " <small>"{@trip.stops.to_fixed(1)} stops"</small>
  </span>
}

fn hops_text(block: Block) -> Text {
  one_floor = "A hop of one floor takes {motion.flight_time(block, 1).to_fixed(1)} s"
  needed = motion.floors_to_full_speed(block)
  if needed == 1 { return "{one_floor}, and even that reaches full speed." }

  top = motion.top_speed(block.floor_height, block.speed, block.acceleration)
  "{one_floor}, and peaks at {top.to_fixed(2)} m/s. Only a hop of {needed} floors or more reaches the full {block.speed} m/s."
}
