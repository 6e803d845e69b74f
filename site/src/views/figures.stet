// The figures behind the estimates, with a row for each bank.
import fields
import extra/data_table { column }
import ../estate
import ../rules/bank { Bank }
import ../rules/plan { Plan }
import ../rules/route { as_float }
import ../rules/wording { bank_name, float_seconds_text, outcome_text }
import ./named_banks { NamedBank }

data Figures {
  name: Text,
  cars: Int,
  leaving: F64,
  capacity: F64,
  load: F64,
  stops: F64,
  highest: F64,
  round_trip: F64,
  interval: F64,
  outcome: Text,
}

Figures is fields.Fields

pub view FigureTable(before: Plan?, banks: [NamedBank]) {
  live rows = figures_before(before) + banks.map(it => figures_of(it.name, it.bank))
  live columns = [
    column("name", "Serving", sortable: false),
    column("cars", "Cars"),
    column("leaving", "People leaving"),
    column("capacity", "Room for"),
    column("load", "People a trip"),
    column("stops", "Stops a trip"),
    column("highest", "Highest stop"),
    column("round_trip", "Round trip"),
    column("interval", "A car every"),
    column("outcome", "Result", sortable: false, cell_class: "wrap"),
  ]
  live table = data_table.table(@rows, row => row.name, @columns)

  <section id="figures" class="panel">
    <header>
      <h2>"The figures"</h2>
      <p>
        "People are counted over the whole peak, and the rest are averages. Stops leave out the lobby, and each queue is rounded up."
      </p>
    </header>
    <data_table.Table table={@table} label="Figures for each bank of cars">
      view cell(row, field) {
        // On a narrow screen, each row is a card with no headings above it.
        if field != "name" and @table.column_for(field) is some(heading) {
          <span class="card-label">{heading.label}</span>
        }
        <span class="figure">
          match field {
            "leaving" => "{row.leaving.to_fixed(1)}"
            "capacity" => "{row.capacity.to_fixed(1)}"
            "load" => "{row.load.to_fixed(1)}"
            "stops" => "{row.stops.to_fixed(1)}"
            "highest" => "{row.highest.to_fixed(1)}"
            "round_trip" => "{float_seconds_text(row.round_trip)}"
            "interval" => "{float_seconds_text(row.interval)}"
            else => "{@table.cell_text(row, field)}"
          }
        </span>
      }
    </data_table.Table>
  </section>
}

fn figures_before(before: Plan?) -> List<Figures> {
  plan = before else return []
  if estate.block.are_cars_alike() { return [figures_of("Before the work", plan.banks[0])] }
  List.filled_by(plan.banks.size, i => {
    figures_of("Before the work, {bank_name(plan, i).lower_ascii()}", plan.banks[i])
  })
}

fn figures_of(name: Str, bank: Bank) -> Figures {
  Figures {
    name,
    cars: bank.car_count,
    leaving: as_float(bank.demand),
    capacity: as_float(bank.capacity),
    load: bank.trip.load,
    stops: bank.trip.stops,
    highest: bank.trip.highest,
    round_trip: bank.trip.seconds(),
    interval: bank.interval(),
    outcome: outcome_text(bank.outcome),
  }
}
