// The advice for closing each car in turn. Picking a row closes that car.
import fields
import extra/data_table { column }
import ../estate
import ../rules/block { CarNumber }
import ../rules/closure { Closure }
import ../rules/job { whole_job, worst_of }
import ../rules/wording { duties, headline, letter, result_text }

data Row {
  car: CarNumber,
  advice: Text,
  duties: Text,
  result: Text,
  keeps_up: Bool,
  is_worst: Bool,
}

Row is fields.Fields

pub view WholeJob() {
  if estate.block.are_cars_alike() {
    <p id="job" class="note">
      "Every car opens on every occupied floor, so it makes no difference which is closed."
    </p>
  } else {
    <Closures/>
  }
}

view Closures() {
  live rows = rows_of(whole_job(estate.survey))
  live columns = [
    column("car", "Closed car", sortable: false),
    column("advice", "Advice", sortable: false, cell_class: "wrap"),
    column("result", "Result", sortable: false, cell_class: "wrap"),
  ]
  live table = data_table.table(@rows, row => letter(row.car), @columns)

  <section id="job" class="panel">
    <header>
      <h2>"The whole job"</h2>
      <p>"Each car is closed in turn. Pick a row to see that closure on the rest of the page."</p>
    </header>
    <data_table.Table table={@table} label="The advice for closing each car">
      view cell(row, field) {
        match field {
          "car" => {
            <button
              class="row-link plain"
              aria-label="Close car {letter(row.car)}"
              aria-current={row.car == estate.closed_car}
              on.click={estate.close_car(row.car)}
            >
              "Car {letter(row.car)}"
            </button>
            if row.is_worst { <span class="badge danger">"Worst"</span> }
          }
          "advice" => {
            <span class="advice">{row.advice}</span>
            if row.duties != "" { <span class="duties">{row.duties}</span> }
          }
          else => <span class="result" class.queue={not row.keeps_up}>{row.result}</span>
        }
      }
    </data_table.Table>
  </section>
}

fn rows_of(closures: [Closure]) -> List<Row> {
  worst = worst_of(closures)
  List.filled_by(closures.size, car => {
    (duties_text, result, keeps_up) = match closures[car] {
      :advised(found) =>
        (duties(found.best).join(" "), result_text(found.best), found.best.outcome() is :wait(_))
      else => ("", "no advice", false)
    }

    Row {
      car,
      advice: headline(closures[car]),
      duties: duties_text,
      result,
      keeps_up,
      is_worst: worst == some(car),
    }
  })
}
