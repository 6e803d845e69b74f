// The advice for closing each car in turn. Picking a row closes that car.
import fields
import icons { Icon }
import extra/data_table { column }
import widgets/dialog
import ../estate
import ../results
import ../rules/block { CarNumber }
import ../rules/closure { Closure }
import ../rules/common_floor { missed_floor }
import ../rules/job { are_closures_alike, whole_job, worst_of }
import ../rules/wording { duties, headline, letter, no_car_text, result_text }

data Row {
  car: CarNumber,
  name: Text,
  advice: Text,
  duties: Text,
  missed: Text,
  result: Text,
  keeps_up: Bool,
  is_worst: Bool,
}

Row is fields.Fields

pub view WholeJob() {
  if are_closures_alike(estate.block) {
    <p id="job" class="note">
      "Every car opens on every occupied floor, so it makes no difference which is closed."
    </p>
  } else {
    <Closures/>
  }
}

view Closures() {
  live rows = rows_of(whole_job(results.survey))
  var is_sheet_open = false

  <section id="job" class="panel">
    <header>
      <div>
        <h2>"The whole job"</h2>
        <p>"Each car is closed in turn. Pick a row to see that closure on the rest of the page."</p>
      </div>
      <button class="ghost small" on.click={@is_sheet_open = true}>
        <Icon name={icons.printer}/>
        "Print the table"
      </button>
    </header>
    <Table rows={@rows} can_pick={true}/>
  </section>
  if @is_sheet_open { <Sheet rows={@rows} on.close={@is_sheet_open = false}/> }
}

// An open dialog is all that's printed.
view Sheet(rows: [Row], on.close) {
  <dialog.Dialog class="job-sheet" aria-label="The whole job, to print" on.close={on.close()}>
    <h2>"The whole job"</h2>
    <Table rows={rows} can_pick={false}/>
    <footer>
      <button on.click={on.close()}>"Close"</button>
      <button class="primary" on.click={Window.print()}>"Print"</button>
    </footer>
  </dialog.Dialog>
}

view Table(rows: [Row], can_pick: Bool) {
  live columns = [
    column("name", "Closed", sortable: false, cell_class: "wrap"),
    column("advice", "Advice", sortable: false, cell_class: "wrap"),
    column("result", "Average wait or queue", sortable: false, cell_class: "wrap"),
  ]
  live table = data_table.table(rows, row => row.name, @columns)

  <div class="closures">
    <data_table.Table table={@table} label="The advice for closing each car">
      view cell(row, field) {
        match field {
          "name" => {
            if can_pick {
              <button
                class="row-link plain"
                aria-label="Close car {letter(row.car)}"
                aria-current={row.car == estate.closed_car}
                on.click={estate.close_car(row.car)}
              >
                {row.name}
              </button>
            } else {
              <b>{row.name}</b>
            }
            if row.is_worst { <span class="badge danger">"Worst"</span> }
          }
          "advice" => {
            <span class="advice">{row.advice}</span>
            if row.duties != "" { <span class="duties">{row.duties}</span> }
            if row.missed != "" { <span class="missed">{row.missed}</span> }
          }
          else => <span class="result" class.queue={not row.keeps_up}>{row.result}</span>
        }
      }
    </data_table.Table>
  </div>
}

fn rows_of(closures: [Closure]) -> List<Row> {
  worst = worst_of(closures)
  List.filled_by(closures.size, car => {
    (duties_text, result, keeps_up) = match closures[car] {
      :advised(found) =>
        (duties(found.best).join(" "), result_text(found.best), found.best.outcome() is :wait(_))
      else => ("", "no advice", false)
    }

    Row {
      car,
      name: "Car {letter(car)}",
      advice: headline(closures[car]),
      duties: duties_text,
      missed: missed_floor(estate.block, closures[car]).map(floor => no_car_text(floor)) else "",
      result,
      keeps_up,
      is_worst: worst.has(car),
    }
  })
}
