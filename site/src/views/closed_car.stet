// The list from which the closed car is picked, in the form and on a notice.
import ../estate
import ../rules/wording { letter }

pub view ClosedCar() {
  <select aria-label="Closed car" value={estate.closed_car} on.change={estate.close_car(value)}>
    for car in 0..estate.block.cars { <option value="{car}">{letter(car)}</option> }
  </select>
}
