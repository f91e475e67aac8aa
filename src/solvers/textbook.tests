// An independent solver: modified nodal analysis, with partial pivoting and a cold start. It shares
// only the parsed design and the part values with the program.
import ../design/design { Design, Part }

// The current from a part's first node to its second, and its slope against the voltage.
pub fn response(part: Part, value: F64, volts: F64, celsius: F64) -> (F64, F64) {
  match part.kind {
    :resistor => (volts / value, 1.0 / value)
    :current_source => (value, 0.0)
    :voltage_source => panic("a voltage source's current doesn't follow from its voltage")
    :diode(model) => {
      kelvin = celsius + 273.15
      nk = model.emission * 1.380649e-23 / 1.602176634e-19
      warming = (model.band_gap / nk * (1.0 / 298.15 - 1.0 / kelvin)).exp()
      saturation = value * (kelvin / 298.15).pow(3.0 / model.emission) * warming
      amperes = saturation * (volts / (nk * kelvin)).expm1()
      (amperes + 1e-12 * volts, (amperes + saturation) / (nk * kelvin) + 1e-12)
    }
  }
}

// Returns each node's voltage, followed by the current through each voltage source.
pub fn solve(circuit: Design, values: [F64], celsius: F64) -> List<F64> {
  size = circuit.nodes.size + circuit.parts.count(part => part.kind is :voltage_source)
  var state = List.filled(size, 0.0)
  for _ in 0..500 {
    step = solve_linear(newton_rows(circuit, values, celsius, state))

    // No diode may go more than 0.1 V further forward in one step.
    var share = 1.0
    for part in circuit.parts.filter(each => each.kind is :diode(_)) {
      room = 0.1 + max(state[part.to] - state[part.from], 0.0)
      climb = step[part.from] - step[part.to]
      if climb > room { share = min(share, room / climb) }
    }

    for index, change in step { state[index] += share * change }
    if step.all(change => change.abs() < 1e-9) { return state }
  }

  panic("the textbook solver didn't converge")
}

// The Jacobian, with the negated residual as a last column.
fn newton_rows(circuit: Design, values: [F64], celsius: F64, state: [F64]) -> List<List<F64>> {
  last = state.size
  var rows = List.filled(last, List.filled(last + 1, 0.0)), source = circuit.nodes.size
  for index, part in circuit.parts {
    volts = state[part.from] - state[part.to]
    ends = [(part.from, 1.0), (part.to, -1.0)]
    if part.kind is :voltage_source {
      for (node, sign) in ends {
        rows[node][source] += sign
        rows[source][node] += sign
        rows[node][last] -= sign * state[source]
      }

      rows[source][last] = values[index] - volts
      source += 1
    } else {
      (amperes, slope) = response(part, values[index], volts, celsius)
      for (node, sign) in ends {
        rows[node][part.from] += sign * slope
        rows[node][part.to] -= sign * slope
        rows[node][last] -= sign * amperes
      }
    }
  }

  // Ground stays put.
  rows[0] = List.filled_by(last + 1, column => if column == 0 { 1.0 } else { 0.0 })
  rows
}

fn solve_linear(take system: List<List<F64>>) -> List<F64> {
  var rows = system
  size = rows.size
  for column in 0..size {
    best = rows[column..].find_max_by(row => row[column].abs()) else panic("a row is left")
    rows.swap(column, column + best)
    for row in 0..size {
      factor = rows[row][column] / rows[column][column]
      if row == column or factor == 0.0 { continue }
      for at in column..=size { rows[row][at] -= factor * rows[column][at] }
    }
  }

  List.filled_by(size, row => rows[row][size] / rows[row][row])
}
