// What every copy of a design has in common in one corner.
import ../design/design { Design }
import ./diode { Junction }
import ./model { Problem }
import ./network { Network }
import ./plain

pub data Climate {
  celsius: F64,
  junctions: List<Junction>,

  // Each node's voltage when every part is exact, or none if that circuit is unsolved.
  nominal: List<F64>?,

  // Each copy's first guess. From the nominal voltages, most copies settle in three or four steps.
  start: List<F64>,
}

// The copy whose parts have these values.
pub spec fn Climate.problem(self, circuit: Design, wiring: Network, values: [F64]) -> Problem {
  Problem { circuit, wiring, junctions: @junctions, values, start: @start }
}

// The copy whose parts are all exact, with every guess starting from 0 volts.
pub spec fn Climate.exact_problem(self, circuit: Design, wiring: Network) -> Problem {
  values = circuit.parts.map(part => part.value)
  Problem { ..@problem(circuit, wiring, values), start: circuit.nodes.map(_ => 0.0) }
}

// Says that this is the climate that the plain solver finds, unless that overflows.
pub spec fn Climate.is_for(self, circuit: Design, wiring: Network, celsius: F64) -> Bool {
  exact = @exact_problem(circuit, wiring)
  is_nominal = match exact.outcome(:matrix) {
    :solved(voltages) =>
      @nominal is some(found) and identical(found, voltages) and identical(@start, voltages)
    :unsettled => @nominal is none and identical(@start, exact.start)
    :overflowed => true
  }

  is_nominal and identical(@celsius, celsius) and diode.are_in(@junctions, circuit)
}

// Finds the nominal voltages with the plain solver.
pub fn Climate.new(circuit: Design, wiring: Network, celsius: F64) -> Climate {
  claim result.is_for(circuit, wiring, celsius)
  claim identical(result.junctions, diode.junctions_at(circuit, celsius))

  blank = Climate.blank(circuit, celsius)
  values = circuit.parts.map(part => part.value)
  blank.around(plain.solve(circuit, wiring, blank.junctions, values, blank.start))
}

// One whose nominal voltages haven't been found yet, so that every guess starts from 0 volts.
pub fn Climate.blank(circuit: Design, celsius: F64) -> Climate {
  junctions = diode.junctions_at(circuit, celsius)
  Climate { celsius, junctions, nominal: none, start: List.filled(circuit.nodes.size, 0.0) }
}

pub fn Climate.around(self, nominal: List<F64>?) -> Climate {
  Climate { ..self, nominal, start: nominal else @start }
}
