// What every copy of a design has in common at one temperature.
import ./design { Design }
import ./diode { Junction }
import ./network { Network }
import ./plain

pub data Climate {
  celsius: F64,
  junctions: List<Junction>,

  // Each node's voltage when every part is exact, or none if that circuit is unsolved.
  nominal: List<F64>?,

  // Each copy's first guess. From the nominal voltages, most copies settle in three or four steps.
  start: List<F64>,
}

pub fn Climate.new(circuit: Design, wiring: Network, celsius: F64) -> Climate {
  junctions = diode.junctions_at(circuit, celsius)
  zeros = List.filled(circuit.nodes.size, 0.0)
  nominal = plain.solve(circuit, wiring, junctions, circuit.parts.map(part => part.value), zeros)
  Climate { celsius, junctions, nominal, start: nominal else zeros }
}
