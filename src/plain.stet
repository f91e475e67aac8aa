// Solves one copy at a time, with a full matrix. The vector solver is checked against this one.
import ./design { Design, Node, TestPoint }
import ./diode { Junction }
import ./network { Network }
import ./tally { Verdict }

// `solution` is what `solve` returned.
pub fn judge(points: [TestPoint], solution: List<F64>?) -> Verdict {
  claim (result is :unsolved) == (solution is none)
  claim if solution is some(volts) {
    (result is :passed) == every point in points {
      volts.get(point.node) is some(level)
        and point.low - level <= 1e-9
        and level - point.high <= 1e-9
    }
  }

  voltages = solution else return :unsolved
  if points.all(point => point.allows(voltages[point.node])) { :passed } else { :failed }
}

// Returns each node's voltage, or none if Newton's method doesn't find them. `values` has a number
// for each part, and `start` has a first guess for each node.
pub fn solve(
  circuit: Design,
  wiring: Network,
  junctions: [Junction],
  values: [F64],
  start: [F64],
) -> List<F64>? {
  var offsets = List.filled(circuit.nodes.size, 0.0)
  for rise in wiring.rises {
    offsets[rise.node] = offsets[rise.base] + rise.sign * values[rise.part]
  }

  var guesses = junctions.map(junction => start[junction.anode] - start[junction.cathode])
  for _ in 0..diode.max_steps {
    var mesh = Mesh.new(wiring, offsets)
    for index, part in circuit.parts {
      if part.kind is :resistor { mesh.connect(part.from, part.to, 1.0 / values[index], 0.0) }
      if part.kind is :current_source { mesh.connect(part.from, part.to, 0.0, values[index]) }
    }

    for index, junction in junctions {
      (conductance, current) = junction.tangent(values[junction.part], guesses[index])
      mesh.connect(junction.anode, junction.cathode, conductance, current)
    }

    voltages = mesh.node_voltages()
    if not voltages.all(volts => volts.is_finite()) { return none }

    var is_settled = true
    for index, junction in junctions {
      found = voltages[junction.anode] - voltages[junction.cathode]
      if not diode.is_settled(guesses[index], found) { is_settled = false }
      guesses[index] = junction.next_guess(guesses[index], found)
    }

    if is_settled { return voltages }
  }

  none
}

// A linear circuit. For supernodes a < b, the current from a to b is
// `conductance[a][b] * (voltage of a - voltage of b) + current[a][b]`.
type Mesh {
  wiring: read Network,
  offsets: [F64],  // Each node's voltage above its supernode's.
  conductance: List<List<F64>>,
  current: List<List<F64>>,
}

fn Mesh.new(wiring: Network, offsets: [F64]) -> Mesh {
  zeros = List.filled(wiring.unknowns, List.filled(wiring.unknowns + 1, 0.0))
  Mesh { wiring, offsets, conductance: zeros, current: zeros }
}

fn Mesh.connect(edit self, from: Node, to: Node, conductance: F64, current: F64) {
  (a, b) = (@wiring.supernodes[from], @wiring.supernodes[to])
  if a == b { return }
  flow = conductance * (@offsets[from] - @offsets[to]) + current
  @conductance[min(a, b)][max(a, b)] += conductance
  @current[min(a, b)][max(a, b)] += if a < b { flow } else { -flow }
}

// This is Gaussian elimination in the form of the star-mesh transform, which replaces a node with
// links between its neighbors. It never subtracts conductances, so a tiny one isn't lost beside a
// huge one.
fn Mesh.node_voltages(edit self) -> List<F64> {
  ground = @wiring.unknowns
  for star in 0..ground {
    resistance = 1.0 / @conductance[star].sum()
    weights = @conductance[star].map(conductance => conductance * resistance)
    for a in star + 1..ground {
      for b in a + 1..=ground {
        @conductance[a][b] += @conductance[star][a] * weights[b]
        @current[a][b] += weights[a] * @current[star][b] - weights[b] * @current[star][a]
      }
    }
  }

  var levels = List.filled(ground + 1, 0.0)
  for star in reverse 0..ground {
    var inflow = 0.0
    for a in star + 1..=ground {
      inflow += @conductance[star][a] * levels[a] - @current[star][a]
    }

    levels[star] = inflow * (1.0 / @conductance[star].sum())
  }

  List.filled_by(@offsets.size, node => levels[@wiring.supernodes[node]] + @offsets[node])
}
