// Solves one copy at a time, with a full matrix. The vector solver is checked against this one.
part proofs/plain

import ../design/design { Design, Node, TestPoint }
import ../trial/tally { Verdict }
import ./diode { Junction }
import ./model { Link, Matrix, Problem }
import ./network { Network }

// `solution` is what `solve` returned.
pub fn judge(points: [TestPoint], solution: List<F64>?) -> Verdict {
  claim (result is :unsolved) == (solution is none)
  claim if solution is some(volts) {
    (result is :passed) == every point in points {
      volts.get(point.node) is some(level)
        and point.low - level <= 1e-9
        and level - point.high <= 1e-9
    }
  }

  voltages = solution else return :unsolved
  if points.all(point => point.allows(voltages[point.node])) { :passed } else { :failed }
}

// Returns each node's voltage, or none if Newton's method doesn't find them. `values` has a number
// for each part, and `start` has a first guess for each node.
pub fn solve(
  circuit: Design,
  wiring: Network,
  junctions: [Junction],
  values: [F64],
  start: [F64],
) -> List<F64>? {
  spec problem = Problem { circuit, wiring, junctions, values, start }
  claim (result is none) == (problem.outcome(:matrix) is not :solved(_))
  claim if problem.outcome(:matrix) is :solved(voltages) {
    result is some(found) and identical(found, voltages)
  }

  var offsets = List.filled(circuit.nodes.size, 0.0)
  for done, rise in wiring.rises {
    invariant identical(offsets, problem.offsets_after(done))

    offsets[rise.node] = offsets[rise.base] + rise.sign * values[rise.part]
  }

  var guesses = junctions.map(junction => start[junction.anode] - start[junction.cathode])
  prove identical(guesses, problem.first_guesses())
  for step in 0..diode.max_steps {
    invariant guesses.size == junctions.size
    invariant identical(
      problem.outcome(:matrix),
      problem.outcome_from(:matrix, guesses, diode.max_steps - step),
    )

    var mesh = Mesh.new(wiring, offsets)
    for index, part in circuit.parts {
      invariant identical(mesh.wiring, wiring) and identical(mesh.offsets, offsets)
      invariant mesh.holds((from, to) => problem.entry(guesses, index, from, to))

      if part.kind is :resistor { mesh.connect(part.from, part.to, 1.0 / values[index], 0.0) }
      if part.kind is :current_source { mesh.connect(part.from, part.to, 0.0, values[index]) }
    }

    for index, junction in junctions {
      invariant identical(mesh.wiring, wiring) and identical(mesh.offsets, offsets)
      invariant mesh.holds(
        (from, to) => problem.entry(guesses, circuit.parts.size + index, from, to)
      )

      (conductance, current) = junction.tangent(values[junction.part], guesses[index])
      mesh.connect(junction.anode, junction.cathode, conductance, current)
    }

    voltages = mesh.node_voltages(proof_only(problem.matrix(guesses)))
    prove identical(voltages, problem.voltages(:matrix, guesses)) by {
      unfold problem.voltages(:matrix, guesses)
    }

    if not voltages.all(volts => volts.is_finite()) { return none }

    share = step_share(junctions, guesses, voltages, step)
    spec before = guesses
    spec next = model.next_guesses(junctions, before, voltages, share)
    var is_settled = true
    for index, junction in junctions {
      invariant is_settled == model.are_settled(junctions[..index], before, voltages)
      invariant identical(guesses, next[..index] + before[index..])

      found = voltages[junction.anode] - voltages[junction.cathode]
      if not junction.is_settled(guesses[index], found) { is_settled = false }
      guesses[index] =
        junction.next_guess(guesses[index], diode.part_way(guesses[index], found, share))
    }

    if is_settled { return voltages }
  }

  none
}

fn step_share(junctions: [Junction], guesses: [F64], voltages: [F64], step: Int) -> F64 {
  claim identical(result, model.step_share(junctions, guesses, voltages, step))

  if step < diode.bold_steps { return 1.0 }
  var share = 1.0
  for index, junction in junctions {
    found = voltages[junction.anode] - voltages[junction.cathode]
    share = junction.limit_share(share, guesses[index], found)
  }

  share
}

// A linear circuit. For supernodes a < b, the current from a to b is
// `conductance[a][b] * (voltage of a - voltage of b) + current[a][b]`.
type Mesh {
  wiring: read Network,
  offsets: [F64],  // Each node's voltage above its supernode's.
  conductance: List<List<F64>>,
  current: List<List<F64>>,
}

fn Mesh.new(wiring: Network, offsets: [F64]) -> Mesh {
  zeros = List.filled(wiring.unknowns, List.filled(wiring.unknowns + 1, 0.0))
  Mesh { wiring, offsets, conductance: zeros, current: zeros }
}

fn Mesh.connect(edit self, from: Node, to: Node, conductance: F64, current: F64) {
  proved require @is_whole()
  spec stamp = model.stamp(old @wiring, old @offsets, 0, from, to, Link { conductance, current })
  claim @holds((a, b) => stamp.onto((old self).at(a, b), a, b))

  (a, b) = (@wiring.supernodes[from], @wiring.supernodes[to])
  if a == b { return }
  flow = conductance * (@offsets[from] - @offsets[to]) + current
  @conductance[min(a, b)][max(a, b)] += conductance
  @current[min(a, b)][max(a, b)] += if a < b { flow } else { -flow }
}

// This is Gaussian elimination in the form of the star-mesh transform, which replaces a node with
// links between its neighbors. It never subtracts conductances, so a tiny one isn't lost beside a
// huge one.
fn Mesh.node_voltages(edit self, matrix: ProofOnly<Matrix>) -> List<F64> {
  proved require matrix.rows.size == @wiring.unknowns and @holds((a, b) => matrix.at(a, b))
  claim identical(result, model.node_voltages(@wiring, model.matrix_levels(matrix), @offsets))

  ground = @wiring.unknowns
  for star in 0..ground { @eliminate(star, proof_only(matrix.eliminated(star))) }

  spec reduced = matrix.eliminated(ground)
  var levels = List.filled(ground + 1, 0.0)
  for star in reverse 0..ground {
    invariant identical(levels, reduced.levels_from(star))

    var inflow = 0.0
    for a in star + 1..ground + 1 {
      invariant identical(
        inflow,
        model.inflow(reduced.row(star), range_list(0, ground + 1), levels, star + 1, a),
      )

      inflow += @conductance[star][a] * levels[a] - @current[star][a]
    }

    proof same_total(@conductance[star], reduced.row(star))
    levels[star] = inflow * (1.0 / @conductance[star].sum())
  }

  List.filled_by(@offsets.size, node => levels[@wiring.supernodes[node]] + @offsets[node])
}

fn Mesh.eliminate(edit self, star: Size, matrix: ProofOnly<Matrix>) {
  proved require matrix.rows.size == @wiring.unknowns and @holds((a, b) => matrix.at(a, b))
  claim @holds((a, b) => matrix.bypassed(star, a, b))

  ground = @wiring.unknowns
  resistance = 1.0 / @conductance[star].sum()
  proof same_total(@conductance[star], matrix.row(star))
  weights = @conductance[star].map(conductance => conductance * resistance)
  prove every to in 0..=ground {
    identical(weights[to], matrix.at(star, to).conductance * matrix.resistance(star))
  }

  for a in star + 1..ground {
    invariant @holds((from, to) => if from < a {
      matrix.bypassed(star, from, to)
    } else {
      matrix.at(from, to)
    })

    for b in a + 1..ground + 1 {
      invariant @holds((from, to) => {
        is_done = from < a or (from == a and to < b)
        if is_done { matrix.bypassed(star, from, to) } else { matrix.at(from, to) }
      })

      prove identical(@at(star, a), matrix.at(star, a))
      prove identical(@at(star, b), matrix.at(star, b))
      prove identical(@at(a, b), matrix.at(a, b))
      @conductance[a][b] += @conductance[star][a] * weights[b]
      @current[a][b] += weights[a] * @current[star][b] - weights[b] * @current[star][a]
      prove identical(@at(a, b), matrix.bypassed(star, a, b))
    }
  }
}
