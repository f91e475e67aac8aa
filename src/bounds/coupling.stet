// How a disturbance at one part spreads through the nominal circuit, with each diode replaced by
// its tangent. One unit of disturbance is an extra ampere through a part, or an extra volt in a
// voltage source.
import ../design/design { Design }
import ../solvers/network { Network }
import ../solvers/plan { Plan }

// A circuit of conductances, after its elimination.
pub type Linear {
  pub readonly wiring: read Network,
  pub readonly steps: read Plan,
  links: List<F64>,        // each link's conductance when its star is eliminated
  resistances: List<F64>,  // for each star, that of its links in parallel
}

// `conductances` has a number for each part, which is 0 for a source.
pub fn Linear.new(wiring: Network, steps: Plan, conductances: [F64]) -> Linear {
  var links = List.filled(steps.far_ends.size, 0.0), resistances = List<F64>()
  for part, placement in steps.placements {
    if placement is some(placed) { links[placed.link] += conductances[part] }
  }

  for star in steps.stars {
    resistance = 1.0 / links[star.first..star.end].sum()
    resistances.push(resistance)
    for bypass in star.bypasses {
      links[bypass.direct] += links[bypass.near] * links[bypass.far] * resistance
    }
  }

  Linear { wiring, steps, links, resistances }
}

// Returns each node's voltage when these currents are fed to the supernodes.
pub fn Linear.voltages(self, take fed: List<F64>) -> List<F64> {
  var levels = fed
  for index, star in @steps.stars {
    levels[index] *= @resistances[index]
    for link in star.first..star.end {
      levels[@steps.far_ends[link]] += @links[link] * levels[index]
    }
  }

  levels[@wiring.unknowns] = 0.0
  for index, star in reverse @steps.stars {
    for link in star.first..star.end {
      levels[index] += @links[link] * @resistances[index] * levels[@steps.far_ends[link]]
    }
  }

  @wiring.supernodes.map(supernode => levels[supernode])
}

// For each supernode, adds up the sizes of the terms that an elimination rounds there, in amperes.
// `heights` bounds the size of each supernode's voltages. In a textbook, this is |L| |U| |v|.
pub fn Linear.term_sizes(self, heights: [F64]) -> List<F64> {
  var sizes = List.filled(heights.size, 0.0)
  for index, star in @steps.stars {
    var own = 0.0
    for link in star.first..star.end {
      own += @links[link] * (heights[index] + heights[@steps.far_ends[link]])
    }

    sizes[index] += own
    for link in star.first..star.end {
      sizes[@steps.far_ends[link]] += @links[link] * @resistances[index] * own
    }
  }

  sizes
}

// About how many times over the circuit magnifies a rounding error.
pub fn Linear.condition(self) -> F64 {
  errors = @voltages(@term_sizes(List.filled(@wiring.unknowns + 1, 1.0)))
  errors.max() else panic("there's a ground")
}

pub type Coupling {
  // For each part, how far a unit of disturbance there moves each node.
  pub readonly transfers: List<List<F64>>,

  // For each part, how far it moves the voltage across each other part, without the sign.
  mutual: List<List<F64>>,
}

pub fn Coupling.new(circuit: Design, linear: Linear, conductances: [F64]) -> Coupling {
  transfers =
    List.filled_by(circuit.parts.size, part => disturb(circuit, linear, conductances, part))
  var mutual = transfers.map(moved => circuit.parts.map(part => part.volts_across(moved).abs()))
  for index, part in circuit.parts {
    mutual[index][index] = 0.0

    // What moves in a voltage source is its current. By reciprocity, that keeps the table
    // symmetric.
    if part.kind is :voltage_source {
      for other in 0..mutual.size { mutual[other][index] = mutual[index][other] }
    }
  }

  Coupling { transfers, mutual }
}

fn disturb(circuit: Design, linear: Linear, conductances: [F64], disturbed: Size) -> List<F64> {
  wiring = linear.wiring
  var offsets = List.filled(circuit.nodes.size, 0.0)
  for rise in wiring.rises {
    offsets[rise.node] = offsets[rise.base] + if rise.part == disturbed { rise.sign } else { 0.0 }
  }

  var fed = List.filled(wiring.unknowns + 1, 0.0)
  for index, part in circuit.parts {
    (from, to) = (wiring.supernodes[part.from], wiring.supernodes[part.to])
    amperes = if index == disturbed {
      1.0
    } else {
      conductances[index] * part.volts_across(offsets)
    }

    if from == to or amperes == 0.0 { continue }
    fed[from] -= amperes
    fed[to] += amperes
  }

  var moved = linear.voltages(fed)
  for node, offset in offsets { moved[node] += offset }
  moved
}

// For each part, bounds on how far all the others move its voltage, and on the disturbance that it
// adds in return.
pub data Ripple { received: List<F64>, sent: List<F64> }

// Each round overshoots by this factor, so that a ripple which dies out is soon contained.
const headroom = 1.002
const max_rounds = 60

// Follows disturbances as the parts pass them back and forth. `reply(part, volts)` is the most that
// a part sends if it receives up to `volts`. Once no reply is more than what was already sent, the
// true solution is within the bounds, by Brouwer's fixed-point theorem. Returns none if that isn't
// reached, or if any reply isn't a number.
pub fn Coupling.ripple(self, reply: fn(Size, F64) -> F64) -> Ripple? {
  var received = List.filled(@mutual.size, 0.0), sent = List.filled(@mutual.size, 0.0)
  var replies = List.filled(@mutual.size, 0.0)
  for _ in 0..max_rounds {
    var is_contained = true
    for part, volts in received {
      amount = reply(part, volts)
      if not (0.0 <= amount < F64.infinity()) { return none }
      if amount > sent[part] { is_contained = false }
      replies[part] = headroom * amount
    }

    if is_contained { return Ripple { received, sent } }
    swap(edit sent, edit replies)
    add_up(@mutual, sent, edit received)
  }

  none
}

// The most that these disturbances can move a node, together.
pub fn Coupling.reach(self, sent: [F64], node: Size) -> F64 {
  var volts = 0.0
  for part, moved in @transfers { volts += moved[node].abs() * sent[part] }
  volts
}

simd fn add_up(rows: [List<F64>], weights: [F64], edit sums: [F64]) {
  sums.fill(0.0)
  for index, weight in weights {
    if weight == 0.0 { continue }
    row = rows[index][..sums.size]
    for at in 0..sums.size { sums[at] += weight * row[at] }
  }
}
