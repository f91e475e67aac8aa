// What it means to solve one copy in full, for claims to use. None of this is built.
//
// Newton's method is described once, and each step's linear circuit twice: as the plain solver's
// full matrix, and as the links of a plan. Each solver is proved to follow its own, bit for bit.
part model/links, model/matrix, proofs/agreement

import ../design/design { Design, Node, Part, TestPoint }
import ../trial/tally { Verdict }
import ./diode { Junction }
import ./network { Network }
import ./plan { Placement, Plan, Star }

// One copy in one corner.
pub spec data Problem {
  circuit: Design,
  wiring: Network,
  junctions: List<Junction>,
  values: List<F64>,
  start: List<F64>,
}

pub spec type Method = matrix | links(Plan)

pub spec type Outcome = solved(List<F64>) | unsettled | overflowed

pub spec fn Outcome.volts_at(self, node: Node) -> F64? {
  if self is :solved(voltages) { voltages.get(node) } else { none }
}

// A lane ends as the plain solver does, with exactly its voltages.
// - That a lane also gives up on a copy that overflows in the plain solver is only tested.
pub proof fn methods_agree(problem: Problem, steps: Plan) {
  require problem.fits(steps), problem.outcome(:matrix) is not :overflowed
  claim identical(problem.outcome(:links(steps)), problem.outcome(:matrix))

  outcomes_agree(problem, steps, problem.first_guesses(), diode.max_steps)
}

pub spec fn Problem.fits(self, steps: Plan) -> Bool {
  steps.is_for(@circuit, @wiring) and diode.are_in(@junctions, @circuit)
}

// A solved copy passes if it keeps every test point's limits. No other copy passes.
pub spec fn Problem.verdict(self, method: Method) -> Verdict {
  opaque
  :solved(voltages) = @outcome(method) else return :unsolved
  if keeps_limits(@circuit.test_points, voltages) { :passed } else { :failed }
}

pub spec fn keeps_limits(points: [TestPoint], voltages: [F64]) -> Bool {
  every point in points {
    voltages.get(point.node) is some(volts) and point.is_kept_by(volts)
  }
}

pub spec fn Problem.outcome(self, method: Method) -> Outcome {
  @outcome_from(method, @first_guesses(), diode.max_steps)
}

pub spec fn Problem.outcome_from(self, method: Method, guesses: [F64], steps_left: Int) -> Outcome {
  decreases steps_left

  if steps_left <= 0 { return :unsettled }
  voltages = @voltages(method, guesses)
  if not are_finite(voltages) { return :overflowed }
  if are_settled(@junctions, guesses, voltages) { return :solved(voltages) }
  share = step_share(@junctions, guesses, voltages, diode.max_steps - steps_left)
  @outcome_from(method, next_guesses(@junctions, guesses, voltages, share), steps_left - 1)
}

pub spec fn Problem.first_guesses(self) -> [F64] {
  @junctions.map(junction => across(@start, junction.anode, junction.cathode))
}

pub spec fn are_finite(voltages: [F64]) -> Bool {
  every volts in voltages { volts.is_finite() }
}

pub spec fn are_settled(junctions: [Junction], guesses: [F64], voltages: [F64]) -> Bool {
  every index, junction in junctions {
    junction.is_settled(
      number_at(guesses, index),
      across(voltages, junction.anode, junction.cathode),
    )
  }
}

// The share of the way that the guesses move in this step, counting from 0.
pub spec fn step_share(junctions: [Junction], guesses: [F64], voltages: [F64], step: Int) -> F64 {
  if step < diode.bold_steps {
    1.0
  } else {
    safe_share(junctions, guesses, voltages, junctions.size)
  }
}

// The share that's safe for this many of the diodes.
pub spec fn safe_share(junctions: [Junction], guesses: [F64], voltages: [F64], count: Int) -> F64 {
  junction = junctions.get(count - 1) else return 1.0
  junction.limit_share(
    safe_share(junctions, guesses, voltages, count - 1),
    number_at(guesses, count - 1),
    across(voltages, junction.anode, junction.cathode),
  )
}

pub spec fn next_guesses(
  junctions: [Junction],
  guesses: [F64],
  voltages: [F64],
  share: F64,
) -> [F64] {
  range_list(0, junctions.size).map(index => {
    guess = number_at(guesses, index)
    found = across(voltages, junctions[index].anode, junctions[index].cathode)
    junctions[index].next_guess(guess, diode.part_way(guess, found, share))
  })
}

// Each node's voltage, with each diode replaced by its tangent at a guess.
pub spec fn Problem.voltages(self, method: Method, guesses: [F64]) -> [F64] {
  opaque
  levels = match method {
    :matrix => matrix_levels(@matrix(guesses))
    :links(steps) => link_levels(steps, @links(steps, guesses, @stamp_count()), 0)
  }

  node_voltages(@wiring, levels, @offsets())
}

pub spec fn node_voltages(wiring: Network, levels: [F64], offsets: [F64]) -> [F64] {
  range_list(0, offsets.size)
    .map(node => number_at(levels, supernode(wiring, node)) + offsets[node])
}

// Each node's voltage above its supernode's.
pub spec fn Problem.offsets(self) -> [F64] { @offsets_after(@wiring.rises.size) }

pub spec fn Problem.offsets_after(self, rises: Int) -> [F64] {
  claim result.size == @circuit.nodes.size

  rise = @wiring.rises.get(rises - 1) else return @circuit.nodes.map(_ => 0.0)
  offsets = @offsets_after(rises - 1)
  raised = number_at(offsets, rise.base) + rise.sign * number_at(@values, rise.part)
  replaced(offsets, rise.node, raised)
}

// The current along a link is `conductance` times the voltage across it, plus `current`.
pub spec data Link { conductance: F64 = 0.0, current: F64 = 0.0 }

// What one part adds between the supernodes `from` and `to`.
pub spec data Stamp { part: Int, from: Int, to: Int, added: Link }

pub spec fn stamp(
  wiring: Network,
  offsets: [F64],
  part: Int,
  from: Node,
  to: Node,
  own: Link,
) -> Stamp {
  added = Link { ..own, current: own.conductance * across(offsets, from, to) + own.current }
  Stamp { part, from: supernode(wiring, from), to: supernode(wiring, to), added }
}

pub spec fn Problem.stamp_count(self) -> Int { @circuit.parts.size + @junctions.size }

// The stamps of the parts come first, and then those of the diodes' tangents.
pub spec fn Problem.stamp_at(self, guesses: [F64], index: Int) -> Stamp? {
  if @circuit.parts.get(index) is some(part) {
    own = match part.kind {
      :resistor => Link { conductance: 1.0 / number_at(@values, index) }
      :current_source => Link { current: number_at(@values, index) }
      :diode(_) | :voltage_source => return none
    }

    return stamp(@wiring, @offsets(), index, part.from, part.to, own)
  }

  junction = @junctions.get(index - @circuit.parts.size) else return none
  guess = number_at(guesses, index - @circuit.parts.size)
  (conductance, current) = junction.tangent(number_at(@values, junction.part), guess)
  stamp(@wiring, @offsets(), junction.part, junction.anode, junction.cathode, Link {
    conductance,
    current,
  })
}

pub spec fn Link.plus(self, other: Link) -> Link {
  Link { conductance: @conductance + other.conductance, current: @current + other.current }
}

// The path through two links of a star, whose links have this resistance in parallel.
pub spec fn through(near: Link, far: Link, resistance: F64) -> Link {
  (near_weight, far_weight) = (near.conductance * resistance, far.conductance * resistance)
  Link {
    conductance: near.conductance * far_weight,
    current: near_weight * far.current - far_weight * near.current,
  }
}

pub spec fn total_conductance(links: [Link], first: Int, end: Int) -> F64 {
  decreases end - first

  if end <= first { return 0.0 }
  total_conductance(links, first, end - 1) + link_at(links, end - 1).conductance
}

// The current that these links feed to a star that's at 0 volts.
pub spec fn inflow(links: [Link], far_ends: [Int], levels: [F64], first: Int, end: Int) -> F64 {
  decreases end - first

  if end <= first { return 0.0 }
  (link, level) = (link_at(links, end - 1), number_at(levels, far_ends.get(end - 1) else 0))
  inflow(links, far_ends, levels, first, end - 1) + (link.conductance * level - link.current)
}

// The solvers panic at an index that's out of range, so what these give there doesn't matter.
pub spec fn number_at(numbers: [F64], index: Int) -> F64 { numbers.get(index) else 0.0 }
pub spec fn link_at(links: [Link], index: Int) -> Link { links.get(index) else Link {} }
pub spec fn supernode(wiring: Network, node: Int) -> Int { wiring.supernodes.get(node) else 0 }

pub spec fn replaced<T: Exact>(items: [T], index: Int, item: T) -> [T] {
  if 0 <= index < items.size { items.with_item_at(index, item) } else { items }
}

pub spec fn across(voltages: [F64], from: Node, to: Node) -> F64 {
  number_at(voltages, from) - number_at(voltages, to)
}
