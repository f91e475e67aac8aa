// How far the quick solver's one step can be from the full solvers' answer.
part of bounds

// For each node, the error that's left after one step, from guesses that give each diode its
// nominal forward current.
pub fn Bounds.first_step_errors(self) -> List<F64> {
  misses = @swings.map(swing => Span { low: -swing.lead.high, high: -swing.lead.low })
  @reaches(@newton_error(misses, @branches.map(branch => branch.gain())))
}

// More than a voltage can be off when the full solvers stop, along with the slack in a limit.
pub fn Bounds.settling_error(self) -> F64 {
  unsettled = @diodes.sum(one => one.junction.per_volt) * diode.settled_volts.powi(2)
  10.0 * (unsettled + design.slack_volts)
}

// For each node, the error in that step when every operation may be off by the fraction `rounding`,
// and every part by `misfit`. Those errors amount to stray currents at the supernodes.
pub fn Bounds.rounding_errors(self, rounding: F64, misfit: F64) -> List<F64> {
  wiring = @linear.wiring
  var heights = List.filled(wiring.unknowns + 1, 0.0)
  for node, reach in @reaches(@solved) {
    edit height = heights[wiring.supernodes[node]]
    height = max(height, @nominal[node].abs() + reach)
  }

  // A term is rounded at most 12 times as it's made, and once for each other term in its sum.
  var roundings = List.filled(heights.size, 12.0)
  for index, star in @linear.steps.stars { roundings[index] += F64(star.end - star.first) }
  for supernode in @linear.steps.far_ends { roundings[supernode] += 1.0 }

  heights[wiring.unknowns] = 0.0
  var amperes = @linear.term_sizes(heights), fed = List.filled(heights.size, 0.0)
  for index, current in @fixed_currents() {
    part = @circuit.parts[index]
    for node in [part.from, part.to] {
      amperes[wiring.supernodes[node]] += current
      fed[wiring.supernodes[node]] += current
      roundings[wiring.supernodes[node]] += 1.0
    }
  }

  swell = @resistor_swell().powi(3)
  for index, edit amount in amperes { amount *= swell * (roundings[index] * rounding + misfit) }
  var errors = @response_to(amperes)

  // That's far too much where an open switch leaves a resistor hanging by a diode's leakage. No
  // conductance is ever subtracted, so rounding can also only scale the effect of each current
  // that's fed in, by a factor that doesn't depend on the parts' values.
  in_all = @total_roundings()
  if in_all < 12.0 * @magnification {
    share = in_all * rounding + F64(2 * wiring.unknowns + 1) * misfit
    for node, error in @response_to(fed.map(current => swell * share * current)) {
      errors[node] = min(errors[node], error)
    }
  }

  // The sources' own voltages are rounded too, and so is a limit that's near a node's voltage.
  stacks = @stacked_volts()
  List.filled_by(errors.size, node => {
    sums = F64(12 + wiring.rises.size) * (stacks[node] + heights[wiring.supernodes[node]])
    errors[node] + rounding * sums
  })
}

// The most that these stray currents at the supernodes move each node, in any copy.
fn Bounds.response_to(self, take amperes: List<F64>) -> List<F64> {
  direct = @linear.voltages(amperes)
  echoes = @reaches(@coupled.ripple((part, received) => {
    ends = direct[@circuit.parts[part].from] + direct[@circuit.parts[part].to]
    @branches[part].gain() * (ends + received)
  }))

  List.filled_by(direct.size, node => direct[node] + echoes[node])
}

// How many roundings can add up in the transfer from a current to a voltage. By the matrix-tree
// theorem, that's a ratio of two sums of products of conductances. Each product has at most one
// part for each unknown, and fewer of a star's bypasses than the star has links.
fn Bounds.total_roundings(self) -> F64 {
  in_stars = @linear.steps.stars.sum(star => 2 * (12 + (star.end - star.first + 2).pow(2)))
  F64(12 + 3 * @branches.size + in_stars)
}

// For each node, all the voltages that the full solvers can find there, in any copy. Where no part
// has any effect, that's usually well under a nanovolt wide.
pub fn Bounds.ranges(self) -> List<Span> {
  misses = @diodes.map(_ => Span.around(0.0, diode.settled_volts))
  unsettled = @reaches(@newton_error(misses, @gains(@swings.map(swing => swing.forward))))
  (moved, noise) = (@reaches(@solved), @noise())

  // The nominal voltage can be as unsettled as a copy's, and this allows twice that for each. The
  // noise already covers ten times the rounding of both.
  List.filled_by(@nominal.size, node => {
    Span.around(@nominal[node], moved[node] + 4.0 * unsettled[node] + noise[node])
  })
}

// For each node, the rounding error in one of the full solvers' steps.
fn Bounds.noise(self) -> List<F64> { @rounding_errors(10.0 * F64.epsilon(), 0.0) }

// For each node, the sizes of the voltage sources between it and its supernode's level, added up.
fn Bounds.stacked_volts(self) -> List<F64> {
  var stacks = List.filled(@nominal.size, 0.0)
  for rise in @linear.wiring.rises {
    volts = @circuit.parts[rise.part].value.abs() * (1.0 + @branches[rise.part].stray)
    stacks[rise.node] = stacks[rise.base] + volts
  }

  stacks
}

// For each part, the sizes of the terms in its current when its supernodes are at the same level.
fn Bounds.fixed_currents(self) -> List<F64> {
  stacks = @stacked_volts()
  var currents = List.filled_by(@branches.size, index => {
    (part, branch) = (@circuit.parts[index], @branches[index])
    if part.kind is :current_source { return (1.0 + branch.stray) * part.value.abs() }
    branch.conductance * (stacks[part.from] + stacks[part.to])
  })

  for one in @diodes {
    exponent = (one.volts * one.junction.per_volt).abs() + 1.0 / (1.0 - one.stray)
    currents[one.junction.part] += one.forward * exponent + 2.0 * one.saturation
  }

  currents
}

// The most that any resistor's conductance grows, as a multiple of the nominal one.
fn Bounds.resistor_swell(self) -> F64 {
  var stray = 0.0
  for index, part in @circuit.parts {
    if part.kind is :resistor { stray = max(stray, @branches[index].stray) }
  }

  1.0 / (1.0 - stray)
}

// The most that a ripple moves each node. That's infinite if it has no bound.
fn Bounds.reaches(self, ripple: Ripple?) -> List<F64> {
  found = ripple else return List.filled(@nominal.size, F64.infinity())
  List.filled_by(@nominal.size, node => @coupled.reach(found.sent, node))
}
