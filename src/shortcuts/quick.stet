// Takes one Newton step for a batch of copies, one in each lane, in single precision.
//
// It follows the same elimination order as the full solvers, from a better first guess. The error
// that's left has a known bound, so one step settles the verdict on nearly every copy.
part calls, proofs/quick

import ../design/design { GradeId, TestPoint }
import ../solvers/model
import ../trial/tally { Verdict }
import ../trial/variation { CopyKey, Lot }
import ./recipe { Ends, Gauge, QuickCorner, Recipe, clear_calls_are_right }

const lanes = 32

type Row = [F32; lanes]

const zeros: Row = [0.0; lanes]

// A part's value at room temperature, and the fraction by which that moves for each degree.
data Drawn { value: Row, drift: Row }

type Batch {
  parts: List<Drawn>,
  logarithms: List<Row>,  // for each diode, that of its value
  offsets: List<Row>,     // for each node, its voltage above its supernode's
  links: List<Row>,       // a conductance, and after elimination its share of its star's
  levels: List<Row>,      // for each supernode, the current that it's fed, and then its voltage
}

// For each corner, returns a verdict on each copy. One that's too close to a limit to call is
// left unsolved, for a full solver to finish.
pub simd fn verdicts(recipe: Recipe, mix: [GradeId], keys: [CopyKey]) -> List<List<Verdict>> {
  claim result.size == recipe.corners.size and every judged in result { judged.size == keys.size }
  claim every corner, judged in result {
    every index, verdict in judged { verdict == call_on(recipe, mix, keys, corner, index) }
  }

  var batch = Batch.new(recipe)
  var found =
    List.filled(recipe.corners.size, List.filled(keys.size.round_up(lanes), Verdict.unsolved))
  for first in 0..keys.size by lanes {
    invariant identical(
      some(batch),
      if first == 0 {
        unused(recipe)
      } else {
        replayed(recipe, mix, keys, first / lanes - 1, recipe.corners.size)
      },
    )

    // The copies before this batch have been called in every corner.
    invariant found.size == recipe.corners.size and every corner, judged in found {
      judged.size == keys.size.round_up(lanes)
        and are_calls(judged, recipe, mix, keys, corner, first)
    }

    batch.draw(recipe, mix, variation.fill_lanes<CopyKey, lanes>(keys[first..]))
    for index, corner in recipe.corners {
      invariant identical(some(batch), replayed(recipe, mix, keys, first / lanes, index))
      invariant found.size == recipe.corners.size and every other, judged in found {
        end = if other < index { first + lanes } else { first }
        judged.size == keys.size.round_up(lanes)
          and are_calls(judged, recipe, mix, keys, other, end)
      }

      batch.solve(recipe, mix, corner)
      prove identical(some(batch), replayed(recipe, mix, keys, first / lanes, index + 1))
      prove every at in first..first + lanes {
        call_on(recipe, mix, keys, index, at)
          == call(corner.gauges, batch.readings(recipe, corner.gauges, at - first))
      } by {
        unfold call_on(recipe, mix, keys, index, at)
      }

      batch.judge(recipe, corner.gauges, edit found[index][first..first + lanes])
    }
  }

  for edit in_corner in found { in_corner.truncate(keys.size) }
  found
}

// For each of a corner's test points, returns each copy's voltage.
pub simd fn voltages(
  recipe: Recipe,
  corner: QuickCorner,
  mix: [GradeId],
  keys: [CopyKey],
) -> List<List<F32>> {
  var batch = Batch.new(recipe), found = List.filled(corner.gauges.size, List<F32>())
  for first in 0..keys.size by lanes {
    batch.draw(recipe, mix, variation.fill_lanes<CopyKey, lanes>(keys[first..]))
    batch.solve(recipe, mix, corner)
    for point, gauge in corner.gauges {
      found[point].extend(row(k => batch.volts(recipe, gauge, k)).first_items(keys.size - first))
    }
  }

  found
}

// Asks for a copy's voltage, by its position in a lot, at one of a corner's test points.
pub data Probe { position: u32, corner: u32, point: Size }

// Returns each probe's voltage. Neighbors that are about one copy share a lane.
pub simd fn probe(recipe: Recipe, mix: [GradeId], lot: Lot, probes: [Probe]) -> List<F32> {
  var batch = Batch.new(recipe), found = List.filled(probes.size, F32(0)), next: Size = 0
  var asked = List.filled(recipe.corners.size, List<(Size, Size)>()), keys = List<CopyKey>()
  while next < probes.size {
    keys.clear()
    while next < probes.size and keys.size < lanes {
      position = probes[next].position
      while probes.get(next) is some(one) and one.position == position {
        asked[one.corner].push((next, keys.size))
        next += 1
      }

      keys.push(lot.key(position))
    }

    batch.draw(recipe, mix, variation.fill_lanes<CopyKey, lanes>(keys))
    for index, corner in recipe.corners {
      if asked[index].is_empty() { continue }
      batch.solve(recipe, mix, corner)
      for (at, lane) in asked[index] {
        found[at] = batch.volts(recipe, corner.gauges[probes[at].point], lane)
      }

      asked[index].clear()
    }
  }

  found
}

fn Batch.new(recipe: Recipe) -> Batch {
  Batch {
    parts: List.filled(recipe.steps.placements.size, Drawn { value: zeros, drift: zeros }),
    logarithms: List.filled(recipe.diodes.size, zeros),
    offsets: List.filled(recipe.wiring.supernodes.size, zeros),
    links: List.filled(recipe.steps.far_ends.size, zeros),
    levels: List.filled(recipe.wiring.unknowns + 1, zeros),
  }
}

inline fn Batch.draw(edit self, recipe: Recipe, mix: [GradeId], keys: [CopyKey; lanes]) {
  for index, edit part in @parts {
    grade = recipe.grades[mix[index]]
    for k in 0..lanes {
      (error, drift) = variation.rough_draw(keys[k], index)
      part.value[k] = grade.tolerance.mul_add(error, 1.0)
      part.drift[k] = grade.drift * drift
    }
  }

  // These divisions are done once, and serve every corner.
  for resistor in recipe.steady_resistors {
    siemens = recipe.corners[0].values[resistor.part]
    edit value = @parts[resistor.part].value
    for k in 0..lanes { value[k] = siemens / value[k] }
  }

  for index, diode in recipe.diodes {
    value = @parts[diode.part].value
    edit logarithm = @logarithms[index]
    for k in 0..lanes { logarithm[k] = ln(value[k]) }
  }
}

inline fn Batch.solve(edit self, recipe: Recipe, mix: [GradeId], corner: QuickCorner) {
  for edit link in @links { link = zeros }
  for edit level in @levels { level = zeros }
  @connect_sources(recipe, corner)
  @connect_resistors(recipe, corner)
  @connect_diodes(recipe, mix, corner)
  @eliminate(recipe)
  @substitute(recipe)
}

inline fn Drawn.at(self, degrees: F32) -> Row {
  row(k => @value[k] * @drift[k].mul_add(degrees, 1.0))
}

inline fn Batch.connect_sources(edit self, recipe: Recipe, corner: QuickCorner) {
  for rise in recipe.wiring.rises {
    scale = @parts[rise.part].at(corner.degrees)
    volts = F32(rise.sign) * corner.values[rise.part]
    offset = row(k => scale[k].mul_add(volts, @offsets[rise.base][k]))
    store(edit @offsets[rise.node], offset)
  }

  for source in recipe.currents {
    (scale, amperes) = (@parts[source.part].at(corner.degrees), corner.values[source.part])
    @feed(source.ends, zeros, row(k => amperes * scale[k]))
  }
}

inline fn Batch.connect_resistors(edit self, recipe: Recipe, corner: QuickCorner) {
  for resistor in recipe.steady_resistors {
    @conduct(resistor.ends, @parts[resistor.part].conductance_at(corner.degrees))
  }

  for resistor in recipe.changing_resistors {
    (drawn, siemens) = (@parts[resistor.part], corner.values[resistor.part])
    inverted = Drawn { ..drawn, value: row(k => siemens / drawn.value[k]) }
    @conduct(resistor.ends, inverted.conductance_at(corner.degrees))
  }
}

// For a resistor whose value has been turned into its conductance at room temperature.
inline fn Drawn.conductance_at(self, degrees: F32) -> Row {
  // This is the start of the series for 1 / (1 + drift), which is far quicker than a division.
  row(k => {
    drift = @drift[k] * degrees
    linear = (-drift).mul_add(@value[k], @value[k])
    (drift * drift).mul_add(linear, linear)
  })
}

inline fn Batch.conduct(edit self, ends: Ends, conductance: Row) {
  add(edit @links[ends.link], conductance)
  if ends.raised is not none { @feed(ends, conductance, zeros) }
}

inline fn Batch.connect_diodes(edit self, recipe: Recipe, mix: [GradeId], corner: QuickCorner) {
  for index, diode in recipe.diodes {
    tangent = corner.tangents[index]
    scale = @parts[diode.part].at(corner.degrees)
    edit logarithm = @logarithms[index]
    if recipe.grades[mix[diode.part]].drift != 0.0 {
      for k in 0..lanes { logarithm[k] = ln(scale[k]) }
    }

    current = row(k => {
      logarithm[k].mul_add(
        tangent.forward,
        scale[k].mul_add(-tangent.saturation, tangent.intercept),
      )
    })

    add(edit @links[diode.ends.link], [tangent.slope; lanes])
    @feed(diode.ends, [tangent.slope; lanes], current)
  }
}

// Moves the current that a part carries when its two supernodes are at the same level.
inline fn Batch.feed(edit self, ends: Ends, conductance: Row, current: Row) {
  var flow = row(k => current[k])
  if ends.raised is some((from, to)) {
    flow = row(k => conductance[k].mul_add(@offsets[from][k] - @offsets[to][k], current[k]))
  }

  if ends.from is some(from) { add(edit @levels[from], row(k => -flow[k])) }
  if ends.to is some(to) { add(edit @levels[to], flow) }
}

inline fn Batch.eliminate(edit self, recipe: Recipe) {
  for index, star in recipe.steps.stars {
    var total = zeros
    for link in @links[star.first..star.end] { total = row(k => total[k] + link[k]) }
    resistance = row(k => 1.0 / total[k])
    for bypass in star.bypasses {
      through = row(k => @links[bypass.near][k] * (@links[bypass.far][k] * resistance[k]))
      add(edit @links[bypass.direct], through)
    }

    own = row(k => @levels[index][k] * resistance[k])
    store(edit @levels[index], own)
    for at in star.first..recipe.live_ends[index] {
      edit link = @links[at]
      edit fed = @levels[recipe.steps.far_ends[at]]
      for k in 0..lanes { fed[k] = link[k].mul_add(own[k], fed[k]) }
      for k in 0..lanes { link[k] *= resistance[k] }
    }
  }
}

inline fn Batch.substitute(edit self, recipe: Recipe) {
  for index, star in reverse recipe.steps.stars {
    var level = row(k => @levels[index][k])
    for at in star.first..recipe.live_ends[index] {
      level = row(k => @links[at][k].mul_add(@levels[recipe.steps.far_ends[at]][k], level[k]))
    }

    store(edit @levels[index], level)
  }
}

inline fn Batch.volts(self, recipe: Recipe, gauge: Gauge, lane: Size) -> F32 {
  @levels[recipe.wiring.supernodes[gauge.node]][lane] + @offsets[gauge.node][lane]
}

inline fn Batch.judge(self, recipe: Recipe, gauges: [Gauge], edit judged: [Verdict]) {
  require judged.size == lanes
  claim every k in 0..lanes { judged[k] == call(gauges, @readings(recipe, gauges, k)) } by {
    unfold call(gauges, @readings(recipe, gauges, k))
  }

  var inside = [u32(1); lanes], outside = [u32(0); lanes]
  for done, gauge in gauges {
    invariant every k in 0..lanes {
      (inside[k] != 0) == is_well_within(gauges[..done], @readings(recipe, gauges, k))
    }

    invariant every k in 0..lanes {
      (outside[k] == 0) == may_be_within(gauges[..done], @readings(recipe, gauges, k))
    }

    volts = row(k => @volts(recipe, gauge, k))
    prove every k in 0..lanes { identical(volts[k], @readings(recipe, gauges, k)[done]) }
    for k in 0..lanes {
      excess = gauge.limits.excess(volts[k])
      inside[k] = if excess < -gauge.error { inside[k] } else { 0 }
      outside[k] = if excess > gauge.error { 1 } else { outside[k] }
    }
  }

  for k in 0..lanes {
    judged[k] = if outside[k] != 0 { :failed } else if inside[k] != 0 { :passed } else { :unsolved }
  }
}

// The natural logarithm of a number from 1/32 to 2, to within four roundings of the result.
// The library's takes about three times the instructions.
inline fn ln(number: F32) -> F32 {
  // The number is 2^doublings times a rest from the root of 1/2 to the root of 2.
  bits = number.bits() +% (0x3f800000 - 0x3f3504f3)
  doublings = F32(i32(bits >> 23) - 127)
  rest = F32.from_bits((bits & 0x007fffff) + 0x3f3504f3)

  ratio = (rest - 1.0) / (rest + 1.0)
  square = ratio * ratio
  series = square.mul_add(2.0 / 7.0, 2.0 / 5.0).mul_add(square, 2.0 / 3.0).mul_add(square, 2.0)
  doublings.mul_add(0.6931472, ratio * series)
}

inline fn row(lane: fn(Int) -> F32) -> Row {
  var made = zeros
  for k in 0..lanes { made[k] = lane(k) }
  made
}

inline fn add(edit sum: Row, added: Row) {
  for k in 0..lanes { sum[k] += added[k] }
}

// A plain assignment to a row in a list would copy it through the stack.
inline fn store(edit place: Row, stored: Row) {
  for k in 0..lanes { place[k] = stored[k] }
}
