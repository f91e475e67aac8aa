// What the quick solver does for each part, in single precision, and how far off it can be.
part proofs/recipe

import ../bounds/bounds { Bounds }
import ../design/design { Design, Node, TestPoint }
import ../solvers/climate { Climate }
import ../solvers/network { Network }
import ../solvers/plan { Link, Plan }
import ../solvers/span { Span }
import ../trial/corner { Corner }
import ./single { Scatter, Window, narrow }

// Where a part's current flows, from the supernode `from` to the supernode `to`. Ground's
// is none, since it takes whatever it's fed.
pub data Ends {
  link: Link,
  from: Size?,
  to: Size?,

  // Its own nodes, if a voltage source holds either of them away from its supernode's level.
  raised: (Node, Node)?,
}

pub data Element { part: Size, ends: Ends }

// The first guess gives a diode its nominal forward current, so every copy's tangent has the same
// slope. At 0 volts, the tangent of one with s times the nominal saturation current carries
// `intercept + forward * ln(s) - saturation * s`.
pub data Tangent { slope: F32, intercept: F32, forward: F32, saturation: F32 }

// A test point's limits, and the most that the quick voltage differs from the full solvers'.
pub data Gauge {
  node: Node,
  limits: Window,
  error: F32,

  // If the limits are waived, every copy's voltage is in this range, and the test point allows it.
  waiver: Span? = none,
}

// Says that the gauge was made for this test point.
pub spec fn Gauge.is_for(self, point: TestPoint) -> Bool {
  has_its_limits = if @waiver is some(range) {
    identical(@limits, single.unlimited)
      and point.is_kept_by(range.low)
      and point.is_kept_by(range.high)
  } else {
    identical(@limits, Window { low: narrow(point.low), high: narrow(point.high) })
  }

  @node == point.node and has_its_limits and @error >= 0.0
}

// Says that the error covers the gap between a quick voltage and the true one, with enough to spare
// for a limit's slack and its rounding, and that any waiver covers the true one. That they always
// do is only tested.
pub fn Gauge.covers(self, rough: F32, volts: F64) -> Bool {
  if @waiver is some(range) and not range.has(volts) { return false }
  spare = 2e-9 + 1e-7 * (F64(rough).abs() + F64(@error))
  is_usual = rough.abs() <= 1e6 and volts.abs() <= 1e6
  @error == F32.infinity() or (is_usual and (F64(rough) - volts).abs() <= F64(@error) - spare)
}

// A quick voltage that's clear of a gauge's limits gives the verdict of the design's own limits.
pub proof fn clear_calls_are_right(gauge: Gauge, point: TestPoint, rough: F32, volts: F64) {
  require gauge.is_for(point), gauge.covers(rough, volts)
  claim if gauge.limits.excess(rough) < -gauge.error { point.is_kept_by(volts) }
  claim if gauge.limits.excess(rough) > gauge.error { not point.is_kept_by(volts) }

  if gauge.waiver is none and gauge.error < F32.infinity() {
    one_limit(gauge, point.low, rough, volts)
    one_limit(gauge, point.high, rough, volts)
  }
}

// What the quick solver knows of one corner.
pub data QuickCorner {
  degrees: F32,       // above room temperature
  values: List<F32>,  // for each part, its nominal value, or a resistor's conductance
  tangents: List<Tangent>,
  gauges: List<Gauge>,
}

// Says that each test point has its gauge.
pub spec fn QuickCorner.is_for(self, points: [TestPoint]) -> Bool {
  @gauges.size == points.size and every index, gauge in @gauges { gauge.is_for(points[index]) }
}

pub data Recipe {
  wiring: Network,
  steps: Plan,
  live_ends: List<Link>,  // for each star, where its links end if the one to ground is left out
  grades: List<Scatter>,
  steady_resistors: List<Element>,  // those that have the same value in every corner
  changing_resistors: List<Element>,
  currents: List<Element>,
  diodes: List<Element>,
  corners: List<QuickCorner>,
}

// Says that it has each of these corners, with a gauge for each of that one's test points.
pub spec fn Recipe.is_for(self, corners: [Corner]) -> Bool {
  @corners.size == corners.size
    and every index, corner in @corners { corner.is_for(corners[index].circuit.test_points) }
}

pub fn Recipe.new(
  circuit: Design,
  wiring: Network,
  steps: Plan,
  take corners: List<QuickCorner>,
) -> Recipe {
  claim identical(result.corners, old corners)

  var made = Recipe {
    wiring,
    steps,
    live_ends: steps.stars.map(
      star => Link(star.end - Int(steps.far_ends[star.end - 1] == wiring.unknowns))
    ),
    grades: circuit.grades.map(grade => Scatter.of(grade)),
    steady_resistors: [],
    changing_resistors: [],
    currents: [],
    diodes: [],
    corners,
  }

  for index, part in circuit.parts {
    placement = steps.placements[index] else continue
    is_raised = wiring.rises.any(rise => part.other_end(rise.node) is not none)
    ends = Ends {
      link: placement.link,
      from: wiring.unknown_at(part.from),
      to: wiring.unknown_at(part.to),
      raised: if is_raised { (part.from, part.to) } else { none },
    }

    element = Element { part: index, ends }
    match part.kind {
      :resistor if made.is_steady(index) => made.steady_resistors.push(element)
      :resistor => made.changing_resistors.push(element)
      :current_source => made.currents.push(element)
      :diode(_) => made.diodes.push(element)
      :voltage_source => panic("both ends of a voltage source are in one supernode")
    }
  }

  made
}

fn Recipe.is_steady(self, part: Size) -> Bool {
  @corners.all(corner => corner.values[part] == @corners[0].values[part])
}

pub fn QuickCorner.new(
  circuit: Design,
  steps: Plan,
  setting: Climate,
  known: Bounds,
) -> QuickCorner {
  placed = known.diodes.filter(one => steps.placements[one.junction.part] is not none)
  QuickCorner {
    degrees: single.degrees_above_room(setting.celsius),
    values: circuit.parts.map(
      part => narrow(if part.kind is :resistor { 1.0 / part.value } else { part.value })
    ),
    tangents: placed.map(one => Tangent {
      slope: narrow(known.branches[one.junction.part].conductance),
      intercept: narrow(one.forward * (1.0 - one.volts * one.junction.per_volt)),
      forward: narrow(one.forward),
      saturation: narrow(one.saturation),
    }),
    gauges: gauges(circuit, setting, known),
  }
}

fn gauges(circuit: Design, setting: Climate, known: Bounds) -> List<Gauge> {
  drifts = circuit.grades.map(grade => grade.drift * (setting.celsius - design.room_temperature))

  // The solver divides by a drift's factor with a series, which leaves out the fourth power.
  series = drifts.map(drift => drift.powi(4)).max() else panic("there's an exact grade")
  rounded = known.rounding_errors(single.rounding, series)
  cut_short = known.first_step_errors()
  circuit.test_points.map(point => Gauge {
    node: point.node,
    limits: Window { low: narrow(point.low), high: narrow(point.high) },
    error: narrow(rounded[point.node] + cut_short[point.node] + known.settling_error()),
  })
}
