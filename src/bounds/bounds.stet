// Bounds that hold for every copy of a design in one corner, in every mix of grades.
//
// A copy is seen as the nominal circuit, disturbed by each part's difference from its nominal
// tangent. Following those disturbances bounds each part's voltage, and that in turn bounds what
// Newton's method does. Nothing here is sampled or fitted. A design that can't be bounded, such as
// one with unsolved copies, just has every copy solved in full.
part accuracy, slopes

import ../design/design { Design }
import ../solvers/climate { Climate }
import ../solvers/diode
import ../solvers/network { Network }
import ../solvers/plan { Plan }
import ../solvers/span { Span }
import ./bias { Bias, Swing }
import ./coupling { Coupling, Linear, Ripple }

// The work and the memory grow with the square of the number of parts.
const max_parts = 1500

// Within these, rounding has no effect on a bound, and nothing overflows even in single precision.
pub const max_stray = 0.95
pub const max_volts = 1e5
const max_condition = 1e14  // Beyond it, a transfer's rounding could grow as parts pass it around.
const usual_siemens = Span { low: 1e-15, high: 1e9 }
const usual_saturation = Span { low: 1e-150, high: 1.0 }
const max_per_volt = 1000.0  // A steeper diode needs a shorter step than `settled_volts` to settle.
const max_celsius = 1e4
const max_drift = 1.0

pub type Bounds {
  circuit: read Design,
  pub readonly nominal: List<F64>,
  pub readonly linear: Linear,
  magnification: F64,  // of rounding errors, from `Linear.condition`
  pub readonly coupled: Coupling,
  pub readonly branches: List<Branch>,
  pub readonly diodes: List<Bias>,
  swings: List<Swing>,

  // How far the parts of a solved copy disturb each other.
  pub readonly solved: Ripple,
}

// A part in the nominal circuit.
pub data Branch {
  conductance: F64,
  impedance: F64,  // The resistance between its ends, with the part in place.
  stray: F64,      // The most that its value can be off in any grade, as a fraction of it.
}

// Returns none unless the full solvers are sure to solve every copy.
pub fn Bounds.of(circuit: Design, wiring: Network, steps: Plan, setting: Climate) -> Bounds? {
  nominal = try setting.nominal
  if circuit.parts.size > max_parts or not has_usual_drifts(circuit, setting.celsius) {
    return none
  }

  conductances = nominal_conductances(circuit, setting)
  linear = Linear(wiring, steps, conductances)
  magnification = linear.condition()
  if not (magnification < max_condition) { return none }

  coupled = Coupling(circuit, linear, conductances)
  branches = List.filled_by(circuit.parts.size, index => Branch {
    conductance: conductances[index],
    impedance: circuit.parts[index].volts_across(coupled.transfers[index]).abs(),
    stray: circuit.widest_stray(circuit.parts[index], setting.celsius),
  })

  diodes = biases(circuit, setting, branches)
  if not branches.all(branch => branch.is_usual()) { return none }
  if not diodes.all(
    one => usual_saturation.has(one.saturation) and one.junction.per_volt < max_per_volt
  ) {
    return none
  }

  solved = try ripple_of_copies(circuit, nominal, coupled, branches, diodes)
  for node, volts in nominal {
    if not (volts.abs() + coupled.reach(solved.sent, node) < max_volts) { return none }
  }

  swings = diodes.map(one => one.swing(solved.received[one.junction.part]))
  found = Bounds {
    circuit,
    nominal,
    linear,
    magnification,
    coupled,
    branches,
    diodes,
    swings,
    solved,
  }

  if found.always_settles() { found } else { none }
}

pub fn has_usual_drifts(circuit: Design, celsius: F64) -> Bool {
  celsius <= max_celsius and circuit.grades.all(grade => grade.drift <= max_drift)
}

fn nominal_conductances(circuit: Design, setting: Climate) -> List<F64> {
  var conductances =
    circuit.parts.map(part => if part.kind is :resistor { 1.0 / part.value } else { 0.0 })
  for junction in setting.junctions {
    part = circuit.parts[junction.part]
    conductances[junction.part] = junction.tangent(part.value, part.volts_across(setting.start)).0
  }

  conductances
}

fn biases(circuit: Design, setting: Climate, branches: [Branch]) -> List<Bias> {
  setting.junctions.map(junction => {
    (part, branch) = (circuit.parts[junction.part], branches[junction.part])
    volts = part.volts_across(setting.start)
    saturation = part.value * junction.saturation_scale
    forward = saturation * (volts * junction.per_volt).exp()
    Bias { junction, volts, saturation, forward, impedance: branch.impedance, stray: branch.stray }
  })
}

fn Branch.is_usual(self) -> Bool {
  is_source = @conductance == 0.0
  @stray <= max_stray and (is_source or usual_siemens.has(@conductance))
}

// The share of the conductance between a resistor's ends that isn't its own. One that's off by a
// fraction x has an effect in proportion to x / (1 + x * this).
fn Branch.bend(self) -> F64 { max(1.0 - @conductance * @impedance, 0.0) }

// The most that a resistor sends for each volt across it. It's 0 for a source.
fn Branch.gain(self) -> F64 { @conductance * @stray / (1.0 - @bend() * @stray) }

fn ripple_of_copies(
  circuit: Design,
  nominal: [F64],
  coupled: Coupling,
  branches: [Branch],
  diodes: [Bias],
) -> Ripple? {
  coupled.ripple((index, received) => {
    part = circuit.parts[index]
    match part.kind {
      :resistor => branches[index].gain() * (part.volts_across(nominal).abs() + received)
      :voltage_source | :current_source => branches[index].stray * part.value.abs()
      :diode(_) =>
        diodes[diodes.partition_point(one => one.junction.part < index)].swing(received).excess
    }
  })
}

// Each part's gain, when the diodes' tangents are at these forward currents.
pub fn Bounds.gains(self, forwards: [Span]) -> List<F64> {
  var gains = @branches.map(branch => branch.gain())
  for index, one in @diodes { gains[one.junction.part] = one.gain(forwards[index]) }
  gains
}

// Bounds the error that's left after a Newton step. `misses` has each diode's guess less its
// voltage in the solution.
fn Bounds.newton_error(self, misses: [Span], gains: [F64]) -> Ripple? {
  var shortfalls = List.filled(@branches.size, 0.0)
  for index, one in @diodes {
    shortfalls[one.junction.part] = @shortfall(index, misses[index])
  }

  @coupled.ripple((part, received) => shortfalls[part] + gains[part] * received)
}

fn Bounds.shortfall(self, index: Size, miss: Span) -> F64 {
  (one, forward) = (@diodes[index], @swings[index].forward.high)
  max(one.shortfall(forward, miss.low), one.shortfall(forward, miss.high))
}

// Runs the bold steps of the full solvers' Newton's method on every copy at once, by following the
// span of each diode's miss.
fn Bounds.always_settles(self) -> Bool {
  if not @noise().all(volts => volts < diode.settled_volts / 10.0) { return false }
  for index, one in @diodes {
    if not (one.volts + @swings[index].shift.high + 0.001 < one.junction.ceiling) { return false }
  }

  var misses = @swings.map(swing => Span { low: -swing.shift.high, high: -swing.shift.low })
  for _ in 0..diode.bold_steps {
    if misses.all(miss => miss.largest() < diode.settled_volts / 10.0) { return true }
    misses = @next_misses(misses) else return false
  }

  false
}

fn Bounds.next_misses(self, misses: [Span]) -> List<Span>? {
  tangents = List.filled_by(misses.size, index => {
    (forward, per_volt) = (@swings[index].forward, @diodes[index].junction.per_volt)
    Span {
      low: forward.low * (misses[index].low * per_volt).exp(),
      high: forward.high * (misses[index].high * per_volt).exp(),
    }
  })

  error = try @newton_error(misses, @gains(tangents))
  List.filled_by(misses.size, index => {
    (one, miss) = (@diodes[index], misses[index])
    pushed = error.received[one.junction.part] / one.stiffness(tangents[index].low)

    // A guess climbs only a little way past the knee in one step.
    knee = one.junction.knee - one.volts - @swings[index].shift.high
    climbed = max(miss.low, knee) + one.junction.longest_climb
    Span { low: min(-pushed, climbed), high: pushed + one.impedance * @shortfall(index, miss) }
  })
}
