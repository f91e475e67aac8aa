// Shockley's diode equation, and the rules by which Newton's method steps along it.
import ../design/design { Design, DiodeModel, Node, Part }
import ./span { Span }

// A copy that hasn't settled after this many steps is unsolved.
pub const max_steps = 200

// In this many first steps, each guess moves on its own. That's quick, but it can go round in a
// cycle. After them, all guesses move by one share of the way, which every diode finds safe.
pub const bold_steps = 50

// Boltzmann's constant over the charge of an electron, in volts per kelvin.
const volts_per_kelvin = 1.380649e-23 / 1.602176634e-19

// A conductance across each diode, in siemens, which fixes a node between two that are off.
const leakage = 1e-12

// A diode has settled when a step moves it by no more than this, and by no more than this share of
// its thermal voltage. Newton's error is about the square of its last step over twice the thermal
// voltage, so that leaves under a nanovolt.
pub const settled_volts = 1e-6
const settled_share = 1e-3

// Outside these thermal voltages, rounding can hide a step or the current, so a diode never
// settles.
const solvable_thermal_volts = Span { low: 1e-8, high: 1e6 }

const onset_siemens = leakage / 10.0
const knee_amperes = 0.01
const ceiling_amperes = 1e6

// A diode at one temperature.
pub data Junction {
  part: Size,
  anode: Node,
  cathode: Node,
  saturation_scale: F64,  // The saturation current, as a multiple of that at room temperature.
  per_volt: F64,  // The current grows as e to the power of this times the voltage.
  onset: F64,  // Below this voltage, the slope is little more than the leakage.
  knee: F64,  // Above this voltage, a step may overshoot by orders of magnitude in current.
  longest_climb: F64,
  ceiling: F64,       // No guess goes above this voltage, so a copy that needs more is unsolved.
  settled_step: F64,  // The longest step that counts as settled. It's negative if none does.
}

// Says that each junction is wired as its part is.
pub spec fn are_in(junctions: [Junction], circuit: Design) -> Bool {
  every junction in junctions {
    circuit.parts.get(junction.part) is some(part)
      and part.from == junction.anode
      and part.to == junction.cathode
  }
}

pub fn junctions_at(circuit: Design, celsius: F64) -> List<Junction> {
  claim are_in(result, circuit)

  var junctions = List<Junction>()
  for index, part in circuit.parts {
    if part.kind is :diode(model) { junctions.push(junction_at(index, part, model, celsius)) }
  }

  junctions
}

// The saturation current follows the temperature as in SPICE, with an exponent (XTI) of 3.
fn junction_at(index: Size, part: Part, model: DiodeModel, celsius: F64) -> Junction {
  kelvin = celsius - design.absolute_zero
  ratio = kelvin / (design.room_temperature - design.absolute_zero)
  thermal_volts = model.emission * volts_per_kelvin * kelvin
  saturation_scale =
    ratio.pow(3.0 / model.emission) * ((ratio - 1.0) * model.band_gap / thermal_volts).exp()
  saturation = part.value * saturation_scale

  Junction {
    part: index,
    anode: part.from,
    cathode: part.to,
    saturation_scale,
    per_volt: 1.0 / thermal_volts,
    onset: thermal_volts * (onset_siemens * thermal_volts / saturation).ln(),
    knee: thermal_volts * (knee_amperes / saturation).log1p(),
    longest_climb: 2.0 * thermal_volts,
    ceiling: thermal_volts * (ceiling_amperes / saturation).log1p(),
    settled_step: settled_step(thermal_volts),
  }
}

fn settled_step(thermal_volts: F64) -> F64 {
  if not solvable_thermal_volts.has(thermal_volts) { return -1.0 }
  min(settled_volts, settled_share * thermal_volts)
}

// Returns the slope of the tangent at `guess` volts, and the tangent's current at 0 volts. `value`
// is this copy's saturation current at room temperature.
pub inline fn Junction.tangent(self, value: F64, guess: F64) -> (F64, F64) {
  saturation = value * @saturation_scale
  exponent = guess * @per_volt

  // Below e^-100, the term is lost in rounding, and would only lead to slow subnormal numbers.
  forward = saturation * (if exponent < -100.0 { -100.0 } else { exponent }).exp()
  slope = forward * @per_volt
  (slope + leakage, (forward - saturation) - slope * guess)
}

// Moves from `guess` toward the voltage that the tangents gave, but only a little way past the
// knee.
pub inline fn Junction.next_guess(self, guess: F64, found: F64) -> F64 {
  climbed = (if guess > @knee { guess } else { @knee }) + @longest_climb
  limit = if climbed < @ceiling { climbed } else { @ceiling }
  if found > limit { limit } else { found }
}

// Lowers `share`, the part of its way that a step goes, until this diode would carry no more than
// its tangent does at `found`. A solution is the one minimum of a convex function, the circuit's
// co-content. A step that's this short for every diode lowers that, so such steps can't cycle.
pub inline fn Junction.limit_share(self, share: F64, guess: F64, found: F64) -> F64 {
  climb = found - guess
  base = if guess > @onset { guess } else { @onset }
  safe = (@next_guess(guess, base + (climb * @per_volt).log1p() / @per_volt) - guess) / climb

  // Over one thermal voltage, the tangent is close enough.
  if climb * @per_volt > 1.0 and safe < share { safe } else { share }
}

// The voltage that's this share of the way from `guess` to `found`.
pub inline fn part_way(guess: F64, found: F64, share: F64) -> F64 {
  if share < 1.0 { guess + share * (found - guess) } else { found }
}

// This is false if either voltage isn't a number.
pub inline fn Junction.is_settled(self, guess: F64, found: F64) -> Bool {
  (found - guess).abs() <= @settled_step
}
