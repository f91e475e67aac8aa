// One diode, facing the Thevenin equivalent of the rest of the nominal circuit.
//
// A diode's "forward" current is the exponential term of its equation, without the saturation
// current that's subtracted from it. Its tangent's slope is in proportion to that.
import ../solvers/diode { Junction }
import ../solvers/span { Span }

pub data Bias {
  junction: Junction,
  volts: F64,
  saturation: F64,
  forward: F64,
  impedance: F64,  // The resistance between its ends, with its own tangent in place.
  stray: F64,      // The most that its saturation current can be off, as a fraction of it.
}

// All that a diode can do, over every copy.
pub data Swing {
  shift: Span,  // Its voltage, less the nominal one.
  forward: Span,
  lead: Span,   // Its voltage, less that at which it would have the nominal forward current.
  excess: F64,  // The most that its current differs from the nominal tangent's.
}

// `received` is the most that the other parts move the equivalent source.
pub fn Bias.swing(self, received: F64) -> Swing {
  (weak, strong) = (@swing_with(1.0 - @stray, received), @swing_with(1.0 + @stray, received))
  Swing {
    shift: weak.shift.join(strong.shift),
    forward: weak.forward.join(strong.forward),
    lead: weak.lead.join(strong.lead),
    excess: max(weak.excess, strong.excess),
  }
}

// The swing of a diode that has `strength` times the nominal saturation current.
fn Bias.swing_with(self, strength: F64, received: F64) -> Swing {
  same_current = -strength.ln() / @junction.per_volt
  low = @shift(strength, -received, same_current)
  high = @shift(strength, received, same_current)

  // The excess is convex in the shift, and is lowest where the forward current is nominal.
  var excess = 0.0
  for shift in [low, high, same_current.clamp(low, high)] {
    tangent = @forward * (1.0 + shift * @junction.per_volt) - @saturation
    excess = max(excess, (@forward_at(strength, shift) - strength * @saturation - tangent).abs())
  }

  forward = Span.between(@forward_at(strength, low), @forward_at(strength, high))
  lead = Span.between(low - same_current, high - same_current)
  Swing { shift: Span.between(low, high), forward, lead, excess }
}

// Solves for the shift when the equivalent source moves by `push`. It's NaN if that fails.
fn Bias.shift(self, strength: F64, push: F64, start: F64) -> F64 {
  var shift = start
  for _ in 0..diode.max_steps {
    forward = @forward_at(strength, shift)
    extra = forward - @forward - (strength - 1.0) * @saturation
    step = (@stiffness(0.0) * shift + @impedance * extra - push) / @stiffness(forward)
    shift -= step
    if step.abs() < 1e-7 { return shift }
  }

  F64.nan()
}

fn Bias.forward_at(self, strength: F64, shift: F64) -> F64 {
  strength * @saturation * ((@volts + shift) * @junction.per_volt).exp()
}

// The conductance between the diode's ends at this forward current, as a multiple of the nominal.
pub fn Bias.stiffness(self, forward: F64) -> F64 {
  per_ampere = @impedance * @junction.per_volt
  max(1.0 - per_ampere * @forward, 0.0) + per_ampere * forward
}

// The most that a tangent at these forward currents sends, for each volt that it receives.
pub fn Bias.gain(self, forward: Span) -> F64 {
  below = (forward.low - @forward).abs() / @stiffness(forward.low)
  above = (forward.high - @forward).abs() / @stiffness(forward.high)
  max(below, above) * @junction.per_volt
}

// What a tangent sends by falling short of the curve, when the solution has this forward current
// and the guess is `miss` volts above it. It grows with the current, and with the miss either way.
pub fn Bias.shortfall(self, forward: F64, miss: F64) -> F64 {
  exponent = miss * @junction.per_volt
  growth = exponent.exp()

  // The exact formula would cancel to nothing for a tiny miss.
  share = if exponent.abs() < 0.01 {
    0.51 * exponent * exponent
  } else {
    1.0 - growth * (1.0 - exponent)
  }

  forward * share / @stiffness(forward * growth)
}

// A conducting diode's voltage follows the logarithm of its saturation current. With this bend,
// x / (1 + bend * x) follows ln(1 + x) closely, for every x up to `stray` either way.
pub fn bend(stray: F64) -> F64 { 1.0 / (1.0 + (1.0 - stray * stray).sqrt()) }

// The disturbance that the diode makes for each unit of x / (1 + bend * x), at these currents.
pub fn Bias.leverage(self, forward: Span) -> Span {
  (softest, stiffest) = (@stiffness(forward.low), @stiffness(forward.high))
  conducted = Span.between(forward.low / softest, forward.high / stiffest)
  leaked =
    Span.between(@saturation * (1.0 - @stray) / stiffest, @saturation * (1.0 + @stray) / softest)

  // The logarithm's slope against that curve is greatest at the two ends.
  curve = bend(@stray)
  misfit =
    Span.between(4.0 * curve * (1.0 - curve), (1.0 + curve * @stray).powi(2) / (1.0 + @stray))
  conducted.minus(leaked).times(misfit)
}
