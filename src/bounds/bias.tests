// Checks each of a diode's bounds against the circuit that it stands for.

type Share = Int where 0 <= it <= 10

// A diode that carries 1 mA at 0.6 V, fed through this many ohms.
fn fed_through(ohms: F64, stray: F64) -> Bias {
  junction = Junction {
    part: 0,
    anode: 1,
    cathode: 0,
    saturation_scale: 1.0,
    per_volt: 40.0,
    onset: 0.0,
    knee: 1.0,
    longest_climb: 0.05,
    ceiling: 2.0,
    settled_step: 1e-6,
  }

  impedance = 1.0 / (1.0 / ohms + 0.04)
  Bias { junction, volts: 0.6, saturation: 0.001 * (-24.0).exp(), forward: 0.001, impedance, stray }
}

// Finds its shift by bisection, when the source behind those ohms moves by `moved`.
fn true_shift(ohms: F64, strength: F64, moved: F64) -> F64 {
  var low = -10.0, high = 1.0
  for _ in 0..60 {
    shift = (low + high) / 2.0
    is_too_high = 0.001 * (strength * (40.0 * shift).exp() - 1.0) > (moved - shift) / ohms
    if is_too_high { high = shift } else { low = shift }
  }

  low
}

test "a swing holds all that the diode can do" {
  (ohms, stray, received) = (each(1.0, 30.0, 1e4), each(0.05, 0.6), each(0.0, 0.002, 0.015))
  one = fed_through(ohms, stray)
  found = one.swing(received)
  for push in -10..=10 {
    for strength in [1.0 - stray, 1.0, 1.0 + stray] {
      shift = true_shift(ohms, strength, F64(push) / 10.0 * received * ohms / one.impedance)
      forward = 0.001 * strength * (40.0 * shift).exp()
      expect found.shift.low - 1e-9 <= shift <= found.shift.high + 1e-9
      expect found.forward.low - 1e-10 <= forward <= found.forward.high + 1e-10
      expect found.lead.low - 1e-9 <= shift + strength.ln() / 40.0 <= found.lead.high + 1e-9
      expect (forward - 0.001 * (1.0 + 40.0 * shift)).abs() <= found.excess + 1e-10
    }
  }
}

test "no tangent in a span sends more than the gain" (share: Share) {
  (ohms, forward) =
    (each(1.0, 30.0, 1e4), each(Span.between(1e-4, 1.1e-3), Span.between(9e-4, 5e-3)))
  one = fed_through(ohms, 0.0)
  slope = 40.0 * (forward.low + F64(share) / 10.0 * (forward.high - forward.low))
  volts = 1.0 / one.impedance / (1.0 / ohms + slope)
  expect ((slope - 0.04) * volts).abs() <= one.gain(forward) * (1.0 + 1e-9)
}

test "the shortfall covers what one Newton step leaves" {
  (ohms, miss) = (each(1.0, 30.0, 1e4), each(1.0, -1.0) * each(1e-5, 2e-4, 3e-4, 0.01, 0.1))
  one = fed_through(ohms, 0.0)
  residual = 0.001 * (40.0 * miss).expm1() + miss / ohms
  left = miss - residual / (0.04 * (40.0 * miss).exp() + 1.0 / ohms)
  expect left.abs() <= one.impedance * one.shortfall(0.001, miss) * (1.0 + 1e-9)
}
