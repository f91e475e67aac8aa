// Why rounding a limit to single precision can't turn a clear call into a wrong one.
part of recipe

proof fn one_limit(gauge: Gauge, limit: F64, rough: F32, volts: F64) {
  require 0.0 <= gauge.error < F32.infinity(), gauge.covers(rough, volts), not limit.is_nan()

  spec below = narrow(limit) - rough
  spec above = rough - narrow(limit)
  claim not below.is_nan() and not above.is_nan()
  claim if below > gauge.error or above < -gauge.error { limit - volts > 1e-9 }
  claim if above > gauge.error or below < -gauge.error { volts - limit > 1e-9 }

  if limit.abs() <= 1e7 {
    prove narrow(limit).abs() <= 2e7
    narrowing_is_close(limit)
    if gauge.error <= 1e8 {
      true_gap(narrow(limit), rough, gauge.error)
      true_gap(rough, narrow(limit), gauge.error)
      spare_is_enough(limit, F64(narrow(limit)), F64(rough), F64(gauge.error), volts)
    }
  } else {
    far_limit(limit, rough, volts)
  }
}

proof fn far_limit(limit: F64, rough: F32, volts: F64) {
  require limit.abs() > 1e7, rough.abs() <= 1e6, volts.abs() <= 1e6
  claim if narrow(limit) - rough > 0.0 { limit - volts > 1e-9 }
  claim if rough - narrow(limit) > 0.0 { volts - limit > 1e-9 }
}

proof fn narrowing_is_close(limit: F64) {
  require limit.abs() <= 1e7
  claim (F64(narrow(limit)) - limit).abs() <= 7e-8 * F64(narrow(limit)).abs() + 1e-20
}

proof fn true_gap(higher: F32, lower: F32, error: F32) {
  require higher.abs() <= 2e7, lower.abs() <= 2e7, 0.0 <= error <= 1e8
  claim if higher - lower > error { F64(higher) - F64(lower) >= F64(error) }
}

proof fn spare_is_enough(limit: F64, narrowed: F64, rough: F64, error: F64, volts: F64) {
  require limit.abs() <= 1e7, narrowed.abs() <= 2e7, rough.abs() <= 1e6, volts.abs() <= 1e6
  require 0.0 <= error <= 1e8, (narrowed - limit).abs() <= 7e-8 * narrowed.abs() + 1e-20
  require (rough - volts).abs() <= error - (2e-9 + 1e-7 * (rough.abs() + error))
  claim if narrowed - rough >= error { limit - volts > 1e-9 } by {
    cases narrowed >= 0.0, rough >= 0.0, rough - volts >= 0.0, narrowed - limit >= 0.0
  }

  claim if rough - narrowed >= error { volts - limit > 1e-9 } by {
    cases narrowed >= 0.0, rough >= 0.0, rough - volts >= 0.0, narrowed - limit >= 0.0
  }
}
