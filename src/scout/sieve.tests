import ../design/design { Design }
import ../design/parser
import ../samples
import ../shortcuts/single { Scatter }
import ../trial/bench { Bench }

fn suspects_at_any_point(rig: Bench, envelope: [GradeId], lot: Lot) -> Set<u32>? {
  influence = try rig.shortcuts?.influence
  var found = Set<u32>()
  for site in 0..influence.sites.count {
    found.extend(Sieve(influence, site, envelope).suspects(lot))
  }

  found
}

test "a copy that fails in any mix within the envelope is a suspect" (seed: u64, tightened: u16) {
  rig = Bench(samples.realistic(seed))
  (envelope, lot) = (samples.any_mix(rig.circuit, seed), Lot { seed, first: 3, size: 100 })
  found = suspects_at_any_point(rig, envelope, lot) else return
  tighter = List.filled_by(envelope.size, part => {
    if ((tightened >> (part % 16)) & 1) == 1 { design.exact } else { envelope[part] }
  })

  for mix in [envelope, tighter] {
    for position, verdict in rig.overall_verdicts(mix, lot.keys()) {
      expect verdict is :passed or found.has(u32(position))
    }
  }
}

test "a copy of a harsh circuit that fails within the envelope is a suspect" (first: u64) {
  for seed in samples.seeds_from(first, 10) {
    rig = Bench(samples.harsh(seed))
    (envelope, lot) = (rig.circuit.listed_mix(), Lot { seed, first: 0, size: 128 })
    found = suspects_at_any_point(rig, envelope, lot) else continue
    for mix in [envelope, design.regraded(envelope, 0, design.exact)] {
      for position, verdict in rig.overall_verdicts(mix, lot.keys()) {
        expect verdict is :passed or found.has(u32(position))
      }
    }
  }
}

test "most copies of the example aren't suspects" {
  rig = Bench(parser.parse(samples.sensor_bias))
  found = suspects_at_any_point(rig, rig.circuit.listed_mix(), Lot { seed: 1, first: 0, size: 500 })
  expect found is some(suspects) and 0 < suspects.size < 150
}

// The most that a part with these draws moves the voltage outward, by its slope.
fn harm(slope: Slope, grade: Scatter, degrees: F32, outward: F32, error: F32, drift: F32) -> F32 {
  fraction = (1.0 + F64(grade.tolerance * error)) * (1.0 + F64(grade.drift * degrees * drift)) - 1.0
  effect = F32(fraction / (1.0 + F64(slope.bend) * fraction))
  outward * slope.center * effect + slope.radius * effect.abs()
}

fn Push.with_draws(self, error: F32, drift: F32) -> F32 {
  size = max(if @side == 0 { error } else { -error }, 0.0)
  @linear * size
    + @square * size * size
    + @drift * max(if @drift_side == 0 { drift } else { -drift }, 0.0)
}

// What the parts can do beyond their pushes has to have been taken out of the room.
test "a limit's pushes cover all that the slopes allow" (first: u64, is_high: Bool) {
  outward: F32 = if is_high { 1.0 } else { -1.0 }
  draws = [F32(-1), -0.5, 0.0, 0.5, 1.0]
  for seed in samples.seeds_from(first, 10) {
    rig = Bench(samples.harsh(seed))
    influence = rig.shortcuts?.influence else continue
    (mix, trend) = (rig.circuit.listed_mix(), influence.trends[0][0])
    limit = Limit(influence, 0, 0, outward, mix)
    var uncovered = F32(trend.error)
    for part, push in limit.pushes {
      shortfalls = draws.flat_map(error => draws.map(drift => {
        most = harm(
          trend.slopes[part],
          influence.grades[mix[part]],
          influence.degrees[0],
          outward,
          error,
          drift,
        )
        0.9999 * most - push.with_draws(error, drift)  // A slope has a thousandth to spare.
      }))

      uncovered += shortfalls.max() else panic("there are draws")
    }

    expect limit.room + uncovered <= if is_high { trend.limits.high } else { -trend.limits.low }
  }
}

test "a pass takes the parts that it neglects out of the room" {
  pushes = [F32(0.125), 2.0, 0.0625].map(linear => Push {
    linear,
    square: 0.0,
    drift: 0.0,
    side: 0,
    drift_side: 0,
  })

  pass = Pass([Limit { room: 1.0, pushes }], 0.3)
  expect pass.parts == [1] and pass.limits[0].room == 0.8125
}

test "a tiny room leaves out the full solvers' error" {
  rig = Bench(parser.parse(samples.sensor_bias + "\nvoltage Z tiny 0 0\npoint tiny -1u 1u"))
  influence = rig.shortcuts?.influence else panic("it has bounds")
  point = rig.circuit.test_points.size - 1
  limit = Limit(influence, point, 0, 1.0, rig.circuit.listed_mix())
  expect F64(limit.room) <= 1e-6 - influence.trends[0][point].error
}
