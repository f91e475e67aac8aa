// What the quick solver's verdicts mean, and when they're right. None of this is built.
part of quick

// One copy's voltage at each gauge, after its step in one corner.
spec fn readings(
  recipe: Recipe,
  mix: [GradeId],
  keys: [CopyKey],
  corner: Int,
  index: Int,
) -> [F32] {
  batch = replayed(recipe, mix, keys, index / lanes, corner + 1) else return []
  batch.readings(recipe, gauges_at(recipe, corner), index % lanes)
}

spec fn gauges_at(recipe: Recipe, corner: Int) -> [Gauge] {
  if recipe.corners.get(corner) is some(known) { known.gauges } else { [] }
}

pub spec fn call_on(
  recipe: Recipe,
  mix: [GradeId],
  keys: [CopyKey],
  corner: Int,
  index: Int,
) -> Verdict {
  opaque
  call(gauges_at(recipe, corner), readings(recipe, mix, keys, corner, index))
}

// A copy is left unsolved unless its voltages are clear of the limits by more than their errors.
spec fn call(gauges: [Gauge], rough: [F32]) -> Verdict {
  opaque
  if not may_be_within(gauges, rough) { return :failed }
  if is_well_within(gauges, rough) { :passed } else { :unsolved }
}

spec fn is_well_within(gauges: [Gauge], rough: [F32]) -> Bool {
  every point, gauge in gauges {
    rough.get(point) is some(volts) and gauge.limits.excess(volts) < -gauge.error
  }
}

spec fn may_be_within(gauges: [Gauge], rough: [F32]) -> Bool {
  every point, gauge in gauges {
    rough.get(point) is some(volts) and not (gauge.limits.excess(volts) > gauge.error)
  }
}

// Says that one copy's step is within each gauge's error of these voltages at the nodes.
pub spec fn is_close(
  recipe: Recipe,
  mix: [GradeId],
  keys: [CopyKey],
  corner: Int,
  index: Int,
  solution: [F64],
) -> Bool {
  every point, gauge in gauges_at(recipe, corner) {
    readings(recipe, mix, keys, corner, index).get(point) is some(rough)
      and solution.get(gauge.node) is some(volts)
      and gauge.covers(rough, volts)
  }
}

// If the step is that close, a call is the verdict of the design's own test points and limits.
pub proof fn calls_are_right(
  recipe: Recipe,
  mix: [GradeId],
  keys: [CopyKey],
  corner: Int,
  index: Int,
  points: [TestPoint],
  solution: [F64],
) {
  require recipe.corners.get(corner) is some(known) and known.is_for(points)
  require is_close(recipe, mix, keys, corner, index, solution)

  spec called = call_on(recipe, mix, keys, corner, index)
  claim called is :unsolved or (called is :passed) == model.keeps_limits(points, solution)

  (gauges, rough) = (gauges_at(recipe, corner), readings(recipe, mix, keys, corner, index))
  prove every at, point in points {
    excess = gauges[at].limits.excess(rough[at])
    solution.get(point.node) is some(volts)
      and not (if point.is_kept_by(volts) {
        excess > gauges[at].error
      } else {
        excess < -gauges[at].error
      })
  } by {
    clear_calls_are_right(gauges[at], point, rough[at], solution[point.node])
  }
}
