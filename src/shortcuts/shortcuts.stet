// Turns a design's bounds into the two things that save solving copies in full.
import parallel
import ../bounds/bounds { Bounds }
import ../design/design { Design, TestPoint }
import ../solvers/climate { Climate }
import ../solvers/network { Network }
import ../solvers/plan { Plan }
import ../trial/corner { Corner }
import ../trial/variation { Lot }
import ./influence { Influence, Trend }
import ./quick
import ./recipe { Gauge, QuickCorner, Recipe }
import ./single

pub data Shortcuts {
  recipe: Recipe,        // for the quick solver
  influence: Influence,  // for the scout, and for blame
}

// Returns none if the design has no bounds in some corner.
pub fn Shortcuts.of(
  circuit: Design,
  wiring: Network,
  steps: Plan,
  corners: [Corner],
) -> Shortcuts? {
  claim if result is some(found) { found.recipe.is_for(corners) }

  studies = parallel.map(corners, corner => study(corner.circuit, wiring, steps, corner.setting))
  var quick_corners = List<QuickCorner>(), trends = List<List<Trend>>()
  for studied in take studies {
    (corner, by_point) = try studied
    quick_corners.push(corner)
    trends.push(by_point)
  }

  Shortcuts {
    recipe: Recipe(circuit, wiring, steps, quick_corners),
    influence: Influence(circuit, corners, trends),
  }
}

// The same, but also none if the quick solver can't call any copy, as when a pull-up sits at its
// limit.
pub fn Shortcuts.if_useful(
  circuit: Design,
  wiring: Network,
  steps: Plan,
  corners: [Corner],
) -> Shortcuts? {
  claim if result is some(found) { found.recipe.is_for(corners) }

  made = try Shortcuts.of(circuit, wiring, steps, corners)
  keys = Lot { seed: 0, first: 0, size: 32 }.keys()
  sample = quick.verdicts(made.recipe, circuit.listed_mix(), keys)
  if sample.flatten().all(verdict => verdict is :unsolved) { none } else { made }
}

fn study(
  circuit: Design,
  wiring: Network,
  steps: Plan,
  setting: Climate,
) -> (QuickCorner, List<Trend>)? {
  claim if result is some((corner, _)) { corner.is_for(circuit.test_points) }

  known = try Bounds.of(circuit, wiring, steps, setting)
  var corner = QuickCorner(circuit, steps, setting, known)
  if not corner.gauges.all(gauge => gauge.error >= 0.0) { return none }
  var trends = try influence.bounded_trends(circuit, known)
  waive_limits(circuit.test_points, known, edit corner.gauges, edit trends)
  (corner, trends)
}

// A pull-up whose switch is open sits right at its limit, where neither the quick solver nor the
// search could call any copy. But no part can move it, so they needn't check it at all.
fn waive_limits(points: [TestPoint], known: Bounds, edit made: [Gauge], edit trends: [Trend]) {
  require made.size == points.size
  claim every index, gauge in old made {
    if gauge.is_for(points[index]) { made[index].is_for(points[index]) }
  }

  if not made.any(gauge => is_too_close(gauge, known)) { return }
  ranges = known.ranges()
  for index, point in points {
    range = ranges[point.node]
    if is_too_close(made[index], known) and point.allows(range.low) and point.allows(range.high) {
      made[index] = Gauge { ..made[index], limits: single.unlimited, waiver: range }
      trends[index].limits = single.unlimited
    }
  }
}

// Says that even a copy with the nominal voltage might not be called a pass.
fn is_too_close(gauge: Gauge, known: Bounds) -> Bool {
  gauge.limits.excess(F32(known.nominal[gauge.node])) >= -2.0 * gauge.error
}
