// Measures how each part moves each test point, for a design whose bounds can't tell.
//
// It stands in for the bounds in the search, and nowhere else. What it finds comes from sample
// copies, so a scout that follows it may miscount a mix. That can change which mixes are proposed,
// but never a count in the report.
import parallel
import ../bounds/bounds
import ../design/design { Design, Mix, TestPoint }
import ../shortcuts/influence { Influence, Slope, Trend }
import ../shortcuts/single { Window }
import ../solvers/span { Span }
import ../trial/bench { Bench }
import ../trial/corner { Corner }
import ../trial/variation { CopyKey, Lot, Spread }

// Slopes are measured in this many ordinary copies, as well as in the most extreme ones.
const ordinary_copies = 32

// In each of those copies, a part is set to these shares of its widest stray.
const notches = [-1.0, -0.35, 0.35, 1.0]

// A slope is taken to vary this many times as much as it was seen to.
const caution = 2.0

// Builds only copies of this lot. Returns none if a nominal voltage is outside its limits, if a
// sample is unsolved, or if a number is too extreme for a scout's arithmetic.
pub fn measure(rig: Bench, lot: Lot) -> Influence? {
  if not rig.corners.all(corner => can_survey(corner)) { return none }
  var trends = List<List<Trend>>()
  for corner in 0..rig.corners.size { trends.push(try Survey(rig, corner).trends(lot)) }
  Influence(rig.circuit, rig.corners, trends)
}

fn can_survey(corner: Corner) -> Bool {
  (circuit, celsius) = (corner.circuit, corner.setting.celsius)
  nominal = corner.setting.nominal else return false
  circuit.test_points.all(point => point.allows(nominal[point.node]))
    and bounds.has_usual_drifts(circuit, celsius)
    and circuit.parts.all(part => circuit.widest_stray(part, celsius) <= bounds.max_stray)
}

// The survey of one corner. Its copies have the loosest grades, where slopes vary most.
type Survey { rig: read Bench, corner: Size, spreads: List<Spread>, strays: List<F64> }

fn Survey.new(rig: Bench, corner: Size) -> Survey {
  (circuit, celsius) = (rig.corners[corner].circuit, rig.corners[corner].setting.celsius)
  Survey {
    rig,
    corner,
    spreads: variation.spreads(circuit, loosest_mix(circuit, celsius), celsius),
    strays: circuit.parts.map(part => circuit.widest_stray(part, celsius)),
  }
}

fn loosest_mix(circuit: Design, celsius: F64) -> Mix {
  circuit.parts.map(part => {
    circuit.alternatives(part.grade).max_by(id => circuit.grades[id].stray(celsius))
      else panic("a grade is in its own family")
  })
}

// Returns one for each test point.
fn Survey.trends(self, lot: Lot) -> List<Trend>? {
  var keys = Lot { ..lot, size: min(lot.size, ordinary_copies) }.keys(), finalists = List<CopyKey>()
  for found in parallel.map(lot.pieces(), piece => @extreme_copies(piece.keys())) {
    finalists.extend(try found)
  }

  for key in try @extreme_copies(finalists) { keys.push_unique(key) }
  seen = try @rig.readings(@corner, @spreads, keys)
  if not seen.flatten().all(volts => volts.abs() < bounds.max_volts) { return none }

  var slopes = List.filled(seen.size, List<Slope>())
  parts = List.filled_by(@strays.size, part => Size(part))
  for by_point in parallel.map(parts, part => @slopes_against(part, keys)) {
    for point, slope in try by_point { slopes[point].push(slope) }
  }

  points = @rig.corners[@corner].circuit.test_points
  List.filled_by(points.size, index => @trend(points[index], slopes[index], seen[index]))
}

// The copies that have the lowest and the highest voltage at each test point.
fn Survey.extreme_copies(self, keys: [CopyKey]) -> List<CopyKey>? {
  var extremes = List<CopyKey>()
  for by_copy in try @rig.readings(@corner, @spreads, keys) {
    for sign in [1.0, -1.0] {
      extremes.push(keys[by_copy.find_min_by(volts => sign * volts) else panic("there's a copy")])
    }
  }

  extremes
}

// Returns each test point's slope against one part.
fn Survey.slopes_against(self, part: Size, keys: [CopyKey]) -> List<Slope>? {
  (points, stray) = (@rig.corners[@corner].circuit.test_points.size, @strays[part])
  if stray == 0.0 {
    return List.filled(points, Slope { center: 0.0, radius: 0.0, bend: 0.0 })
  }

  var by_notch = List<List<List<F64>>>(), pinned = copy @spreads
  for notch in notches {
    nominal = @spreads[part].nominal * (1.0 + notch * stray)
    pinned[part] = Spread { ..@spreads[part], nominal, tolerance: 0.0, drift: 0.0 }
    by_notch.push(try @rig.readings(@corner, pinned, keys))
  }

  List.filled_by(points, point => {
    rises = List.filled_by(notches.size - 1, gap => {
      List.filled_by(keys.size, at => by_notch[gap + 1][point][at] - by_notch[gap][point][at])
    })

    fit_slope(rises, stray)
  })
}

// For each gap between two notches, `rises` has each copy's change of voltage.
fn fit_slope(rises: [List<F64>], stray: F64) -> Slope {
  bend = fit_bend(rises, stray)
  effects = notches.map(notch => notch * stray / (1.0 + bend * notch * stray))
  var seen = Span { low: F64.infinity(), high: -F64.infinity() }
  for gap, by_copy in rises {
    run = effects[gap + 1] - effects[gap]
    for volts in by_copy { seen = seen.join(Span.around(volts / run, 0.0)) }
  }

  Slope.of(Span.around(seen.center(), caution * seen.radius()), bend)
}

// An effect is as steep as 1 / (1 + bend * x)^2, so the first gap and the last one show the bend.
fn fit_bend(rises: [List<F64>], stray: F64) -> F64 {
  roots = rises.map(by_copy => by_copy.sum(volts => volts.abs()).sqrt())
  (first, last) = (roots[0], roots[roots.size - 1])
  middle_of_last = stray * notches.last_items(2).sum() / 2.0
  if first > last { min((first - last) / (first + last) / middle_of_last, 1.0) } else { 0.0 }
}

// A limit may be so close, or the slopes so vague, that nearly every copy would be in doubt. Such a
// limit is waived if no copy broke it even in the loosest grades. `seen` includes the extremes.
fn Survey.trend(self, point: TestPoint, slopes: [Slope], seen: [F64]) -> Trend {
  var doubt = design.slack_volts
  for part, slope in slopes { doubt += F64(slope.radius) * @strays[part] }

  nominal = @rig.corners[@corner].setting.start[point.node]
  (low, high) = (point.low - design.slack_volts, point.high + design.slack_volts)
  var limits = Window { low: F32(low - nominal), high: F32(high - nominal) }
  if nominal - low < 2.0 * doubt and seen.all(volts => volts >= low) {
    limits.low = single.unlimited.low
  }

  if high - nominal < 2.0 * doubt and seen.all(volts => volts <= high) {
    limits.high = single.unlimited.high
  }

  Trend { node: point.node, nominal, limits, error: 0.0, slopes }
}
