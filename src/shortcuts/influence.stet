// How far a change of grade can move each test point. That holds in any copy if its trends come
// from bounds. If they come from a survey, it's only likely to.
import ../bounds/bounds { Bounds }
import ../design/design { Design, GradeId, Node }
import ../solvers/span { Span }
import ../trial/corner { Corner }
import ./single { Scatter, Window }
import ./sites { Sites }

// A voltage moves by `center`, give or take `radius`, for each unit of a part's effect. A part
// that's off by the fraction x has the effect x / (1 + bend * x).
pub data Slope { center: F32, radius: F32, bend: F32 }

pub fn Slope.of(span: Span, bend: F64) -> Slope {
  Slope {
    center: F32(span.center()),

    // The extra covers rounding, here and where slopes are used.
    radius: F32(span.radius() + 0.001 * span.largest() + 1e-20),
    bend: F32(bend),
  }
}

// One test point in one corner.
pub data Trend {
  node: Node,
  nominal: F64,
  limits: Window,       // less the nominal voltage
  error: F64,           // More than the full solvers can be off.
  slopes: List<Slope>,  // for each part

  // What one of its volts counts for at its site. Reaches, depths and clearances are in those
  // units.
  weight: F32 = 1.0,
}

// Returns one for each test point.
pub fn bounded_trends(circuit: Design, known: Bounds) -> List<Trend>? {
  bends = known.bends()

  // The full solvers arrange their sums in another way, so this allows them 1,000 times as much.
  rounded = known.rounding_errors(1000.0 * F64.epsilon(), 0.0)
  var found = List<Trend>()
  for point in circuit.test_points {
    spans = try known.slopes(point.node)
    slopes = List.filled_by(spans.size, part => Slope.of(spans[part], bends[part]))
    error = known.settling_error() + rounded[point.node]
    nominal = known.nominal[point.node]
    limits = Window { low: F32(point.low - nominal), high: F32(point.high - nominal) }
    found.push(Trend { node: point.node, nominal, limits, error, slopes })
  }

  found
}

pub type Influence {
  // For each corner, and each of its test points.
  pub readonly trends: List<List<Trend>>,
  pub readonly sites: Sites,

  // For each part, and each site, the most weighted volts for each unit of the fraction it's off
  // by.
  pub readonly steepest: List<List<F32>>,

  // For each site, the least room between its nominal voltage and a limit.
  pub readonly rooms: List<F32>,

  pub readonly degrees: List<F32>,  // for each corner, above room temperature
  pub readonly grades: List<Scatter>,
  pub readonly families: List<List<GradeId>>,  // for each grade, all those in its family

  // Each grade's tolerance, and its drift at the harshest temperature.
  extremes: List<(F32, F32)>,
}

pub fn Influence.new(
  circuit: Design,
  corners: [Corner],
  take unweighted: List<List<Trend>>,
) -> Influence {
  var by_corner = unweighted
  grouped = Sites(by_corner.map(by_point => by_point.map(trend => trend.node)))
  rooms = least_rooms(by_corner, grouped, 0, by_corner.size)
  for first in 0..by_corner.size by circuit.temperatures.size {
    end = min(first + circuit.temperatures.size, by_corner.size)
    own_rooms = least_rooms(by_corner, grouped, first, end)
    for corner in first..end {
      for point, site in grouped.of_points[corner] {
        by_corner[corner][point].weight = weight(own_rooms[site], rooms[site])
      }
    }
  }

  swing = circuit.widest_swing()
  steepest = List.filled_by(circuit.parts.size, part => {
    stray = F32(circuit.widest_stray(circuit.parts[part], design.room_temperature + swing))
    var most = List.filled(grouped.count, F32(0))
    for corner, by_point in by_corner {
      for point, site in grouped.of_points[corner] {
        trend = by_point[point]
        most[site] = max(most[site], trend.weight * trend.slopes[part].steepest(stray))
      }
    }

    most
  })

  Influence {
    trends: by_corner,
    sites: grouped,
    steepest,
    rooms,
    degrees: corners.map(corner => single.degrees_above_room(corner.setting.celsius)),
    grades: circuit.grades.map(grade => Scatter.of(grade)),
    families: List.filled_by(circuit.grades.size, grade => circuit.alternatives(grade)),
    extremes: circuit.grades.map(grade => (F32(grade.tolerance), F32(grade.drift * swing))),
  }
}

// For each site, the least room that it has in the corners from `first` up to `end`.
fn least_rooms(by_corner: [List<Trend>], grouped: Sites, first: Size, end: Size) -> List<F32> {
  var rooms = List.filled(grouped.count, F32.infinity())
  for corner in first..end {
    for point, site in grouped.of_points[corner] {
      rooms[site] = min(rooms[site], -by_corner[corner][point].limits.excess(0.0))
    }
  }

  rooms
}

// Weighs a condition so that it has as much room as the tightest one at its site. Otherwise one
// with large voltages would leave every verdict in doubt in one with small ones. Any positive
// weight gives the same counts.
fn weight(room: F32, least_room: F32) -> F32 {
  if 0.0 < least_room < room { max(least_room / room, 1e-6) } else { 1.0 }
}

// The corner has to have a test point at the site.
pub inline fn Influence.trend(self, corner: Size, site: Size) -> read Trend {
  @trends[corner][@sites.point(corner, site)]
}

fn Slope.steepest(self, stray: F32) -> F32 {
  (@center.abs() + @radius) / (1.0 - @bend * stray).powi(2)
}

// The most that a part's value changes between two grades, as a fraction of its nominal value.
pub fn Influence.distance(self, from: GradeId, to: GradeId) -> F32 {
  ((tolerance, drift), (new_tolerance, new_drift)) = (@extremes[from], @extremes[to])

  // A term is rounded up to eight times, by half an epsilon, and is at most twice its two numbers.
  rounding = 8.0 * F32.epsilon() * (tolerance + drift + new_tolerance + new_drift)
  (new_tolerance - tolerance).abs() * (1.0 + new_drift)
    + (new_drift - drift).abs() * (1.0 + tolerance)
    + rounding
}

// One difference between two mixes.
pub data Regrade { part: Size, from: GradeId, to: GradeId, distance: F32 }

pub simd fn Influence.regrades(self, before: [GradeId], after: [GradeId]) -> List<Regrade> {
  require before.size == after.size

  var found = List<Regrade>()
  for first in 0..before.size by 8 {
    // Most of two mixes is the same, and a row of eight is compared at once.
    end = min(first + 8, before.size)
    if end == first + 8 {
      (old_row, new_row) = (before[first..first + 8], after[first..first + 8])
      var difference = 0
      for k in 0..8 { difference |= old_row[k] ^ new_row[k] }
      if difference == 0 { continue }
    }

    for part in first..end {
      (from, to) = (before[part], after[part])
      if from != to {
        found.push(Regrade { part, from, to, distance: @distance(from, to) })
      }
    }
  }

  found
}

pub fn Influence.regrades_from_exact(self, mix: [GradeId]) -> List<Regrade> {
  @regrades(List.filled(mix.size, design.exact), mix)
}

// The most that these changes move each site.
pub fn Influence.reaches(self, regrades: [Regrade]) -> List<F32> {
  var reaches = List.filled(@rooms.size, F32(0))
  for one in regrades {
    steepest = @steepest[one.part][..reaches.size]
    for site, edit reach in reaches { reach += steepest[site] * one.distance }
  }

  reaches
}
