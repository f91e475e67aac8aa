// What a change of mix does to one site's voltage, in a row of copies.
//
// Each voltage is known to within an error. A change of grade moves the voltage by the part's
// slope, and adds to the error.
import masks
import ../design/design { GradeId }
import ../shortcuts/influence { Influence, Regrade, Slope }
import ../shortcuts/single { Scatter, Window }
import ../trial/variation { Lot }
import ./post { Post }

pub const lanes = 16

type Row = [F32; lanes]

// Voltages in one corner, less the nominal one.
pub data Reading { volts: Row, error: Row }

// A copy, by its position in the lot, whose weighted voltage is at least `depth` beyond a limit.
pub data Failure { position: u32, site: u32, depth: F32 }

// A voltage that may be on either side of a limit. `index` is its copy's place among the suspects.
pub data Doubt { position: u32, index: u32, site: u32, corner: u32, error: F32 }

// A copy's doubts at one site are next to each other.
pub data Findings { failures: List<Failure> = [], doubts: List<Doubt> = [] }

pub type Shift {
  lot: Lot,
  site: Size,
  corners: List<SiteCorner>,
  changes: List<Change> = [],
  slopes: List<Slope> = [],  // for each change, one for each corner

  // Parts that barely matter aren't among the changes, and only add this to every weighted error.
  blur: F32 = 0.0,

  // No weighted voltage moves by more than this.
  pub readonly reach: F32,
}

// The site's test point in the corner at this position.
data SiteCorner { index: u32, degrees: F32, limits: Window, error: F32, weight: F32 }
data Change { part: Size, from: Scatter, to: Scatter }

// A part is blurred if it moves a voltage by less than these shares of the average part in the
// shift, or of the room between the nominal voltage and a limit.
const faint_beside_others: F32 = 0.1
const faint_beside_room: F32 = 0.0003

pub fn Shift.new(influence: Influence, source: Post, regrades: [Regrade]) -> Shift {
  site = source.site
  var made = Shift {
    lot: source.lot,
    site,
    corners: source.corners.map(index => {
      trend = influence.trend(index, site)
      SiteCorner {
        index: u32(index),
        degrees: influence.degrees[index],
        limits: trend.limits,
        error: F32(trend.error),
        weight: trend.weight,
      }
    }),
    reach: regrades.sum(one => influence.steepest[one.part][site] * one.distance),
  }

  average = made.reach / F32(regrades.size + 1)
  faint = max(faint_beside_others * average, faint_beside_room * influence.rooms[site])
  for one in regrades {
    steepness = influence.steepest[one.part][site]
    if steepness * one.distance <= faint {
      made.blur += steepness * one.distance
      continue
    }

    made.changes.push(Change {
      part: one.part,
      from: influence.grades[one.from],
      to: influence.grades[one.to],
    })

    for index in source.corners {
      made.slopes.push(influence.trend(index, site).slopes[one.part])
    }

    // Both of the part's values are rounded.
    for grade in [one.from, one.to] {
      made.blur += 1e-6 * steepness * influence.distance(design.exact, grade)
    }
  }

  made
}

// Sets a row's readings, one for each corner, to those of copies whose parts are all exact.
pub inline fn Shift.reset(self, edit readings: [Reading]) {
  for slot, edit reading in readings {
    error = @corners[slot].error
    for k in 0..lanes { (reading.volts[k], reading.error[k]) = (0.0, error) }
  }
}

// Shifts the readings of the row of copies that `positions` starts with.
pub inline fn Shift.apply(self, positions: [u32], edit readings: [Reading]) {
  for slot, edit reading in readings {
    blur = @blur / @corners[slot].weight
    for k in 0..lanes { reading.error[k] += blur }
  }

  if @changes.is_empty() { return }
  row = variation.fill_lanes<u32, lanes>(positions)
  var keys = [u64(0); lanes], errors: Row = [0.0; lanes], drifts: Row = [0.0; lanes]
  for k in 0..lanes { keys[k] = @lot.key(row[k]) }
  for index, change in @changes {
    for k in 0..lanes {
      (errors[k], drifts[k]) = variation.rough_draw(keys[k], change.part)
    }

    for slot, edit reading in readings {
      (degrees, slope) = (@corners[slot].degrees, @slopes[index * @corners.size + slot])
      for k in 0..lanes {
        from = change.from.fraction(errors[k], drifts[k] * degrees)
        to = change.to.fraction(errors[k], drifts[k] * degrees)
        effect = (to - from) / (slope.bend.mul_add(from, 1.0) * slope.bend.mul_add(to, 1.0))
        volts = slope.center.mul_add(effect, reading.volts[k])
        rounded = (2.0 * F32.epsilon()).mul_add(volts.abs(), reading.error[k])
        reading.volts[k] = volts
        reading.error[k] = slope.radius.mul_add(effect.abs(), rounded)
      }
    }
  }
}

// For a shift from exact parts, returns what's known of these copies after it.
pub simd fn Shift.estimate(self, positions: [u32]) -> Findings {
  var found = Findings {}
  var readings = List.filled(@corners.size, Reading { volts: [0.0; lanes], error: [0.0; lanes] })
  for first in 0..positions.size by lanes {
    @reset(edit readings)
    @apply(positions[first..], edit readings)
    @report(positions, first, readings, edit found)
  }

  found
}

// The least and the most that each copy's worst weighted voltage can be beyond a limit.
inline fn Shift.excess(self, readings: [Reading]) -> (Row, Row) {
  var least: Row = [F32.min_value(); lanes], most: Row = [F32.min_value(); lanes]
  for slot, reading in readings {
    (limits, weight) = (@corners[slot].limits, @corners[slot].weight)
    for k in 0..lanes {
      excess = limits.excess(reading.volts[k])
      least[k] = greater(least[k], weight * (excess - reading.error[k]))
      most[k] = greater(most[k], weight * (excess + reading.error[k]))
    }
  }

  (least, most)
}

// How far all of a row's voltages are sure to be within their limits, or 0 if they aren't.
pub inline fn Shift.clearance(self, readings: [Reading]) -> F32 {
  (_, most) = @excess(readings)

  // Floats that aren't negative sort as their bits do, and a minimum of integers is vectorized.
  var clearance = u32.max_value()
  for k in 0..lanes { clearance = min(clearance, greater(-most[k], 0.0).bits()) }
  F32.from_bits(clearance)
}

// Adds to `found` the failures and the doubts in the row of copies that starts at `first`.
pub inline fn Shift.report(
  self,
  positions: [u32],
  first: Size,
  readings: [Reading],
  edit found: Findings,
) {
  (least, most) = @excess(readings)
  var open = u64(masks.bitmask_x16(k => most[k] >= 0.0))
  while open != 0 {
    lane = masks.first_set_bit(open)
    open = masks.clear_first_set_bit(open)
    position = positions.get(first + lane) else return
    if least[lane] > 0.0 {
      found.failures.push(Failure { position, site: u32(@site), depth: least[lane] })
      continue
    }

    for slot, corner in @corners {
      (index, error) = (u32(first + lane), readings[slot].error[lane])
      if corner.limits.excess(readings[slot].volts[lane]) + error < 0.0 { continue }
      found.doubts.push(Doubt { position, index, site: u32(@site), corner: corner.index, error })
    }
  }
}

// Unlike `max`, this is one instruction.
inline fn greater(first: F32, second: F32) -> F32 {
  if first > second { first } else { second }
}
