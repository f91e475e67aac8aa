// Follows one site's voltage in its suspects, as the search goes from mix to mix.
//
// A small change of mix adds little to a voltage's error, and solving the copy takes the error away
// again. So far fewer verdicts are in doubt than if each mix were estimated afresh.
import ../design/design { GradeId, Mix }
import ../shortcuts/influence { Influence, Regrade }
import ../trial/variation { Lot }
import ./post { Post }
import ./shift { Doubt, Findings, Reading, Shift, lanes }

pub type Watch {
  pub readonly source: Frozen<Post>,
  suspects: List<u32>,

  // For each row of suspects, a reading for each corner, and their clearance.
  readings: List<Reading>,
  clearances: List<F32>,
}

// Follows the suspects of a complete post, starting in this mix.
pub simd fn Watch.new(influence: Influence, source: Frozen<Post>, mix: [GradeId]) -> Watch {
  rows = source.count.ceil_div(lanes)
  var made = Watch {
    source,
    suspects: source.suspects(0, source.lot.size),
    readings: List.filled(rows * source.corners.size, Reading {
      volts: [0.0; lanes],
      error: [0.0; lanes],
    }),
    clearances: List.filled(rows, F32(0)),
  }

  if rows == 0 { return made }

  start = Shift(influence, source, [])
  for row in 0..rows {
    start.reset(edit made.readings.chunk(row, source.corners.size))
  }

  made.follow(influence, influence.regrades_from_exact(mix))
  made
}

// About how much memory a watch on this post takes.
pub fn bytes(source: Post) -> Size { source.count * (4 + 8 * source.corners.size) }

pub fn Watch.rows(self) -> Size { @clearances.size }

pub simd fn Watch.follow(edit self, influence: Influence, regrades: [Regrade]) {
  if @suspects.is_empty() { return }
  change = Shift(influence, @source, regrades)
  for row, edit clearance in @clearances {
    edit readings = @readings.chunk(row, @source.corners.size)
    change.apply(@suspects[row * lanes..], edit readings)
    clearance = change.clearance(readings)
  }
}

// A long watch is read this many rows at a time, so that its doubts take little memory.
pub const rows_at_once = 256

// Adds to `found` what a shift would do to that many rows from `start` on, without following it.
pub simd fn Watch.preview(self, change: Shift, start: Size, edit found: Findings) {
  var moved = copy @readings.first_items(@source.corners.size)
  for row in start..min(start + rows_at_once, @rows()) {
    if @clearances[row] > change.reach { continue }
    for slot, edit reading in moved {
      known = @readings[row * @source.corners.size + slot]
      for k in 0..lanes {
        (reading.volts[k], reading.error[k]) = (known.volts[k], known.error[k])
      }
    }

    change.apply(@suspects[row * lanes..], edit moved)
    change.report(@suspects, row * lanes, moved, edit found)
  }
}

// Records a voltage that was solved for. Its row's clearance catches up at the next change.
pub fn Watch.correct(edit self, influence: Influence, doubt: Doubt, volts: F64, error: F32) {
  trend = influence.trend(doubt.corner, doubt.site)
  slot = @source.corners.find(doubt.corner) else panic("the doubt is this watch's own")
  edit reading = @readings[Int(doubt.index) / lanes * @source.corners.size + slot]
  deviation = F32(volts - trend.nominal)
  reading.volts[doubt.index % lanes] = deviation
  reading.error[doubt.index % lanes] =
    error + F32(trend.error) + 2.0 * F32.epsilon() * deviation.abs()
}
