// Follows one test point's voltage in its suspects, as the search goes from mix to mix.
//
// A small change of mix adds little to a voltage's error, and solving the copy takes the error away
// again. So far fewer verdicts are in doubt than if each mix were estimated afresh.
import ./design { GradeId, Mix }
import ./influence { Regrade }
import ./post { Post }
import ./recipe { Recipe }
import ./shift { Doubt, Findings, Reading, Shift, lanes }
import ./variation { Lot }

pub type Watch {
  lot: Lot,
  point: Size,
  seasons: List<Size>,
  pub readonly envelope: Mix,
  suspects: List<u32>,

  // For each row of suspects, a reading for each season, and their clearance.
  readings: List<Reading>,
  clearances: List<F32>,
}

// Follows the suspects of a complete post, starting in this mix.
pub simd fn Watch.new(guide: Recipe, source: Post, mix: [GradeId]) -> Watch {
  rows = source.suspects.size.ceil_div(lanes)
  var made = Watch {
    lot: source.lot,
    point: source.point,
    seasons: source.seasons,
    envelope: source.envelope,
    suspects: source.suspects,
    readings: List.filled(rows * source.seasons.size, Reading {
      volts: [0.0; lanes],
      error: [0.0; lanes],
    }),
    clearances: List.filled(rows, F32(0)),
  }

  if rows == 0 { return made }

  start = Shift(guide, made.lot, made.point, made.seasons, [])
  for row in 0..rows {
    start.reset(edit made.readings.chunk(row, source.seasons.size))
  }

  made.follow(guide, guide.sway.regrades_from_exact(mix))
  made
}

// How many voltages it holds.
pub fn Watch.load(self) -> Size { @readings.size * lanes }

// Says that these changes keep the mix within the envelope.
pub fn Watch.covers(self, guide: Recipe, regrades: [Regrade]) -> Bool {
  regrades.all(one => guide.grades[one.to].is_within(guide.grades[@envelope[one.part]]))
}

// Returns those of the copies that it doesn't follow at all of these seasons. They're in order.
pub fn Watch.leaves_out(self, positions: [u32], seasons: [Size]) -> List<u32> {
  var left = copy positions, kept: Size = 0, done: Size = 0
  if left.is_empty() or not seasons.all(season => @seasons.has(season)) { return left }

  // This merges the two lists with no branch to mispredict.
  var passed = @suspects.partition_point(position => position < positions[0])
  while done < positions.size and passed < @suspects.size {
    (position, watched) = (positions[done], @suspects[passed])
    left[kept] = position
    kept += Int(position < watched)
    done += Int(position <= watched)
    passed += Int(position >= watched)
  }

  left.remove_range(kept, done)
  left
}

pub simd fn Watch.follow(edit self, guide: Recipe, regrades: [Regrade]) {
  if @suspects.is_empty() { return }
  change = Shift(guide, @lot, @point, @seasons, regrades)
  for row, edit clearance in @clearances {
    edit readings = @readings.chunk(row, @seasons.size)
    change.apply(@suspects[row * lanes..], edit readings)
    clearance = change.clearance(readings)
  }
}

// Adds to `found` what these changes would do, without following them.
pub simd fn Watch.preview(self, guide: Recipe, regrades: [Regrade], edit found: Findings) {
  if @suspects.is_empty() { return }
  change = Shift(guide, @lot, @point, @seasons, regrades)
  var moved = copy @readings[..@seasons.size]
  for row, clearance in @clearances {
    if clearance > change.reach { continue }
    for slot, edit reading in moved {
      known = @readings[row * @seasons.size + slot]
      for k in 0..lanes {
        (reading.volts[k], reading.error[k]) = (known.volts[k], known.error[k])
      }
    }

    change.apply(@suspects[row * lanes..], edit moved)
    change.report(@suspects, row * lanes, moved, edit found)
  }
}

// Records a voltage that was solved for. Its row's clearance catches up at the next change.
pub fn Watch.correct(edit self, guide: Recipe, doubt: Doubt, volts: F64, error: F32) {
  trend = guide.sway.trends[doubt.season][@point]
  slot = @seasons.find(doubt.season) else panic("the doubt is this watch's own")
  edit reading = @readings[Int(doubt.index) / lanes * @seasons.size + slot]
  deviation = F32(volts - trend.nominal)
  reading.volts[doubt.index % lanes] = deviation
  reading.error[doubt.index % lanes] =
    error + F32(trend.error) + 2.0 * F32.epsilon() * deviation.abs()
}
