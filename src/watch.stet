// Follows one test point's voltage in the copies that could break its limits, from mix to mix.
//
// Each voltage is known to within an error. A change of grade moves it by the part's slope and adds
// to the error, and solving the copy takes the error away again.
import masks
import ./design { GradeId, Mix }
import ./recipe { Recipe, Scatter }
import ./variation { Lot }

const lanes = 16

type Row = [F32; lanes]
type Lane = Int where 0 <= it < lanes

// Voltages at one temperature, less the nominal one.
data Reading { volts: Row, error: Row }

// A row of copies, by their positions in the lot, in order.
data Group { positions: [u32; lanes], present: u16 }

pub type Watch {
  lot: Lot,
  point: Size,
  seasons: List<Size>,  // the temperatures that it follows

  // The mix that the readings are for.
  pub readonly anchor: Mix,
  groups: List<Group> = [],
  clearances: List<F32> = [],  // for each group, how far its voltages are sure to be within limits
  readings: List<Reading> = [],  // for each group, one for each of those temperatures
}

// A voltage that may be on either side of a limit. `slot` and `lane` say where its reading is.
pub data Doubt { position: u32, point: Size, season: Size, error: F32, slot: Size, lane: Lane }

// The copies that are sure to fail, and the voltages that have to be solved for.
pub data Findings { failures: List<Failure> = [], doubts: List<Doubt> = [] }

// A copy whose voltage at a test point is at least `depth` beyond a limit.
pub data Failure { position: u32, point: Size, depth: F32 }

pub fn Watch.new(lot: Lot, point: Size, seasons: [Size], anchor: [GradeId]) -> Watch {
  Watch { lot, point, seasons, anchor }
}

// How many voltages it holds.
pub fn Watch.load(self) -> Size { @readings.size * lanes }

// A change of mix, which moves no voltage by more than `reach`. Parts that barely matter aren't
// among the `changes`, and only add `blur` to every error.
pub type Shift { changes: List<Change>, blur: F32, reach: F32 }

pub fn Shift.still() -> Shift { Shift { changes: [], blur: 0.0, reach: 0.0 } }

data Change { part: Size, from: Scatter, to: Scatter }

// A part is blurred if it moves a voltage by less than these shares of the average part in the
// shift, or of the room between the nominal voltage and a limit.
const faint_beside_others: F32 = 0.2
const faint_beside_room: F32 = 0.0003

// `changed` has the parts in which the mix differs from the anchor.
pub fn Watch.shift_to(self, guide: Recipe, mix: [GradeId], changed: [Size]) -> Shift {
  @shift(guide, @anchor, mix, changed)
}

fn Watch.shift(self, guide: Recipe, from: [GradeId], to: [GradeId], changed: [Size]) -> Shift {
  sway = guide.sway
  total = changed.sum(part => sway.reach(part, @point, from[part], to[part]))
  faint =
    max(faint_beside_others * total / F32(changed.size + 1), faint_beside_room * sway.rooms[@point])
  var shift = Shift { changes: [], blur: 0.0, reach: total }
  for part in changed {
    reach = sway.reach(part, @point, from[part], to[part])
    if reach <= faint {
      shift.blur += reach
      continue
    }

    shift.changes.push(Change { part, from: guide.grades[from[part]], to: guide.grades[to[part]] })

    // Both of the part's values are rounded.
    for grade in [from[part], to[part]] {
      shift.blur += 1e-6 * sway.reach(part, @point, design.exact, grade)
    }
  }

  shift
}

// Starts to follow these copies, which come after any that it has.
pub simd fn Watch.admit(edit self, guide: Recipe, positions: [u32]) {
  all_exact = List.filled(@anchor.size, design.exact)
  shift = @shift(guide, all_exact, @anchor, design.differences(all_exact, @anchor))
  for copies in positions.chunks(lanes) {
    var group = Group { positions: [copies[0]; lanes], present: u16((1 << copies.size) - 1) }
    group.positions[..copies.size].copy_from(copies)
    @groups.push(group)
    for season in @seasons {
      error = F32(guide.sway.trends[season][@point].error)
      @readings.push(Reading { volts: [0.0; lanes], error: [error; lanes] })
    }

    @clearances.push(0.0)
    @update(guide, @groups.size - 1, shift)
  }
}

// Makes `mix` the anchor.
pub simd fn Watch.move_to(edit self, guide: Recipe, mix: [GradeId]) {
  if not @groups.is_empty() and @anchor != mix {
    shift = @shift_to(guide, mix, design.differences(@anchor, mix))
    for index in 0..@groups.size { @update(guide, index, shift) }
  }

  @anchor.copy_from(mix)
}

// Adds to `found` what a shift would do to the copies that were admitted from `start` up to `end`.
pub simd fn Watch.preview(
  self,
  guide: Recipe,
  shift: Shift,
  start: Size,
  end: Size,
  edit found: Findings,
) {
  var moved = List<Reading>()
  first = @groups.partition_point(group => group.positions[0] < start)
  for index in first..@groups.partition_point(group => group.positions[0] < end) {
    if @clearances[index] > shift.reach { continue }
    moved.clear()
    moved.extend(@readings_of(index))
    apply(guide, @lot, @point, @seasons, @groups[index], shift, edit moved)
    @report(guide, index, moved, edit found)
  }
}

// Records a voltage that was solved for in the anchor's mix.
pub simd fn Watch.correct(edit self, guide: Recipe, doubt: Doubt, volts: F64, error: F32) {
  trend = guide.sway.trends[doubt.season][@point]
  deviation = F32(volts - trend.nominal)
  @readings[doubt.slot].volts[doubt.lane] = deviation
  @readings[doubt.slot].error[doubt.lane] =
    error + F32(trend.error) + 2.0 * F32.epsilon() * deviation.abs()
  @summarize(guide, doubt.slot / @seasons.size)
}

inline fn Watch.readings_of(self, index: Size) -> [Reading] {
  @readings.chunk(index, @seasons.size)
}

inline fn Watch.update(edit self, guide: Recipe, index: Size, shift: Shift) {
  apply(
    guide,
    @lot,
    @point,
    @seasons,
    @groups[index],
    shift,
    edit @readings.chunk(index, @seasons.size),
  )
  @summarize(guide, index)
}

inline fn apply(
  guide: Recipe,
  lot: Lot,
  point: Size,
  seasons: [Size],
  group: Group,
  shift: Shift,
  edit readings: [Reading],
) {
  for edit reading in readings {
    for k in 0..lanes { reading.error[k] += shift.blur }
  }

  if shift.changes.is_empty() { return }
  var keys = [u64(0); lanes], errors: Row = [0.0; lanes], drifts: Row = [0.0; lanes]
  for k in 0..lanes { keys[k] = lot.key(group.positions[k]) }
  for change in shift.changes {
    for k in 0..lanes {
      (errors[k], drifts[k]) = variation.rough_draw(keys[k], change.part)
    }

    for slot, edit reading in readings {
      degrees = guide.seasons[seasons[slot]].degrees
      slope = guide.sway.trends[seasons[slot]][point].slopes[change.part]
      for k in 0..lanes {
        from = change.from.fraction(errors[k], drifts[k] * degrees)
        to = change.to.fraction(errors[k], drifts[k] * degrees)
        effect = (to - from) / (slope.bend.mul_add(from, 1.0) * slope.bend.mul_add(to, 1.0))
        volts = slope.center.mul_add(effect, reading.volts[k])
        rounded = (2.0 * F32.epsilon()).mul_add(volts.abs(), reading.error[k])
        reading.volts[k] = volts
        reading.error[k] = slope.radius.mul_add(effect.abs(), rounded)
      }
    }
  }
}

// The least and the most that each copy's worst voltage can be beyond a limit.
inline fn Watch.excess(self, guide: Recipe, readings: [Reading]) -> (Row, Row) {
  var least: Row = [F32.min_value(); lanes], most: Row = [F32.min_value(); lanes]
  for slot, reading in readings {
    trend = guide.sway.trends[@seasons[slot]][@point]
    for k in 0..lanes {
      excess = trend.excess(reading.volts[k])
      least[k] = greater(least[k], excess - reading.error[k])
      most[k] = greater(most[k], excess + reading.error[k])
    }
  }

  (least, most)
}

inline fn Watch.summarize(edit self, guide: Recipe, index: Size) {
  (_, most) = @excess(guide, @readings_of(index))

  // Floats that aren't negative sort as their bits do, and a minimum of integers is vectorized.
  var clearance = u32.max_value()
  for k in 0..lanes { clearance = min(clearance, greater(-most[k], 0.0).bits()) }

  @clearances[index] = F32.from_bits(clearance)
}

inline fn Watch.report(
  self,
  guide: Recipe,
  index: Size,
  readings: [Reading],
  edit found: Findings,
) {
  group = @groups[index]
  (least, most) = @excess(guide, readings)
  failing = group.present & masks.bitmask_x16(k => least[k] > 0.0)
  unsure = group.present & ~failing & masks.bitmask_x16(k => most[k] >= 0.0)
  each_lane(failing, lane => {
    found.failures.push(Failure {
      position: group.positions[lane],
      point: @point,
      depth: least[lane],
    })
  })

  if unsure == 0 { return }

  for at, reading in readings {
    (season, slot) = (@seasons[at], index * readings.size + at)
    trend = guide.sway.trends[season][@point]
    close = masks.bitmask_x16(k => trend.excess(reading.volts[k]) + reading.error[k] >= 0.0)
    each_lane(unsure & close, lane => {
      (position, error) = (group.positions[lane], reading.error[lane])
      found.doubts.push(Doubt { position, point: @point, season, error, slot, lane })
    })
  }
}

// Unlike `max`, this is one instruction.
inline fn greater(first: F32, second: F32) -> F32 {
  if first > second { first } else { second }
}

inline fn each_lane(mask: u16, visit: fn(Lane)) {
  var left = u64(mask)
  while left != 0 {
    visit(masks.first_set_bit(left))
    left = masks.clear_first_set_bit(left)
  }
}
