// Names the voltages that `verdicts` judges, by replaying its batches. It says nothing about how
// close they are to the true ones.
part of quick

// The batch for this row of copies, once it has been solved in this many corners.
spec fn replayed(
  guide: Recipe,
  mix: [GradeId],
  keys: [CopyKey],
  rows_before: Int,
  corners: Int,
) -> Batch? {
  decreases (rows_before, corners)

  if not (0 <= rows_before * lanes < keys.size <= 1 << 48 and mix.size <= 1 << 48) { return none }
  if guide.corners.get(corners - 1) is some(corner) {
    return solved(try replayed(guide, mix, keys, rows_before, corners - 1), guide, mix, corner)
  }

  used = if rows_before == 0 {
    unused(guide)
  } else {
    replayed(guide, mix, keys, rows_before - 1, guide.corners.size)
  }

  drawn(try used, guide, mix, keys[rows_before * lanes..])
}

fn unused(guide: Recipe) -> Batch? { Batch.new(guide) }

fn drawn(before: Batch, guide: Recipe, mix: [GradeId], keys: [CopyKey]) -> Batch? {
  var batch = copy before
  batch.draw(guide, mix, variation.fill_lanes<CopyKey, lanes>(keys))
  batch
}

fn solved(before: Batch, guide: Recipe, mix: [GradeId], corner: QuickCorner) -> Batch? {
  var batch = copy before
  batch.solve(guide, mix, corner)
  batch
}

spec fn Batch.reading(self, guide: Recipe, gauge: Gauge, lane: Int) -> F32 {
  supernode = guide.wiring.supernodes.get(gauge.node) else return F32.nan()
  level = @levels.get(supernode) else return F32.nan()
  offset = @offsets.get(gauge.node) else return F32.nan()
  if 0 <= lane < lanes { level[lane] + offset[lane] } else { F32.nan() }
}

spec fn Batch.readings(self, guide: Recipe, gauges: [Gauge], lane: Int) -> [F32] {
  gauges.map(gauge => @reading(guide, gauge, lane))
}

// Says that the verdicts before `end` are the calls on the copies with those keys.
spec fn are_calls(
  judged: [Verdict],
  guide: Recipe,
  mix: [GradeId],
  keys: [CopyKey],
  corner: Int,
  end: Int,
) -> Bool {
  every index in 0..min(end, keys.size) {
    judged.get(index) == call_on(guide, mix, keys, corner, index)
  }
}
