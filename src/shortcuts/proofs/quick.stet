// Names the voltages that `verdicts` judges, by replaying its batches. It says nothing about how
// close they are to the true ones.
part of quick

// The batch for this row of copies, once it has been solved in this many corners.
spec fn replayed(
  recipe: Recipe,
  mix: [GradeId],
  keys: [CopyKey],
  rows_before: Int,
  corners: Int,
) -> Batch? {
  decreases (rows_before, corners)

  if not (0 <= rows_before * lanes < keys.size <= 1 << 48 and mix.size <= 1 << 48) { return none }
  if recipe.corners.get(corners - 1) is some(corner) {
    return solved(try replayed(recipe, mix, keys, rows_before, corners - 1), recipe, mix, corner)
  }

  used = if rows_before == 0 {
    unused(recipe)
  } else {
    replayed(recipe, mix, keys, rows_before - 1, recipe.corners.size)
  }

  drawn(try used, recipe, mix, keys[rows_before * lanes..])
}

fn unused(recipe: Recipe) -> Batch? { Batch.new(recipe) }

fn drawn(before: Batch, recipe: Recipe, mix: [GradeId], keys: [CopyKey]) -> Batch? {
  var batch = copy before
  batch.draw(recipe, mix, variation.fill_lanes<CopyKey, lanes>(keys))
  batch
}

fn solved(before: Batch, recipe: Recipe, mix: [GradeId], corner: QuickCorner) -> Batch? {
  var batch = copy before
  batch.solve(recipe, mix, corner)
  batch
}

spec fn Batch.reading(self, recipe: Recipe, gauge: Gauge, lane: Int) -> F32 {
  supernode = recipe.wiring.supernodes.get(gauge.node) else return F32.nan()
  level = @levels.get(supernode) else return F32.nan()
  offset = @offsets.get(gauge.node) else return F32.nan()
  if 0 <= lane < lanes { level[lane] + offset[lane] } else { F32.nan() }
}

spec fn Batch.readings(self, recipe: Recipe, gauges: [Gauge], lane: Int) -> [F32] {
  gauges.map(gauge => @reading(recipe, gauge, lane))
}

// Says that the verdicts before `end` are the calls on the copies with those keys.
spec fn are_calls(
  judged: [Verdict],
  recipe: Recipe,
  mix: [GradeId],
  keys: [CopyKey],
  corner: Int,
  end: Int,
) -> Bool {
  every index in 0..min(end, keys.size) {
    judged.get(index) == call_on(recipe, mix, keys, corner, index)
  }
}
