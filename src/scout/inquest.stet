// Counts the copies that one mix loses, from what the watches find, and settles their doubts.
import parallel
import ../design/design { GradeId }
import ../search/allowance { Allowance }
import ../shortcuts/influence { Influence }
import ../shortcuts/quick { Probe }
import ../shortcuts/recipe { Gauge, Recipe }
import ../shortcuts/single
import ../trial/bench { Bench }
import ../trial/variation { Lot }
import ./shift { Doubt, Failure, Findings }

// Doubts are saved up until there are this many, so that they fill a solver's lanes.
pub const full_batch = 96

// How many doubts are worth handing to another core, for one quick step or to be solved in full.
const quick_share = 512
const full_share = 128

pub type Inquest {
  rig: read Bench,
  influence: read Influence,
  recipe: read Recipe?,  // Without one, every doubt is solved in full.
  allowed: Allowance,
  lot: Lot,
  pub found: Findings = Findings {},
  counted: Size = 0,  // how many of the failures that were found have been counted

  // The lost copies, as a bit for each position in the lot, and as a list.
  marks: List<u64>,
  lost: List<u32> = [],
  lost_in_pilot: Size = 0,

  // Failures that will serve as witnesses should still be too many when a good share are cured.
  wants_surplus: Bool = false,
}

pub fn Inquest.new(
  rig: Bench,
  influence: Influence,
  recipe: read Recipe?,
  allowed: Allowance,
  lot: Lot,
) -> Inquest {
  Inquest {
    rig,
    influence,
    recipe,
    allowed,
    lot,
    marks: List.filled(lot.size.ceil_div(64), u64(0)),
  }
}

pub fn Inquest.fresh(self) -> Inquest { Inquest(@rig, @influence, @recipe, @allowed, @lot) }

// Forgets the last mix.
pub fn Inquest.start(edit self, wants_surplus: Bool) {
  @wants_surplus = wants_surplus
  for position in @lost { @marks[position / 64] = 0 }
  @lost.clear()
  @found.failures.clear()
  @found.doubts.clear()
  (@counted, @lost_in_pilot) = (0, 0)
}

pub fn Inquest.losses(self) -> Size { @lost.size }

pub fn Inquest.is_too_high(self) -> Bool {
  @lost.size > @allowed.losses or @lost_in_pilot > @allowed.pilot_losses
}

// Says that there's no need to look further.
pub fn Inquest.is_decided(self) -> Bool {
  if not @wants_surplus { return @is_too_high() }
  2 * @lost.size > 3 * @allowed.losses or 2 * @lost_in_pilot > 3 * @allowed.pilot_losses
}

// Counts the failures in another mix that are too deep to be cured, when each site has moved
// by no more than its reach.
pub fn Inquest.recall(edit self, reaches: [F32], failures: [Failure]) {
  for failure in failures {
    if failure.depth > reaches[failure.site] { @lose(failure.position) }
  }
}

// Counts the failures that have been found. Unless they're too many already, it then solves for the
// doubts, if there are at least `batch` of them. It passes `record` each voltage and its error.
pub fn Inquest.resolve(edit self, mix: [GradeId], batch: Size, record: fn(Doubt, F64, F32)) {
  for index in @counted..@found.failures.size { @lose(@found.failures[index].position) }
  @counted = @found.failures.size
  if @found.doubts.size < batch or @is_too_high() { return }

  // One Newton step helps only if its error is less than the one that there is.
  var vague = List<Doubt>(), close = List.filled(@rig.corners.size, List<Doubt>())
  for doubt in @found.doubts {
    if @has_lost(doubt.position) { continue }
    if @recipe is some(recipe) and doubt.error > 2.0 * @gauge(recipe, doubt).error {
      vague.push(doubt)
    } else {
      close[doubt.corner].push(doubt)
    }
  }

  @found.doubts.clear()
  if @recipe is some(recipe) { @solve_quickly(recipe, mix, vague, edit close, record) }

  // A copy that fails in a harsh corner needn't be solved in the others.
  close.sort_by(doubts => -doubts.size)
  for doubts in close { @solve_fully(mix, doubts, record) }
}

// Adds each doubt that one step leaves open to its corner's list in `close`.
fn Inquest.solve_quickly(
  edit self,
  recipe: Recipe,
  mix: [GradeId],
  doubts: [Doubt],
  edit close: [List<Doubt>],
  record: fn(Doubt, F64, F32),
) {
  voltages = parallel.map(doubts.chunks(quick_share).list(), share => {
    quick.probe(recipe, mix, @lot, share.map(doubt => @probe(doubt)))
  })

  for index, volts in voltages.flatten() {
    (doubt, gauge) = (doubts[index], @gauge(recipe, doubts[index]))
    excess = gauge.limits.excess(volts)
    if excess > gauge.error { @convict(doubt, excess - gauge.error) }
    if excess.abs() > gauge.error {
      record(doubt, volts, gauge.error)
    } else {
      close[doubt.corner].push(doubt)
    }
  }
}

// The position of the test point that's in doubt, among those of its corner.
fn Inquest.point(self, doubt: Doubt) -> Size { @influence.sites.point(doubt.corner, doubt.site) }

fn Inquest.gauge(self, recipe: Recipe, doubt: Doubt) -> Gauge {
  recipe.corners[doubt.corner].gauges[@point(doubt)]
}

fn Inquest.probe(self, doubt: Doubt) -> Probe {
  Probe { position: doubt.position, corner: doubt.corner, point: @point(doubt) }
}

fn Inquest.solve_fully(edit self, mix: [GradeId], doubts: [Doubt], record: fn(Doubt, F64, F32)) {
  open = doubts.filter(doubt => not @has_lost(doubt.position))
  if open.is_empty() or @is_too_high() { return }

  points = @rig.corners[open[0].corner].circuit.test_points
  probes = open.map(doubt => (@lot.key(doubt.position), points[@point(doubt)].node))
  shares =
    parallel.map(probes.chunks(full_share).list(), share => @rig.probe(open[0].corner, mix, share))
  for index, solved in shares.flatten() {
    (doubt, point) = (open[index], points[@point(open[index])])
    volts = solved else {
      @convict(doubt, 0.0)  // An unsolved copy is lost, but may not be in any other mix.
      continue
    }

    error = @influence.trend(doubt.corner, doubt.site).error
    if not point.allows(volts) {
      // Rounding to single precision mustn't make the failure look deeper than it is.
      excess = max(point.low - volts, volts - point.high)
      @convict(doubt, F32(excess * (1.0 - single.rounding) - error))
    }

    record(doubt, volts, 0.0)
  }
}

// A copy that fails in several corners is kept once, with its deepest failure.
fn Inquest.convict(edit self, doubt: Doubt, volts_beyond: F32) {
  depth = @influence.trend(doubt.corner, doubt.site).weight * volts_beyond
  if edit @found.failures.last() is some(latest)
      and (latest.position, latest.site) == (doubt.position, doubt.site) {
    latest.depth = max(latest.depth, depth)
    return
  }

  @found.failures.push(Failure { position: doubt.position, site: doubt.site, depth })
  @lose(doubt.position)
}

fn Inquest.has_lost(self, position: u32) -> Bool {
  ((@marks[position / 64] >> (position % 64)) & 1) != 0
}

// A copy counts once, however many limits it breaks.
inline fn Inquest.lose(edit self, position: u32) {
  if @has_lost(position) { return }
  @marks[position / 64] |= u64(1) << (position % 64)
  @lost.push(position)
  @lost_in_pilot += Int(position < @allowed.pilot_size)
}
