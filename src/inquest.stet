// Counts the copies that one mix loses, from what the watches find, and settles their doubts.
import ./allowance { Allowance }
import ./bench { Bench }
import ./design { GradeId }
import ./quick
import ./recipe { Recipe }
import ./variation { Lot }
import ./watch { Doubt, Failure, Findings }

// Doubts are saved up until there are this many, so that they fill a solver's lanes.
pub const full_batch = 96

pub type Inquest {
  allowed: Allowance,
  lot: Lot,
  pub found: Findings = Findings {},
  counted: Size = 0,  // how many of the failures that were found have been counted

  // The lost copies, as a bit for each position in the lot, and as a list.
  marks: List<u64>,
  lost: List<u32> = [],
  lost_in_pilot: Size = 0,
}

// A doubtful voltage that has been solved for, to within `error`.
pub data Answer { doubt: Doubt, volts: F64, error: F32 }

pub fn Inquest.new(allowed: Allowance, lot: Lot) -> Inquest {
  Inquest { allowed, lot, marks: List.filled(lot.size.ceil_div(64), u64(0)) }
}

// Forgets the last mix.
pub fn Inquest.start(edit self) {
  for position in @lost { @marks[position / 64] = 0 }
  @lost.clear()
  @found.failures.clear()
  @found.doubts.clear()
  (@counted, @lost_in_pilot) = (0, 0)
}

pub fn Inquest.losses(self) -> Size { @lost.size }

pub fn Inquest.is_too_high(self) -> Bool {
  @lost.size > @allowed.losses or @lost_in_pilot > @allowed.pilot_losses
}

// Says that the losses would still be too high without a good share of them.
pub fn Inquest.is_ample(self) -> Bool {
  2 * @lost.size > 3 * @allowed.losses or 2 * @lost_in_pilot > 3 * @allowed.pilot_losses
}

// Counts the failures in another mix that are too deep to be cured, when each test point has moved
// by no more than its reach.
pub fn Inquest.recall(edit self, reaches: [F32], failures: [Failure]) {
  for failure in failures {
    if failure.depth > reaches[failure.point] { @lose(failure.position) }
  }
}

// Counts the failures that have been found. Unless they're too many already, it then solves for the
// doubts, if there are at least `batch` of them.
pub fn Inquest.resolve(
  edit self,
  rig: Bench,
  guide: Recipe,
  mix: [GradeId],
  batch: Size,
) -> List<Answer> {
  for index in @counted..@found.failures.size { @lose(@found.failures[index].position) }
  @counted = @found.failures.size
  if @found.doubts.size < batch or @is_too_high() { return [] }

  var by_season = List.filled(guide.seasons.size, List<Doubt>()), answers = List<Answer>()
  for doubt in @found.doubts { by_season[doubt.season].push(doubt) }
  @found.doubts.clear()

  // A copy that fails at a harsh temperature needn't be solved at the others.
  by_season.sort_by(doubts => -doubts.size)
  for edit doubts in by_season { @solve_quickly(guide, mix, edit doubts, edit answers) }
  for doubts in by_season { @solve_fully(rig, mix, doubts, edit answers) }
  answers
}

// Leaves the doubts that one Newton step doesn't settle.
fn Inquest.solve_quickly(
  edit self,
  guide: Recipe,
  mix: [GradeId],
  edit doubts: List<Doubt>,
  edit answers: List<Answer>,
) {
  if doubts.is_empty() or @is_ample() { return }
  season = guide.seasons[doubts[0].season]
  vague = doubts.filter(
    doubt => doubt.error > season.gauges[doubt.point].error and not @has_lost(doubt.position)
  )
  if vague.is_empty() { return }

  doubts.retain(doubt => not (doubt.error > season.gauges[doubt.point].error))
  voltages = quick.probe(
    guide,
    season,
    mix,
    vague.map(doubt => @lot.key(doubt.position)),
    vague.map(doubt => doubt.point),
  )
  for index, doubt in vague {
    (volts, gauge) = (voltages[index], season.gauges[doubt.point])
    excess = gauge.excess(volts)
    if not (excess.abs() > gauge.error) {
      doubts.push(doubt)
      continue
    }

    if excess > 0.0 { @convict(doubt, excess - gauge.error) }
    answers.push(Answer { doubt, volts, error: gauge.error })
  }
}

fn Inquest.solve_fully(
  edit self,
  rig: Bench,
  mix: [GradeId],
  doubts: [Doubt],
  edit answers: List<Answer>,
) {
  open = doubts.filter(doubt => not @has_lost(doubt.position))
  if open.is_empty() or @is_too_high() { return }

  points = rig.circuit.test_points
  probes = open.map(doubt => (@lot.key(doubt.position), points[doubt.point].node))
  for index, volts in rig.probe(open[0].season, mix, probes) {
    (doubt, point) = (open[index], points[open[index].point])
    if not point.allows(volts) {
      @convict(doubt, F32(max(point.low - volts, volts - point.high) - 1e-6))
    }

    answers.push(Answer { doubt, volts, error: 0.0 })
  }
}

fn Inquest.convict(edit self, doubt: Doubt, depth: F32) {
  @found.failures.push(Failure { position: doubt.position, point: doubt.point, depth })
  @lose(doubt.position)
}

fn Inquest.has_lost(self, position: u32) -> Bool {
  ((@marks[position / 64] >> (position % 64)) & 1) != 0
}

// A copy counts once, however many limits it breaks.
inline fn Inquest.lose(edit self, position: u32) {
  if @has_lost(position) { return }
  @marks[position / 64] |= u64(1) << (position % 64)
  @lost.push(position)
  @lost_in_pilot += Int(position < @allowed.pilot_size)
}
