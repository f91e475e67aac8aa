// Measures mixes for the search, all on the same copies, and remembers how they did.
import parallel
import ../design/design { GradeId, Move }
import ../scout/archive { Archive }
import ../scout/scout { Overloaded, Scout }
import ../trial/bench { Bench }
import ../trial/variation { Lot }
import ./allowance { Allowance }
import ./ledger { Ledger }

pub type Tester {
  pub readonly rig: read Bench,
  lot: Lot,
  pub readonly allowed: Allowance,

  // The mixes that it has measured, and those that were measured before it was forked.
  pub readonly tried: Ledger,
  inherited: List<Frozen<Ledger>> = [],

  // Without a scout, it builds every copy of every mix.
  pub readonly scout: Scout?,
}

pub fn Tester.new(rig: Bench, lot: Lot, allowed: Allowance, take scout: Scout?) -> Tester {
  Tester { rig, lot, allowed, tried: Ledger(rig.circuit), scout }
}

// Returns none if the mix loses too many copies. `latest` is the move that made it.
pub fn Tester.losses(edit self, mix: [GradeId], latest: Move? = none) -> Size? {
  packed = @tried.pack(mix)
  if @tried.find(packed) is some(known) { return known }
  for earlier in @inherited {
    if earlier.find(packed) is some(known) { return known }
  }

  // A scout rules a mix out again so quickly that it isn't worth remembering.
  measured = if edit @scout is some(scout) {
    scout.losses(mix, latest)
  } else {
    @measure_in_full(mix)
  }

  if measured is not none or @scout is none { @tried.record(packed, measured) }
  measured
}

// Says that the next mixes will be close to this good one.
pub fn Tester.settle(edit self, mix: [GradeId]) {
  edit scout = @scout else return
  scout.settle(mix) catch Overloaded(_) { @scout = none }
}

fn Tester.measure_in_full(self, mix: [GradeId]) -> Size? {
  if @allowed.pilot_size > 0 {
    pilot = @rig.run(mix, Lot { ..@lot, size: @allowed.pilot_size }).overall
    if pilot.built - pilot.passed > @allowed.pilot_losses { return none }
  }

  losses = @lot.size - @rig.run(mix, @lot).overall.passed
  if losses <= @allowed.losses { losses } else { none }
}

// What a job returned, the mixes that it measured, and what its scout learned.
pub data Outcome<T> { found: T, tried: Ledger, lessons: Archive? }

// Runs the jobs on all cores, each with its own fork of this tester.
pub fn Tester.fan_out<J, T: Owned>(
  edit self,
  jobs: [J],
  work: pure fn(edit Tester, J) -> T,
) -> List<Outcome<T>> {
  if edit @scout is some(scout) { scout.publish() }
  tried = Frozen.of(replace(edit @tried, Ledger(@rig.circuit)))
  outcomes = parallel.map(jobs, job => {
    var fork = Tester {
      ..self,
      inherited: @inherited + [tried],
      scout: if @scout is some(scout) { scout.fork() } else { none },
    }

    found = work(edit fork, job)
    Outcome { found, lessons: fork.scout.map(scout => scout.lessons()), tried: take fork.tried }
  })

  @tried = tried.into_owned()
  outcomes
}

// Counts a job's mixes as tried. A job that was only run on a guess mustn't be accepted, or the
// proposals would depend on how the work was shared out.
pub fn Tester.accept<T>(edit self, outcome: Outcome<T>) {
  @tried.merge(outcome.tried)
  @learn(outcome.lessons)
}

// If a fork's scout gave up, this one does too.
fn Tester.learn(edit self, lessons: Archive?) {
  if edit @scout is some(scout) and lessons is some(learned) {
    scout.learn(learned)
  } else {
    @scout = none
  }
}

// How many moves a core takes at a time. Neighbors share most of their work.
const moves_per_job = 24

// Measures each of these moves from a good mix, on all cores.
pub fn Tester.try_moves(edit self, mix: [GradeId], moves: [Move]) {
  for outcome in @measure_moves(mix, moves) { @accept(outcome) }
}

// Lets the scout find witnesses against these moves from a good mix, without counting any as tried.
pub fn Tester.rehearse(edit self, mix: [GradeId], moves: [Move]) {
  if @scout is none { return }
  for outcome in @measure_moves(mix, moves) { @learn(outcome.lessons) }
}

fn Tester.measure_moves(edit self, mix: [GradeId], moves: [Move]) -> List<Outcome<Size>> {
  @settle(mix)
  @fan_out(moves.chunks((moves.size / 8).clamp(1, moves_per_job)).list(), (edit fork, share) => {
    for move in share {
      _ = fork.losses(design.regraded(mix, move.part, move.grade), move)
    }

    share.size
  })
}
