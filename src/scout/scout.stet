// Counts the copies that a mix loses, while solving very few.
//
// The search asks about mixes that differ from its "home" mix in a part or two. Most copies can't
// fail in any of them, and most of the rest stay on the same side of their limits. Only a copy
// whose verdict is in doubt gets solved.
//
// An influence tells it which copies those are. With one from bounds, its counts are exactly a full
// trial's. With one from a survey, it may miscount.
import parallel
import ../design/design { GradeId, Move }
import ../search/allowance { Allowance }
import ../shortcuts/influence { Influence, Regrade }
import ../shortcuts/recipe { Recipe }
import ../trial/bench { Bench }
import ../trial/variation { Lot }
import ./archive { Archive, Witnesses }
import ./inquest { Inquest }
import ./post { Post }
import ./shift { Failure, Shift }
import ./sieve { Sieve }
import ./watch { Watch }

// A scout's memory grows with the lot, and a full trial's doesn't. So a scout gives up before its
// watches take more than its budget, and forgets an archive that does.
pub const usual_budget = 64 << 20

pub data Overloaded {}

// How many suspects are worth handing to another core.
const estimate_share = 1024

// After more changes than this at once, a narrower envelope is worth looking for.
const long_jump = 8

pub type Scout {
  influence: read Influence,
  lot: Lot,
  max_bytes: Size,
  home: Frozen<Witnesses>,
  watches: List<Frozen<Watch>>,  // for each site

  // What it shares with the scouts that it was forked from or has forked, and what it doesn't.
  common: Frozen<Archive>,
  own: Archive,
  published: Archive,  // its own part of `common`

  inquest: Inquest,
}

// It starts from the mix of exact parts, so `can_set_out` has to hold. With no recipe, it solves
// each doubt in full.
pub fn Scout.new(
  rig: Bench,
  influence: Influence,
  recipe: read Recipe?,
  lot: Lot,
  allowed: Allowance,
  max_bytes: Size = usual_budget,
) -> Scout {
  home = Witnesses { mix: List.filled(rig.circuit.parts.size, design.exact), failures: [] }
  Scout {
    influence,
    lot,
    max_bytes,
    watches: List.filled_by(influence.sites.count, site => {
      Frozen.of(Watch(influence, Frozen.of(Post(influence, lot, site, home.mix)), home.mix))
    }),
    home: Frozen.of(home),
    common: Frozen.of(Archive()),
    own: Archive(),
    published: Archive(),
    inquest: Inquest(rig, influence, recipe, allowed, lot),
  }
}

// Says that the influence shows a copy with exact parts to be clear of every limit.
pub fn can_set_out(influence: Influence) -> Bool {
  exact_mix = List.filled(influence.steepest.size, design.exact)
  for site in 0..influence.sites.count {
    if not Sieve(influence, site, exact_mix).corners.is_empty() { return false }
  }

  true
}

// Lets later forks use what this scout has learned.
pub fn Scout.publish(edit self) {
  learned = replace(edit @own, Archive())
  @published.merge(learned)
  @common.edit_value(common => {
    if common.bytes() > @max_bytes { common = Archive() }
    common.merge(learned)
  })
}

// A scout with the same home, for another core. It copies nothing large.
pub fn Scout.fork(self) -> Scout {
  Scout { ..self, own: Archive(), published: Archive(), inquest: @inquest.fresh() }
}

// What it has learned since it was forked.
pub fn Scout.lessons(self) -> Archive {
  var lessons = copy @published
  lessons.merge(@own)
  lessons
}

pub fn Scout.learn(edit self, lessons: Archive) { @own.merge(lessons) }

// Returns none if the mix loses too many copies. `latest` is the move that made it.
pub fn Scout.losses(edit self, mix: [GradeId], latest: Move?) -> Size? {
  regrades = @influence.regrades(@home.mix, mix)
  @inquest.start(wants_surplus: regrades.size == 1)
  @inquest.recall(@influence.reaches(regrades), @home.failures)
  if latest is some(move) and (@own.witnesses(move) else @common.witnesses(move)) is some(against) {
    @inquest.recall(@influence.reaches(@influence.regrades(against.mix, mix)), against.failures)
    if @inquest.is_too_high() { return none }
  }

  // Most copies that a small change breaks were already being watched, so that's the quickest way
  // to rule a mix out, even where it has left an envelope.
  @check_watches(mix, regrades)
  if not @inquest.is_too_high() { @check_strays(mix, regrades) }
  if not @inquest.is_too_high() { return @inquest.losses() }
  if latest is some(move) and regrades.size == 1 {
    @own.add_witnesses(move, Witnesses { mix, failures: @inquest.found.failures })
  }

  none
}

// Looks for failures at the sites whose watches don't cover the mix. It takes them all
// through the lot together, since a few failures at each may be enough.
fn Scout.check_strays(edit self, mix: [GradeId], regrades: [Regrade]) {
  var strays = List<Frozen<Post>>()
  for site, watched in @watches {
    if not watched.source.covers(@influence, regrades) { strays.push(@post_for(site, mix)) }
  }

  if strays.is_empty() { return }
  whole = @influence.regrades_from_exact(mix)
  shifts = strays.map(stray => Shift(@influence, stray, whole))
  var start: Size = 0
  while start < @lot.size and not @inquest.is_decided() {
    end = post.stretch_end(@lot, start)
    for index, edit stray in strays {
      sift(edit stray, end)
      unwatched = stray.suspects(start, end, other: @watches[stray.site].source.value)
      shares = unwatched.chunks(estimate_share).list()
      for found in parallel.map(shares, suspects => shifts[index].estimate(suspects)) {
        @inquest.found.failures.extend(found.failures)
        @inquest.found.doubts.extend(found.doubts)
      }
    }

    @inquest.resolve(mix, inquest.full_batch, (_, _, _) => {})
    start = end
  }

  @inquest.resolve(mix, 1, (_, _, _) => {})
  for stray in take strays { @own.add_post(stray) }
}

// Looks for failures among the watched copies, starting at the sites that move most.
fn Scout.check_watches(edit self, mix: [GradeId], regrades: [Regrade]) {
  reaches = @influence.reaches(regrades)
  sites = List
    .filled_by(@watches.size, site => site)
    .filter(site => @watches[site].rows() > 0)
    .sorted_by(site => -reaches[site])

  first = sites.first() else return
  for site in sites {
    change = Shift(@influence, @watches[site].source, regrades)
    for start in 0..@watches[site].rows() by watch.rows_at_once {
      @watches[site].preview(change, start, edit @inquest.found)
      @inquest.resolve(mix, inquest.full_batch, (_, _, _) => {})
      if @inquest.is_decided() { return }
    }

    // A site that barely moves would add no witnesses.
    if @inquest.is_too_high() and reaches[site] < reaches[first] / 4.0 { return }
  }

  @inquest.resolve(mix, 1, (_, _, _) => {})
}

// Makes this the home mix.
pub fn Scout.settle(edit self, mix: [GradeId]) {
  regrades = @influence.regrades(@home.mix, mix)
  if regrades.is_empty() { return }

  @inquest.start(wants_surplus: false)
  for site in 0..@watches.size {
    @move_watch(site, mix, regrades)
    rows = @watches[site].rows()
    if rows == 0 { continue }
    still = Shift(@influence, @watches[site].source, [])
    for start in 0..rows by watch.rows_at_once {
      @watches[site].preview(still, start, edit @inquest.found)
      @correct_watches(mix, inquest.full_batch)
    }
  }

  @correct_watches(mix, 1)
  @home = Frozen.of(Witnesses { mix, failures: @inquest.found.failures })
}

// Has a site's watch follow these changes, or replaces it with one that covers the new mix.
fn Scout.move_watch(edit self, site: Size, mix: [GradeId], regrades: [Regrade]) {
  current = @watches[site].source
  is_stale =
    regrades.size > long_jump and current.envelope != post.envelope_of(@influence, site, mix)
  if current.covers(@influence, regrades) and not is_stale {
    if current.count > 0 {
      @watches[site].edit_value(watched => watched.follow(@influence, regrades))
    }

    return
  }

  var source = @post_for(site, mix)
  sift(edit source, @lot.size)
  if watch.bytes(source) + @watches.sum(watched => watch.bytes(watched.source)) > @max_bytes {
    fail Overloaded {}
  }

  @watches[site] = Frozen.of(Watch(@influence, source, mix))
  @own.add_post(source)
}

// Solves for the doubts about a new home mix, and keeps the answers.
fn Scout.correct_watches(edit self, mix: [GradeId], batch: Size) {
  @inquest.resolve(mix, batch, (doubt, volts, error) => {
    @watches[doubt.site].edit_value(watched => watched.correct(@influence, doubt, volts, error))
  })
}

// Finds or makes a post whose envelope covers the mix.
fn Scout.post_for(self, site: Size, mix: [GradeId]) -> Frozen<Post> {
  envelope = post.envelope_of(@influence, site, mix)
  known = @own.find_post(site, envelope) else @common.find_post(site, envelope)
  known else Frozen.of(Post(@influence, @lot, site, envelope))
}

// Has a post find every suspect before this position.
fn sift(edit source: Frozen<Post>, end: Size) {
  if not source.has_sifted(end) { source.edit_value(unfinished => unfinished.sift_up_to(end)) }
}
