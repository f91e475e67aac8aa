// Counts the copies that a mix loses, exactly as a full trial would, while solving very few.
//
// The search asks about mixes that differ from its "home" mix in a part or two. Most copies can't
// fail in any of them, and most of the rest stay on the same side of their limits. Only a copy
// whose verdict is in doubt gets solved.
import parallel
import ./allowance { Allowance }
import ./bench { Bench }
import ./design { GradeId, Mix }
import ./inquest { Inquest }
import ./post { Post }
import ./recipe { Recipe }
import ./variation { Lot }
import ./influence { Regrade }
import ./shift { Failure, Shift }
import ./watch { Watch }

// A scout's memory grows with the lot, and a full trial's doesn't. So there's none for more copies
// than this, and one gives up before it holds more voltages than this.
const max_copies = 1 << 27
const max_load = 1 << 24

pub data Overloaded {}

const posts_per_point = 8

// How many suspects are worth handing to another core.
const estimate_share = 1024

// Copies that are known to fail in a mix. Most of them fail in similar mixes too.
data Witnesses { mix: Mix, failures: List<Failure> }

pub type Scout {
  guide: read Recipe,
  lot: Lot,
  max_load: Size,
  home: Witnesses,

  // For each test point, a watch on the home mix, and some posts in the order of their latest use.
  watches: List<Watch>,
  posts: List<List<Post>>,

  // For a part and a grade, the witnesses against the latest mixes that were ruled out by it.
  objections: Map<(Size, GradeId), List<Witnesses>> = Map(),
  count: Inquest,
}

// Returns none if the design has no bounds, if the lot is huge, or if a nominal voltage isn't clear
// of its limits, which leaves no copy above suspicion.
pub fn Scout.of(rig: Bench, lot: Lot, allowed: Allowance) -> Scout? {
  guide = rig.guide else return none
  if lot.size > max_copies { return none }

  home = Witnesses { mix: List.filled(rig.circuit.parts.size, design.exact), failures: [] }
  firsts = List.filled_by(rig.circuit.test_points.size, point => Post(guide, lot, point, home.mix))
  if not firsts.all(first => first.is_complete()) { return none }
  watches = firsts.map(first => Watch(guide, first, home.mix))
  posts = List.filled(watches.size, List<Post>())
  Scout { guide, lot, max_load, home, watches, posts, count: Inquest(rig, guide, allowed, lot) }
}

// Returns none if the mix loses too many copies. `latest` is the part that was last regraded.
pub fn Scout.losses(edit self, mix: [GradeId], latest: Size?) -> Size? {
  sway = @guide.sway
  regrades = sway.regrades(@home.mix, mix)
  @count.start()
  @count.recall(sway.reaches(regrades), @home.failures)
  move = latest.map(part => (part, mix[part]))
  if move is some(made) and @objections.get(made) is some(earlier) {
    for against in earlier {
      @count.recall(sway.reaches(sway.regrades(against.mix, mix)), against.failures)
      if @count.is_too_high() { return none }
    }
  }

  // The test points that have left their envelopes are the likeliest to rule the mix out.
  @survey_strays(mix, regrades)
  @survey_watches(mix, regrades)
  if not @count.is_too_high() { return @count.losses() }
  if move is some(made) {
    edit kept = @objections.get_or_insert(made, [])
    kept.insert(0, Witnesses { mix, failures: @count.found.failures })
    kept.truncate(2)
  }

  none
}

// Looks for failures at the test points whose watches don't cover the mix. It takes them all
// through the lot together, since a few failures at each may be enough.
fn Scout.survey_strays(edit self, mix: [GradeId], regrades: [Regrade]) {
  var strays = List<Size>()
  for point in 0..@watches.size {
    if @watches[point].covers(@guide, regrades) { continue }
    @bring_post(point, mix)
    if not @posts[point][0].seasons.is_empty() { strays.push(point) }
  }

  if strays.is_empty() { return }
  whole = @guide.sway.regrades_from_exact(mix)
  shifts = strays.map(point => Shift(@guide, @lot, point, @posts[point][0].seasons, whole))
  var start: Size = 0
  while start < @lot.size and not @count.is_ample() {
    end = post.stretch_end(@lot, start)
    for index, point in strays {
      @posts[point][0].sift_up_to(end)
      shares = @posts[point][0].suspects_between(start, end).chunks(estimate_share).list()
      for found in parallel.map(shares, suspects => shifts[index].estimate(suspects)) {
        @count.found.failures.extend(found.failures)
        @count.found.doubts.extend(found.doubts)
      }
    }

    @count.resolve(mix, inquest.full_batch, (_, _, _) => {})
    start = end
  }

  @check_load()
}

// Looks for failures at the other test points, starting with those that move most.
fn Scout.survey_watches(edit self, mix: [GradeId], regrades: [Regrade]) {
  if @count.is_too_high() { return }
  reaches = @guide.sway.reaches(regrades)
  points = List.filled_by(@watches.size, point => point).filter(point => {
    @watches[point].load() > 0 and @watches[point].covers(@guide, regrades)
  })

  for point in points.sorted_by(point => -reaches[point]) {
    @watches[point].preview(@guide, regrades, edit @count.found)
    @count.resolve(mix, inquest.full_batch, (_, _, _) => {})
    if @count.is_too_high() { return }
  }

  @count.resolve(mix, 1, (_, _, _) => {})
}

// Makes this the home mix.
pub fn Scout.settle(edit self, mix: [GradeId]) {
  regrades = @guide.sway.regrades(@home.mix, mix)
  if regrades.is_empty() { return }

  @count.start()
  for point in 0..@watches.size {
    // After a long jump, a narrower envelope may do.
    is_stale =
      regrades.size > 8 and @watches[point].envelope != post.envelope_of(@guide, point, mix)
    if is_stale or not @watches[point].covers(@guide, regrades) {
      @bring_post(point, mix)
      while not @posts[point][0].is_complete() {
        @posts[point][0].sift_up_to(@lot.size)
        @check_load()
      }

      @watches[point] = Watch(@guide, @posts[point][0], mix)
    } else {
      @watches[point].follow(@guide, regrades)
    }

    @watches[point].preview(@guide, [], edit @count.found)
  }

  @count.resolve(
    mix,
    1,
    (doubt, volts, error) => @watches[doubt.point].correct(@guide, doubt, volts, error),
  )
  @home = Witnesses { mix, failures: @count.found.failures }
}

// Finds or makes a post that covers the mix, and puts it first.
fn Scout.bring_post(edit self, point: Size, mix: [GradeId]) {
  edit shelf = @posts[point]
  envelope = post.envelope_of(@guide, point, mix)
  known = shelf.find_where(one => one.envelope == envelope)
  chosen = if known is some(index) {
    shelf.remove(index)
  } else {
    Post(@guide, @lot, point, envelope)
  }

  shelf.insert(0, chosen)
  shelf.truncate(posts_per_point)
}

fn Scout.check_load(self) {
  suspects = @posts.sum(shelf => shelf.sum(one => one.suspects.size))
  if suspects + @watches.sum(one => one.load()) > @max_load { fail Overloaded {} }
}
