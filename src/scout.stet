// Counts the copies that a mix loses, exactly as a full trial would, while solving very few.
//
// The search asks about mixes that differ from its "home" mix in a part or two. Most copies can't
// fail in any of them, and most of the rest stay on the same side of their limits. Only a copy
// whose verdict is in doubt gets solved.
import ./allowance { Allowance }
import ./bench { Bench }
import ./design { GradeId, Mix }
import ./inquest { Inquest }
import ./post { Post }
import ./recipe { Recipe }
import ./variation { Lot }
import ./watch { Failure }

// A scout's memory grows with the lot, and a full trial's doesn't. So there's none for more copies
// than this, and one gives up before it holds more voltages than this.
const max_copies = 1 << 27
const max_load = 1 << 24

pub data Overloaded {}

const spares_per_point = 6

// Copies that are known to fail in a mix. Most of them fail in similar mixes too.
data Witnesses { mix: Mix, failures: List<Failure> }

pub type Scout {
  rig: read Bench,
  guide: read Recipe,
  lot: Lot,
  max_load: Size,
  home: Witnesses,

  // For each test point, the post that's anchored at the home mix, and others by their latest use.
  posts: List<Post>,
  spares: List<List<Post>>,

  // For a part and a grade, the witnesses against the latest mixes that were ruled out by it.
  objections: Map<(Size, GradeId), List<Witnesses>> = Map(),
  count: Inquest,
}

// Returns none if the design has no bounds, if the lot is huge, or if a nominal voltage isn't clear
// of its limits, which leaves no copy above suspicion.
pub fn Scout.of(rig: Bench, lot: Lot, allowed: Allowance) -> Scout? {
  guide = rig.guide else return none
  if lot.size > max_copies { return none }

  home = Witnesses { mix: List.filled(rig.circuit.parts.size, design.exact), failures: [] }
  posts = List.filled_by(
    rig.circuit.test_points.size,
    point => Post(guide, lot, point, home.mix, home.mix),
  )
  if not posts.all(first => first.is_complete()) { return none }
  spares = List.filled(posts.size, List<Post>())
  Scout { rig, guide, lot, max_load, home, posts, spares, count: Inquest(allowed, lot) }
}

// Returns none if the mix loses too many copies. `latest` is the part that was last regraded.
pub fn Scout.losses(edit self, mix: [GradeId], latest: Size?) -> Size? {
  changed = design.differences(@home.mix, mix)
  @count.start()
  @count.recall(@guide.sway.reaches(@home.mix, mix, changed), @home.failures)
  move = latest.map(part => (part, mix[part]))
  if move is some(made) and @objections.get(made) is some(earlier) {
    for against in earlier {
      reaches = @guide.sway.reaches(against.mix, mix, design.differences(against.mix, mix))
      @count.recall(reaches, against.failures)
      if @count.is_too_high() { return none }
    }
  }

  @survey(mix, changed)
  if not @count.is_too_high() { return @count.losses() }
  if move is some(made) {
    edit kept = @objections.get_or_insert(made, [])
    kept.insert(0, Witnesses { mix, failures: @count.found.failures })
    kept.truncate(2)
  }

  none
}

// Counts the mix's losses, until there are too many.
fn Scout.survey(edit self, mix: [GradeId], changed: [Size]) {
  var strayed = List<Size>(), covered = List<Size>()
  for point in 0..@posts.size {
    if @posts[point].covers(@guide, mix, changed) {
      covered.push(point)
    } else {
      strayed.push(point)
    }
  }

  // The test points that have left their envelopes are the likeliest to rule the mix out.
  var shifts = List<watch.Shift>()
  for point in strayed {
    chosen = @take_spare(point, mix)
    shifts.push(
      chosen.watched.shift_to(@guide, mix, design.differences(chosen.watched.anchor, mix))
    )
    @shelve(point, chosen)
  }

  var start: Size = 0
  while start < @lot.size and not strayed.is_empty() {
    end = post.stretch_end(@lot, start)
    for index, point in strayed {
      edit spare = @spares[point][0]
      spare.sift_up_to(@guide, end)
      spare.watched.preview(@guide, shifts[index], start, end, edit @count.found)
    }

    @check_load()
    _ = @count.resolve(@rig, @guide, mix, inquest.full_batch)
    if @count.is_ample() { return }
    start = end
  }

  reaches = @guide.sway.reaches(@home.mix, mix, changed)
  for point in covered.sorted_by(point => -reaches[point]) {
    if @count.is_too_high() { return }
    watched = @posts[point].watched
    if watched.load() == 0 { continue }
    watched.preview(@guide, watched.shift_to(@guide, mix, changed), 0, @lot.size, edit @count.found)
    _ = @count.resolve(@rig, @guide, mix, inquest.full_batch)
  }

  _ = @count.resolve(@rig, @guide, mix, 1)
}

// Makes this the home mix. It has to be one that doesn't lose too many copies.
pub fn Scout.settle(edit self, mix: [GradeId]) {
  changed = design.differences(@home.mix, mix)
  if changed.is_empty() { return }

  @count.start()
  for point in 0..@posts.size {
    // After a long jump, a narrower envelope may do.
    is_stale = changed.size > 8 and @posts[point].envelope != post.envelope_of(@guide, point, mix)
    if is_stale or not @posts[point].covers(@guide, mix, changed) {
      chosen = @take_spare(point, mix)
      @shelve(point, replace(edit @posts[point], chosen))
    }

    @posts[point].watched.move_to(@guide, mix)
    while not @posts[point].is_complete() {
      @posts[point].sift_up_to(@guide, @lot.size)
      @check_load()
    }

    @posts[point].watched.preview(@guide, watch.Shift.still(), 0, @lot.size, edit @count.found)
  }

  for answer in @count.resolve(@rig, @guide, mix, 1) {
    @posts[answer.doubt.point].watched.correct(@guide, answer.doubt, answer.volts, answer.error)
  }

  @home = Witnesses { mix, failures: @count.found.failures }
}

// Finds or makes a post that covers the mix.
fn Scout.take_spare(edit self, point: Size, mix: [GradeId]) -> Post {
  edit shelf = @spares[point]
  envelope = post.envelope_of(@guide, point, mix)
  if shelf.find_where(spare => spare.envelope == envelope) is some(index) {
    return shelf.remove(index)
  }

  Post(@guide, @lot, point, envelope, mix)
}

fn Scout.shelve(edit self, point: Size, take spare: Post) {
  @spares[point].insert(0, spare)
  @spares[point].truncate(spares_per_point)
}

fn Scout.check_load(self) {
  spare = @spares.sum(shelf => shelf.sum(one => one.watched.load()))
  if spare + @posts.sum(one => one.watched.load()) > @max_load { fail Overloaded {} }
}
