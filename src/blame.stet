// Finds the parts behind failures by reworking each failed copy, as a technician would: swap one
// part for an exact one, and see whether the copy now passes.
import ./design/design { GradeId }
import ./shortcuts/influence { Influence }
import ./shortcuts/quick
import ./shortcuts/shortcuts { Shortcuts }
import ./trial/bench { Bench, Counts }
import ./trial/tally
import ./trial/variation { CopyKey, Lot }

pub data Blame {
  failed: Size,

  // For each part, the failed copies that pass once it's exact. Several parts may cure one copy.
  cures: List<Size>,

  // The failed copies that no single part cures.
  uncured: Size,
}

// Tries the lot with the listed grades, and looks into its failures.
pub fn assign(rig: Bench, lot: Lot) -> (Counts, Blame) {
  claim rig.has_counted(result.0, rig.circuit.listed_mix(), lot)

  (counts, found) =
    rig.run_and_inspect(rig.circuit.listed_mix(), lot, failed => rework(rig, failed))
  (counts, total(rig, found))
}

fn total(rig: Bench, found: [Blame]) -> Blame {
  Blame {
    failed: found.sum(piece => piece.failed),
    cures: List.filled_by(
      rig.circuit.parts.size,
      part => Size(found.sum(piece => piece.cures[part])),
    ),
    uncured: found.sum(piece => piece.uncured),
  }
}

// The positions of the parts that cure any failure, from most cures to fewest.
pub fn Blame.ranking(self) -> List<Int> {
  List
    .filled_by(@cures.size, part => part)
    .filter(part => @cures[part] > 0)
    .sorted_by(part => -@cures[part])
}

// Tries each part as a cure for each failed copy.
fn rework(rig: Bench, failed: [CopyKey]) -> Blame {
  listed = rig.circuit.listed_mix()
  screen = Screen(rig, listed, failed)
  var cures = List.filled(listed.size, Size(0)), is_cured = List.filled(failed.size, false)
  for part, grade in listed {
    if grade == design.exact { continue }
    curable = screen.curable(rig, listed, failed, part)
    if curable.is_empty() { continue }

    reworked = design.regraded(listed, part, design.exact)
    verdicts = rig.overall_verdicts(reworked, curable.map(index => failed[index]))
    for at in tally.positions_of(:passed, verdicts) {
      cures[part] += 1
      is_cured[curable[at]] = true
    }
  }

  Blame { failed: failed.size, cures, uncured: is_cured.count(cured => not cured) }
}

// A cheap way to rule out copies that a part can't cure. It only saves time.
type Screen =
  | by_depth(read Influence, List<Breach>)  // Some are further out than the part can move them.
  | by_corner(List<Group>)                  // Some still fail where they first did.
  | keep_all

fn Screen.new(rig: Bench, listed: [GradeId], failed: [CopyKey]) -> Screen {
  if failed.is_empty() { return :keep_all }
  if rig.shortcuts is some(shortcuts) {
    return :by_depth(shortcuts.influence, deepest_breaches(shortcuts, listed, failed))
  }

  if rig.corners.size > 1 { :by_corner(by_first_failure(rig, listed, failed)) } else { :keep_all }
}

// The positions of the failed copies that this part might cure.
fn Screen.curable(self, rig: Bench, listed: [GradeId], failed: [CopyKey], part: Size) -> List<Int> {
  match self {
    :by_depth(influence, breaches) => {
      steepest = influence.steepest[part]
      distance = influence.distance(listed[part], design.exact)
      var curable = List.filled_by(failed.size, index => index)
      curable.retain(index => breaches[index].depth <= steepest[breaches[index].site] * distance)
      curable
    }
    :by_corner(groups) => {
      reworked = design.regraded(listed, part, design.exact)
      groups.flat_map(group => passes_in(rig, group.corner, reworked, failed, group.members))
    }
    :keep_all => List.filled_by(failed.size, index => index)
  }
}

// The positions of the failed copies for which this is the first corner that they don't pass.
data Group { corner: Size, members: List<Int> }

fn by_first_failure(rig: Bench, mix: [GradeId], failed: [CopyKey]) -> List<Group> {
  var groups = List<Group>(), left = List.filled_by(failed.size, index => index)
  for corner in 0..rig.corners.size {
    if left.is_empty() { break }
    passes = passes_in(rig, corner, mix, failed, left)
    members = Set.of(left).difference(Set.of(passes)).keys()
    if not members.is_empty() { groups.push(Group { corner, members }) }
    left = passes
  }

  groups
}

// Of the failed copies at these positions, returns those that pass in one corner with this mix.
fn passes_in(
  rig: Bench,
  corner: Size,
  mix: [GradeId],
  failed: [CopyKey],
  members: [Int],
) -> List<Int> {
  verdicts = rig.verdicts_at(corner, mix, members.map(index => failed[index]))
  tally.positions_of(:passed, verdicts).map(at => members[at])
}

// A site whose weighted voltage is at least `depth` beyond a limit.
data Breach { site: Size, depth: F32 }

fn deepest_breaches(shortcuts: Shortcuts, mix: [GradeId], failed: [CopyKey]) -> List<Breach> {
  var deepest = List.filled(failed.size, Breach { site: 0, depth: 0.0 })
  for at, corner in shortcuts.recipe.corners {
    for point, voltages in quick.voltages(shortcuts.recipe, corner, mix, failed) {
      (gauge, site) = (corner.gauges[point], shortcuts.influence.sites.of_points[at][point])
      weight = shortcuts.influence.trend(at, site).weight
      for index, volts in voltages {
        depth = weight * (gauge.limits.excess(volts) - gauge.error)
        if depth > deepest[index].depth { deepest[index] = Breach { site, depth } }
      }
    }
  }

  deepest
}
