// Chooses how a search counts the copies that each mix loses. After that, the only change is that a
// scout which runs out of memory gives way to building every copy.
import ../scout/archive
import ../scout/scout { Scout, usual_budget }
import ../shortcuts/influence { Influence }
import ../shortcuts/shortcuts { Shortcuts }
import ../trial/bench { Bench }
import ../trial/tally { Tally }
import ../trial/variation { Lot }
import ./allowance { Allowance }
import ./survey
import ./tester { Tester }

pub type Strategy =
  | by_bounds(read Shortcuts)  // quick and exact
  | by_survey(Influence)       // quick, but it may miscount
  | every_copy                 // slow and exact

// A search that builds every copy takes about as long as its moves, parts, copies and corners
// multiplied together. This many take from half a second to five, on four cores.
pub const usual_patience = 5e7

// `listed` is how the listed grades did on this lot. Returns none if it finds that there's no good
// mix to start from, and so no need to search.
pub fn choose(rig: Bench, lot: Lot, allowed: Allowance, listed: Tally, patience: F64) -> Strategy? {
  if not needs_survey(rig, lot, patience) { return exact(rig, lot, allowed) }
  if not has_good_start(rig, lot, allowed, listed) { return none }

  surveyed = survey.measure(rig, lot) else return :every_copy
  if can_guide(surveyed, lot, allowed, usual_budget) { :by_survey(surveyed) } else { :every_copy }
}

// The quickest one that never miscounts. `budget` is a scout's, in bytes.
pub fn exact(rig: Bench, lot: Lot, allowed: Allowance, budget: Size = usual_budget) -> Strategy {
  shortcuts = rig.shortcuts else return :every_copy

  // If most copies may be lost, bounds could clear few.
  if 2 * allowed.losses > lot.size { return :every_copy }
  if not can_guide(shortcuts.influence, lot, allowed, budget) { return :every_copy }
  :by_bounds(shortcuts)
}

// A survey may miscount, so it's only for a long search that bounds can't shorten. The answer
// mustn't depend on the solver or the clock, or the report would.
internal fn needs_survey(rig: Bench, lot: Lot, patience: F64) -> Bool {
  circuit = rig.circuit
  moves = circuit.moves_from(circuit.listed_mix())
  work = F64(moves.size) * F64(circuit.parts.size) * F64(lot.size) * F64(rig.corners.size)
  if work <= patience { return false }

  // The plain solver's bench has no shortcuts, so this finds those that the other's would have.
  shortcuts = match rig.solver {
    :vector => rig.shortcuts
    :plain => Shortcuts.if_useful(circuit, rig.wiring, rig.steps, rig.corners)
  }

  not (shortcuts is some(found) and scout.can_set_out(found.influence))
}

// With no good mix to start from, a search ends at once, and a survey would take far longer.
fn has_good_start(rig: Bench, lot: Lot, allowed: Allowance, listed: Tally) -> Bool {
  if listed.built - listed.passed <= allowed.losses { return true }
  var tester = Tester(rig, lot, allowed, scout: none)
  tester.losses(rig.circuit.tightest_mix()) is not none
}

fn can_guide(influence: Influence, lot: Lot, allowed: Allowance, budget: Size) -> Bool {
  archive.likely_bytes(influence, lot.size, allowed.losses) <= budget
    and scout.can_set_out(influence)
}

// The scout that follows this strategy, if it has one.
pub fn Strategy.scout(
  self,
  rig: Bench,
  lot: Lot,
  allowed: Allowance,
  budget: Size = usual_budget,
) -> Scout? {
  match self {
    :by_bounds(shortcuts) => Scout(rig, shortcuts.influence, shortcuts.recipe, lot, allowed, budget)
    :by_survey(influence) => Scout(rig, influence, none, lot, allowed, budget)
    :every_copy => none
  }
}
