// How many copies a mix may lose in the search. A copy is lost if it fails or is unsolved.
import ../trial/tally { Tally, Target }

// A mix is first tried on this many copies, which is enough to rule out most bad ones.
const pilot_size = 2048

// How many standard deviations a mix has to be above the target, so that it's likely to be
// confirmed. Two are too few, since the best of hundreds of mixes is usually a lucky one.
const margin = 3.0

// The most losses in the whole lot, and in its first `pilot_size` copies.
pub data Allowance { losses: Size, pilot_size: Size = 0, pilot_losses: Size = 0 }

// `listed` is how the listed grades did on the lot.
pub fn Allowance.new(target: Target, listed: Tally) -> Allowance {
  // A mix needs no margin if it does as well as listed grades that meet the target.
  accepted = if listed.meets(target) { listed.built - listed.passed } else { 0 }
  losses = max(accepted, losses_with_margin(target, listed.built))
  if listed.built <= 2 * pilot_size { return Allowance { losses } }

  // A mix that's good enough goes over this bound less than once in 10,000 pilots.
  expected = F64(losses) * F64(pilot_size) / F64(listed.built)
  bound = (expected + 4.0 * expected.sqrt() + 4.0).floor()
  Allowance { losses, pilot_size, pilot_losses: bound.to_int() else panic("the bound is small") }
}

// This is negative if the lot is too small to show a margin.
fn losses_with_margin(target: Target, copies: Size) -> Int {
  passes = tally.passes_needed(target, copies)
  losses = F64(copies - passes)
  deviation = (losses * F64(passes) / F64(copies)).sqrt()
  (losses - margin * deviation).floor().to_int() else panic("a lot isn't empty")
}
