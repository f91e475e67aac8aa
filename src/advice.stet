// Decides whether to suggest a cheaper mix. The search only proposes, and fresh copies decide.
import ./design/design { Mix }
import ./search/search
import ./trial/bench { Bench, Counts }
import ./trial/tally { Tally }
import ./trial/variation { Lot }

// A mix, the fresh lot that it was tried on, and how it did.
pub data Trial { mix: Mix, lot: Lot, counts: Counts }

pub data Advice { rejected: List<Trial>, suggested: Trial? }

// `lot` is for the search, and `listed` is how the listed grades did on it. Fresh copies come from
// the lots after it.
pub fn advise(rig: Bench, lot: Lot, listed: Tally) -> Advice {
  claim if result.suggested is some(trial) { is_sound(trial, rig, lot) }
  claim if result.suggested is some(trial) { trial.counts == rig.run(trial.mix, trial.lot) }
  claim before search.propose(_, searched, _, _) { searched == lot }

  confirm(rig, search.propose(rig, lot, listed), lot)
}

spec fn is_sound(trial: Trial, rig: Bench, searched: Lot) -> Bool {
  circuit = rig.circuit
  is_cheaper = circuit.total_price(trial.mix) < circuit.total_price(circuit.listed_mix())
  is_fresh = trial.lot.seed == searched.seed and trial.lot.first >= searched.first + searched.size
  is_full_size = trial.lot.size == searched.size and trial.counts.cover(searched.size)
  meets_target = trial.counts.overall.passed * 1_000_000 >= circuit.target.units * searched.size
  is_counted = rig.has_counted(trial.counts, trial.mix, trial.lot)
  circuit.allows(trial.mix)
    and is_cheaper
    and is_fresh
    and is_full_size
    and is_counted
    and meets_target
}

// No copy that confirms a suggestion is one that the search was given.
pub proof fn fresh_copies_are_unseen(trial: Trial, rig: Bench, searched: Lot) {
  require is_sound(trial, rig, searched)
  claim every position, key in trial.lot.copies() {
    every seen_at, seen in searched.copies() { key != seen }
  } by {
    variation.keys_differ(searched.seed, searched.first + seen_at, trial.lot.first + position)
  }
}

// Suggests the first cheaper proposal that meets the target. Each gets a lot of its own.
fn confirm(rig: Bench, proposals: [Mix], searched: Lot) -> Advice {
  require proposals.all(mix => rig.circuit.allows(mix))
  claim if result.suggested is some(trial) { is_sound(trial, rig, searched) }
  claim if result.suggested is some(trial) { trial.counts == rig.run(trial.mix, trial.lot) }
  claim if result.suggested is some(trial) {
    every earlier in result.rejected { earlier.lot.first + earlier.lot.size <= trial.lot.first }
  }

  claim every trial in result.rejected { not trial.counts.overall.meets(rig.circuit.target) }
  claim every trial in result.rejected { rig.has_counted(trial.counts, trial.mix, trial.lot) }

  // It suggests nothing only if it has rejected every cheaper proposal.
  spec listed_price = rig.circuit.total_price(rig.circuit.listed_mix())
  claim if result.suggested is none {
    result.rejected.map(trial => trial.mix)
      == proposals.filter(mix => rig.circuit.total_price(mix) < listed_price)
  }

  var rejected = List<Trial>(), lot = searched
  for mix in proposals {
    if rig.circuit.cost(mix) >= rig.circuit.cost(rig.circuit.listed_mix()) { continue }
    lot = lot.next()
    trial = Trial { mix, lot, counts: rig.run(mix, lot) }
    if trial.counts.overall.meets(rig.circuit.target) {
      return Advice { rejected, suggested: trial }
    }

    rejected.push(trial)
  }

  Advice { rejected, suggested: none }
}
