// Proposes mixes of grades that are cheaper than the listed one, and look as if they meet the
// target.
//
// It tries every mix on the same copies, so that the difference between two mixes isn't noise. But
// that also favors a mix that's lucky on those copies, so nothing here is advice until it has been
// confirmed on others. It's a local search, and may miss the very cheapest mix.
import ../design/design { Design, GradeId, Mix, Money, Move }
import ../trial/bench { Bench }
import ../trial/tally { Tally }
import ../trial/variation { Lot }
import ./allowance { Allowance }
import ./strategy { usual_patience }
import ./tester { Tester }

// How many of the savings that the first descent missed get a descent of their own.
const restarts = 3

fn saving_of(move: Move, circuit: Design, mix: [GradeId]) -> Money {
  circuit.grades[mix[move.part]].price - circuit.grades[move.grade].price
}

// Returns mixes in the order in which to try them, cheapest first. `listed` is how the listed
// grades did on this lot.
pub fn propose(rig: Bench, lot: Lot, listed: Tally, patience: F64 = usual_patience) -> List<Mix> {
  allowed = Allowance(rig.circuit.target, listed)
  chosen = strategy.choose(rig, lot, allowed, listed, patience) else return []
  var search = Tester(rig, lot, allowed, chosen.scout(rig, lot, allowed))
  explore(edit search)
  shortlist(search)
}

fn explore(edit search: Tester) {
  circuit = search.rig.circuit
  ends = descend(edit search, [circuit.listed_mix(), circuit.tightest_mix()])
  if ends.min_by(mix => circuit.cost(mix)) is some(best) {
    restarted = restart(edit search, best)
    trade(edit search, restarted)
  }
}

fn savings_from(circuit: Design, mix: [GradeId]) -> List<Move> {
  circuit.moves_from(mix).filter(move => saving_of(move, circuit, mix) > 0)
}

// Loosens each start that doesn't lose too many copies, and returns the results in order.
fn descend(edit search: Tester, starts: [Mix]) -> List<Mix> {
  outcomes = search.fan_out(starts, (edit fork, start) => {
    if fork.losses(start) is not none {
      fork.try_moves(start, savings_from(fork.rig.circuit, start))
    }

    loosen(edit fork, start, held: none)
  })

  for outcome in outcomes { search.accept(outcome) }
  outcomes.filter_map(outcome => outcome.found)
}

// A move, and what it saved for each copy that it lost when it was last measured, on this `turn`.
data Offer { move: Move, merit: F64, turn: Size }

fn Offer.is_before(self, other: Offer) -> Bool {
  @merit > other.merit or (@merit == other.merit and @turn < other.turn)
}

// Takes the move that saves most for each copy that it loses, until none is left within the allowed
// losses. The part `held` keeps its grade. Returns none if `start` itself loses too many.
fn loosen(edit search: Tester, start: [GradeId], held: Size?) -> Mix? {
  circuit = search.rig.circuit
  var mix = copy start, losses = try search.losses(start)

  // Every move is measured once. It seldom gets better as others are taken, so after that only the
  // leader's merit is measured again.
  moves = circuit.moves_from(mix)
  var offers = Heap<Offer>(), turn: Size = 0
  while (moves.get(turn) else offers.pop(Offer.is_before)?.move) is some(move) {
    turn += 1
    saving = saving_of(move, circuit, mix)
    if saving <= 0 or held == move.part { continue }

    next = design.regraded(mix, move.part, move.grade)
    next_losses = search.losses(next, move) else continue
    merit = F64(saving.units) / F64(max(next_losses - losses, 0) + 1)
    if turn < moves.size or (offers.peek() is some(leader) and leader.merit > merit) {
      offers.push(Offer { move, merit, turn }, Offer.is_before)
    } else {
      mix = next
      losses = next_losses

      // A trade takes so few moves that settling after each one would cost more than it saves.
      if held is none { search.settle(mix) }
    }
  }

  mix
}

// Small savings can use up the losses that a large one needs. So this starts again from the
// tightest grades, with one of the largest savings that `best` lacks taken first. Returns the
// cheapest result.
fn restart(edit search: Tester, best: Mix) -> Mix {
  circuit = search.rig.circuit
  missed = savings_from(circuit, best).sorted_by(move => -saving_of(move, circuit, best))
  starts = missed.first_items(restarts)
    .map(move => design.regraded(circuit.tightest_mix(), move.part, move.grade))

  var cheapest = copy best
  for found in descend(edit search, starts) {
    if circuit.cost(found) < circuit.cost(cheapest) { cheapest = found }
  }

  cheapest
}

// Few trades succeed, so this many are tried at once. Those after a success are tried again.
const trades_at_once = 64

// Buys one part in a better grade and loosens the others, for as long as that lowers the cost.
fn trade(edit search: Tester, start: [GradeId]) {
  circuit = search.rig.circuit
  var best = copy start, has_improved = true, fruitless = Set<Move>()
  while has_improved {
    has_improved = false
    moves = circuit.moves_from(best)
    var done: Size = 0
    while done < moves.size {
      if fruitless.is_empty() { search.rehearse(best, savings_from(circuit, best)) }
      outcomes = search.fan_out(moves[done..].first_items(trades_at_once), (edit fork, move) => {
        if fruitless.has(move) { none } else { try_trade(edit fork, best, move) }
      })

      for outcome in outcomes {
        search.accept(outcome)
        fruitless.add(moves[done])
        done += 1
        best = outcome.found else continue
        has_improved = true
        fruitless.clear()
        break
      }
    }
  }
}

// Returns none unless the trade lowers the cost.
fn try_trade(edit search: Tester, best: [GradeId], move: Move) -> Mix? {
  tightened = design.regraded(best, move.part, move.grade)
  if (try search.losses(tightened, move)) >= (try search.losses(best)) { return none }
  traded = try loosen(edit search, tightened, held: move.part)
  if search.rig.circuit.cost(traded) < search.rig.circuit.cost(best) { traded } else { none }
}

// The cheapest mix, and then fallbacks that lose no more copies than those before them. Each fresh
// trial is another chance to pass by luck, so there are only a few, and ever further apart in cost.
fn shortlist(search: Tester) -> List<Mix> {
  circuit = search.rig.circuit
  listed_cost = circuit.cost(circuit.listed_mix())
  var chosen = List<Mix>(), fewest = search.allowed.losses, rank = 0
  for (cost, losses, mix) in search.tried.good_mixes(circuit) {
    if cost >= listed_cost or losses > fewest { continue }
    fewest = losses
    rank += 1
    if rank.is_power_of_two() { chosen.push(search.tried.unpack(mix)) }
  }

  chosen
}
