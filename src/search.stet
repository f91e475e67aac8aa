// Proposes mixes of grades that are cheaper than the listed one, and look as if they meet the
// target.
//
// It tries every mix on the same copies, so that the difference between two mixes isn't noise. But
// that also favors a mix that's lucky on those copies, so nothing here is advice until it has been
// confirmed on others. It's a local search, and may miss the very cheapest mix.
import ./allowance { Allowance }
import ./bench { Bench }
import ./design { Design, GradeId, Mix, Money }
import ./ledger { Ledger }
import ./scout { Scout }
import ./tally { Tally }
import ./variation { Lot }

// How many of the savings that the first descent missed get a descent of their own.
const restarts = 3

type Search { rig: read Bench, lot: Lot, allowed: Allowance, tried: Ledger, counter: Scout? }

// Buying one part in another grade.
data Move { part: Size, grade: GradeId }

fn Move.saving(self, circuit: Design, mix: [GradeId]) -> Money {
  circuit.grades[mix[@part]].price - circuit.grades[@grade].price
}

// Returns mixes in the order in which to try them, cheapest first. `listed` is how the listed
// grades did on this lot.
pub fn propose(rig: Bench, lot: Lot, listed: Tally) -> List<Mix> {
  var search = Search.new(rig, lot, listed)
  starts = [rig.circuit.listed_mix(), tightest_mix(rig.circuit)]
  ends = starts.filter_map(start => search.loosen(start, held: none))
  if ends.min_by(mix => rig.circuit.cost(mix)) is some(best) { search.trade(search.restart(best)) }

  search.shortlist()
}

fn Search.new(rig: Bench, lot: Lot, listed: Tally) -> Search {
  allowed = Allowance(rig.circuit.target, listed)
  Search { rig, lot, allowed, tried: Ledger(rig.circuit), counter: Scout.of(rig, lot, allowed) }
}

// Gives each part the grade of its family that strays least at the harshest temperature.
fn tightest_mix(circuit: Design) -> Mix {
  swing = circuit.widest_swing()
  circuit.parts.map(part => {
    circuit.alternatives(part.grade).min_by(id => {
      circuit.grades[id].tolerance + circuit.grades[id].drift * swing
    }) else panic("a grade is in its own family")
  })
}

// Every move that changes the mix.
fn moves_from(circuit: Design, mix: [GradeId]) -> List<Move> {
  families = List.filled_by(circuit.grades.size, grade => circuit.alternatives(grade))
  var moves = List<Move>()
  for part, current in mix {
    for grade in families[current] {
      if grade != current { moves.push(Move { part, grade }) }
    }
  }

  moves
}

// A move, and what it saved for each copy that it lost when it was last measured, on this `turn`.
data Offer { move: Move, merit: F64, turn: Size }

fn Offer.is_before(self, other: Offer) -> Bool {
  @merit > other.merit or (@merit == other.merit and @turn < other.turn)
}

// Takes the move that saves most for each copy that it loses, until none is left within the allowed
// losses. The part `held` keeps its grade. Returns none if `start` itself loses too many.
fn Search.loosen(edit self, start: [GradeId], held: Size?) -> Mix? {
  var mix = copy start, losses = try @losses(start)
  if held is none { @settle(mix) }

  // Every move is measured once. It seldom gets better as others are taken, so after that only the
  // leader's merit is measured again.
  moves = moves_from(@rig.circuit, mix)
  var offers = Heap<Offer>(), turn: Size = 0
  while (moves.get(turn) else offers.pop(Offer.is_before)?.move) is some(move) {
    turn += 1
    saving = move.saving(@rig.circuit, mix)
    if saving <= 0 or held == move.part { continue }

    next = design.regraded(mix, move.part, move.grade)
    next_losses = @losses(next, move.part) else continue
    merit = F64(saving.units) / F64(max(next_losses - losses, 0) + 1)
    if turn < moves.size or (offers.peek() is some(leader) and leader.merit > merit) {
      offers.push(Offer { move, merit, turn }, Offer.is_before)
    } else {
      mix = next
      losses = next_losses
      @settle(mix)
    }
  }

  mix
}

// Small savings can use up the losses that a large one needs. So this starts again from the
// tightest grades, with one of the largest savings that `best` lacks taken first. Returns the
// cheapest result.
fn Search.restart(edit self, best: [GradeId]) -> Mix {
  circuit = @rig.circuit
  missed = moves_from(circuit, best)
    .filter(move => move.saving(circuit, best) > 0)
    .sorted_by(move => -move.saving(circuit, best))

  var cheapest = copy best
  for move in missed.first_items(restarts) {
    start = design.regraded(tightest_mix(circuit), move.part, move.grade)
    found = @loosen(start, held: none) else continue
    if circuit.cost(found) < circuit.cost(cheapest) { cheapest = found }
  }

  cheapest
}

// Buys one part in a better grade and loosens the others, for as long as that lowers the cost.
fn Search.trade(edit self, start: [GradeId]) {
  var best = copy start, has_improved = true, fruitless = Set<Move>()
  while has_improved {
    has_improved = false
    for move in moves_from(@rig.circuit, best) {
      if fruitless.has(move) { continue }
      fruitless.add(move)
      best = @try_trade(best, move) else continue
      has_improved = true
      fruitless.clear()
    }
  }
}

// Returns none unless the trade lowers the cost.
fn Search.try_trade(edit self, best: [GradeId], move: Move) -> Mix? {
  @settle(best)
  tightened = design.regraded(best, move.part, move.grade)
  if not @loses_fewer(tightened, best) { return none }
  traded = try @loosen(tightened, held: move.part)
  if @rig.circuit.cost(traded) < @rig.circuit.cost(best) { traded } else { none }
}

fn Search.loses_fewer(edit self, mix: [GradeId], other: [GradeId]) -> Bool {
  @losses(mix) is some(fewer) and @losses(other) is some(more) and fewer < more
}

// Returns none if the mix loses too many copies.
fn Search.losses(edit self, mix: [GradeId], latest: Size? = none) -> Size? {
  if @tried.find(mix) is some(known) { return known }
  measured = @measure(mix, latest)
  @tried.record(mix, measured)
  measured
}

// Says that the next mixes will be close to this good one.
fn Search.settle(edit self, mix: [GradeId]) {
  edit counter = @counter else return
  counter.settle(mix) catch _ { @counter = none }
}

fn Search.measure(edit self, mix: [GradeId], latest: Size?) -> Size? {
  edit counter = @counter else return @measure_in_full(mix)
  counter.losses(mix, latest) catch _ {
    @counter = none
    @measure_in_full(mix)
  }
}

fn Search.measure_in_full(self, mix: [GradeId]) -> Size? {
  if @allowed.pilot_size > 0 {
    pilot = @rig.run(mix, Lot { ..@lot, size: @allowed.pilot_size }).overall
    if pilot.built - pilot.passed > @allowed.pilot_losses { return none }
  }

  losses = @lot.size - @rig.run(mix, @lot).overall.passed
  if losses <= @allowed.losses { losses } else { none }
}

// The cheapest mix, and then fallbacks that lose no more copies than those before them. Each fresh
// trial is another chance to pass by luck, so there are only a few, and ever further apart in cost.
fn Search.shortlist(self) -> List<Mix> {
  circuit = @rig.circuit
  listed_cost = circuit.cost(circuit.listed_mix())
  var shortlist = List<Mix>(), fewest = @allowed.losses, rank = 0
  for (cost, losses, mix) in @tried.good_mixes(circuit) {
    if cost >= listed_cost or losses > fewest { continue }
    fewest = losses
    rank += 1
    if rank.is_power_of_two() { shortlist.push(@tried.unpack(mix)) }
  }

  shortlist
}
