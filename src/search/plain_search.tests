// The search as it was before tuning, which builds every copy of every mix. The real one has to
// propose the same mixes.
import ../design/design { Design, GradeId, Mix, Money }
import ../trial/bench { Bench }
import ../trial/tally { Tally, Target }
import ../trial/variation { Lot }

// A mix is first tried on this many copies, which is enough to rule out most bad ones.
const pilot_size = 2048

// How many standard deviations a mix has to be above the target, so that it's likely to be
// confirmed. Two are too few, since the best of hundreds of mixes is usually a lucky one.
const margin = 3.0

// How many of the savings that the first descent missed get a descent of their own.
const restarts = 3

// A copy is lost if it fails or is unsolved.
type Search {
  rig: read Bench,
  lot: Lot,
  allowed_losses: Size,

  // The losses of each mix that was tried, or none if it had too many.
  tried: Map<Mix, Size?>,
}

// Buying one part in another grade.
data Move { part: Size, grade: GradeId }

fn Move.saving(self, circuit: Design, mix: [GradeId]) -> Money {
  circuit.grades[mix[@part]].price - circuit.grades[@grade].price
}

// Returns mixes in the order in which to try them, cheapest first. `listed` is how the listed
// grades did on this lot.
pub fn propose(rig: Bench, lot: Lot, listed: Tally) -> List<Mix> {
  var search = Search.new(rig, lot, listed)
  starts = [rig.circuit.listed_mix(), tightest_mix(rig.circuit)]
  ends = starts.filter_map(start => search.loosen(start, held: none))
  if ends.min_by(mix => rig.circuit.cost(mix)) is some(best) { search.trade(search.restart(best)) }

  search.shortlist()
}

fn Search.new(rig: Bench, lot: Lot, listed: Tally) -> Search {
  // A mix needs no margin if it does as well as listed grades that meet the target.
  accepted = if listed.meets(rig.circuit.target) { listed.built - listed.passed } else { 0 }
  allowed_losses = max(accepted, losses_with_margin(rig.circuit.target, lot.size))
  Search { rig, lot, allowed_losses, tried: Map() }
}

// This is negative if the lot is too small to show a margin.
fn losses_with_margin(target: Target, copies: Size) -> Int {
  passes = tally.passes_needed(target, copies)
  losses = F64(copies - passes)
  deviation = (losses * F64(passes) / F64(copies)).sqrt()
  (losses - margin * deviation).floor().to_int() else panic("a lot isn't empty")
}

// Gives each part the grade of its family that strays least at the harshest temperature.
fn tightest_mix(circuit: Design) -> Mix {
  swing = circuit.widest_swing()
  circuit.parts.map(part => {
    circuit.alternatives(part.grade).min_by(id => {
      circuit.grades[id].tolerance + circuit.grades[id].drift * swing
    }) else panic("a grade is in its own family")
  })
}

// Every move that changes the mix.
fn moves_from(circuit: Design, mix: [GradeId]) -> List<Move> {
  var moves = List<Move>()
  for part, current in mix {
    for grade in circuit.alternatives(current) {
      if grade != current { moves.push(Move { part, grade }) }
    }
  }

  moves
}

// Takes the move that saves most for each copy that it loses, until none is left within the allowed
// losses. The part `held` keeps its grade. Returns none if `start` itself loses too many.
fn Search.loosen(edit self, start: [GradeId], held: Size?) -> Mix? {
  var mix = copy start, losses = try @losses(start)

  // A move seldom gets better as others are taken, so only the leader's merit is measured again.
  var queue = moves_from(@rig.circuit, mix).map(move => (move, F64.infinity()))
  while queue.find_max_by(((_, merit)) => merit) is some(leader) {
    (move, _) = queue.remove(leader)
    saving = move.saving(@rig.circuit, mix)
    if saving <= 0 or held == move.part { continue }

    next = design.regraded(mix, move.part, move.grade)
    next_losses = @losses(next) else continue
    merit = F64(saving.units) / F64(max(next_losses - losses, 0) + 1)
    if queue.any(((_, other)) => other > merit) {
      queue.push((move, merit))
    } else {
      mix = next
      losses = next_losses
    }
  }

  mix
}

// Small savings can use up the losses that a large one needs. So this starts again from the
// tightest grades, with one of the largest savings that `best` lacks taken first. Returns the
// cheapest result.
fn Search.restart(edit self, best: [GradeId]) -> Mix {
  circuit = @rig.circuit
  missed = moves_from(circuit, best)
    .filter(move => move.saving(circuit, best) > 0)
    .sorted_by(move => -move.saving(circuit, best))

  var cheapest = copy best
  for move in missed.first_items(restarts) {
    start = design.regraded(tightest_mix(circuit), move.part, move.grade)
    found = @loosen(start, held: none) else continue
    if circuit.cost(found) < circuit.cost(cheapest) { cheapest = found }
  }

  cheapest
}

// Buys one part in a better grade and loosens the others, for as long as that lowers the cost.
fn Search.trade(edit self, start: [GradeId]) {
  var best = copy start, has_improved = true
  while has_improved {
    has_improved = false
    for move in moves_from(@rig.circuit, best) {
      tightened = design.regraded(best, move.part, move.grade)
      if not @loses_fewer(tightened, best) { continue }
      traded = @loosen(tightened, held: move.part) else continue
      if @rig.circuit.cost(traded) < @rig.circuit.cost(best) {
        best = traded
        has_improved = true
      }
    }
  }
}

fn Search.loses_fewer(edit self, mix: [GradeId], other: [GradeId]) -> Bool {
  @losses(mix) is some(fewer) and @losses(other) is some(more) and fewer < more
}

// Returns none if the mix loses too many copies.
fn Search.losses(edit self, mix: [GradeId]) -> Size? {
  if @tried.get(mix) is some(known) { return known }
  measured = @measure(mix)
  @tried[mix] = measured
  measured
}

fn Search.measure(self, mix: [GradeId]) -> Size? {
  if @lot.size > 2 * pilot_size {
    // A mix that's good enough goes over this bound less than once in 10,000 pilots.
    expected = F64(@allowed_losses) * F64(pilot_size) / F64(@lot.size)
    pilot = @rig.run(mix, Lot { ..@lot, size: pilot_size }).overall
    if F64(pilot.built - pilot.passed) > expected + 4.0 * expected.sqrt() + 4.0 { return none }
  }

  losses = @lot.size - @rig.run(mix, @lot).overall.passed
  if losses <= @allowed_losses { losses } else { none }
}

// The cheapest mix, and then fallbacks that lose no more copies than those before them. Each fresh
// trial is another chance to pass by luck, so there are only a few, and ever further apart in cost.
fn Search.shortlist(self) -> List<Mix> {
  circuit = @rig.circuit
  listed_cost = circuit.cost(circuit.listed_mix())
  var good = @tried.filter_map((mix, losses) => (circuit.cost(mix), try losses, copy mix))
  good.sort()

  var shortlist = List<Mix>(), fewest = @allowed_losses, rank = 0
  for (cost, losses, mix) in good {
    if cost >= listed_cost or losses > fewest { continue }
    fewest = losses
    rank += 1
    if rank.is_power_of_two() { shortlist.push(mix) }
  }

  shortlist
}
