// Builds lots of copies of a design, tries each copy at every temperature, and counts the verdicts.
part promises, proofs/bench

import parallel
import ./climate { Climate }
import ./design { Design, GradeId, Node }
import ./diode
import ./model { Problem }
import ./network { Network }
import ./plain
import ./plan { Plan }
import ./quick
import ./recipe { Recipe }
import ./tally { Tally, Verdict }
import ./variation { CopyKey, Lot, Spread }
import ./vector

pub type Solver = vector | plain

pub type Bench {
  pub readonly circuit: Design,
  pub readonly climates: List<Climate>,
  wiring: Network,
  steps: Plan,
  pub readonly solver: Solver,

  // It's none for the plain solver, and for a design that the quick solver can't help with.
  pub readonly guide: Recipe?,
}
  claim @solver is :vector or @guide is none
  claim @steps.is_for(@circuit, @wiring)
  claim @climates.size == @circuit.temperatures.size
  claim every index, setting in @climates {
    @circuit.temperatures.get(index) is some(celsius) and setting.is_for(@circuit, @wiring, celsius)
  }
  claim if @guide is some(known) { known.seasons.size == @climates.size }
  claim if @guide is some(known) {
    every season in known.seasons { season.is_for(@circuit.test_points) }
  }

// Fails if the circuit has no single solution.
pub fn Bench.new(take circuit: Design, solver: Solver = :vector) -> Bench {
  claim if succeeds { identical(result.circuit, old circuit) }
  claim if succeeds { result.solver == solver }

  // Both solvers are given the same diodes.
  claim if succeeds {
    every setting in result.climates {
      identical(setting.junctions, diode.junctions_at(result.circuit, setting.celsius))
    }
  }

  wiring = Network.of(circuit)
  steps = Plan(circuit, wiring)
  climates = circuit.temperatures.map(celsius => match solver {
    :vector => vector.climate(circuit, wiring, steps, celsius)
    :plain => Climate(circuit, wiring, celsius)
  })

  guide = if solver is :vector { useful_recipe(circuit, wiring, steps, climates) } else { none }
  Bench { circuit, climates, wiring, steps, solver, guide }
}

// The quick solver is no help if it can't call any copy, as when a pull-up sits at its limit.
fn useful_recipe(circuit: Design, wiring: Network, steps: Plan, climates: [Climate]) -> Recipe? {
  guide = try Recipe.of(circuit, wiring, steps, climates)
  sample = quick.verdicts(guide, circuit.listed_mix(), Lot { seed: 0, first: 0, size: 32 }.keys())
  if sample.flatten().all(verdict => verdict is :unsolved) { none } else { guide }
}

// In `overall`, a copy has passed only if it passed at every temperature.
pub data Counts { by_temperature: List<Tally>, overall: Tally }

// Says that each tally counts `built` copies.
pub spec fn Counts.cover(self, built: Int) -> Bool {
  @overall.built == built and every counted in @by_temperature { counted.built == built }
}

pub fn Bench.run(self, mix: [GradeId], lot: Lot) -> Counts {
  claim @has_counted(result, mix, lot)

  @run_and_inspect(mix, lot, failed => failed.size).0
}

// Also passes the failed copies to `inspect`, a piece of the lot at a time, and returns its
// results.
pub fn Bench.run_and_inspect<T: Owned + Copy>(
  self,
  mix: [GradeId],
  lot: Lot,
  inspect: pure fn([CopyKey]) -> T,
) -> (Counts, List<T>) {
  claim @has_counted(result.0, mix, lot)

  pieces = lot.pieces()
  results = parallel.map(pieces, piece => {
    (counts, failed) = @run_piece(mix, piece)
    (counts, inspect(failed))
  })

  var total = Counts { by_temperature: List.filled(@climates.size, Tally()), overall: Tally() }
  proof none_are_counted(self, total, mix, lot)
  for done, (counts, _) in results {
    invariant total.by_temperature.size == @climates.size
    invariant total.cover(pieces[..done].sum(piece => piece.size))
    invariant if @is_as_tested(mix, lot) {
      @are_plain_counts(total, mix, Lot { ..lot, size: total.overall.built })
    }

    spec earlier = total
    total = total.plus(counts)
    proof if @is_as_tested(mix, lot) {
      pieces_are_as_tested(self, mix, lot, pieces[done])
      counts_add_up(
        self,
        mix,
        Lot { ..lot, size: earlier.overall.built },
        pieces[done],
        earlier,
        counts,
        total,
      )
    }
  }

  (total, results.map(((_, found)) => found))
}

// Returns the counts, and the copies that failed.
fn Bench.run_piece(self, mix: [GradeId], piece: Lot) -> (Counts, List<CopyKey>) {
  claim @has_counted(result.0, mix, piece)
  claim result.0.overall.passed
    == @overall_verdicts(mix, piece.keys()).count(verdict => verdict is :passed)

  keys = piece.keys()
  by_temperature = @verdicts(mix, keys)
  overall = combine(by_temperature, piece.size)
  counts = Counts {
    by_temperature: by_temperature.map(verdicts => Tally.of(verdicts)),
    overall: Tally.of(overall),
  }

  proof if @is_as_tested(mix, piece) {
    piece_is_counted(self, mix, piece, keys, by_temperature, overall, counts)
  }

  (counts, tally.positions_of(:failed, overall).map(index => keys[index]))
}

// Returns each copy's verdict over all temperatures.
pub fn Bench.overall_verdicts(self, mix: [GradeId], keys: [CopyKey]) -> List<Verdict> {
  combine(@verdicts(mix, keys), keys.size)
}

// For each temperature, returns a verdict on each copy.
fn Bench.verdicts(self, mix: [GradeId], keys: [CopyKey]) -> List<List<Verdict>> {
  claim result.size == @climates.size and every verdicts in result { verdicts.size == keys.size }
  claim every temperature, verdicts in result { @are_verdicts(verdicts, temperature, mix, keys) }

  guide = @guide else return @climates.map(setting => @verdicts_in(setting, mix, keys))
  var found = quick.verdicts(guide, mix, keys)
  for index, setting in @climates { @finish(setting, mix, keys, edit found[index]) }
  found
}

// Solves in full each copy that the quick solver left unsolved.
fn Bench.finish(self, setting: Climate, mix: [GradeId], keys: [CopyKey], edit verdicts: [Verdict]) {
  proved require verdicts.size == keys.size
  claim every index, called in old verdicts {
    verdicts[index]
      == if called is :unsolved { @full_verdict(setting, mix, keys[index]) } else { called }
  }

  close = tally.positions_of(:unsolved, verdicts)
  if close.is_empty() { return }
  for index, verdict in @verdicts_in(setting, mix, close.map(at => keys[at])) {
    invariant every at, called in old verdicts { called is :unsolved or verdicts[at] == called }

    verdicts[close[index]] = verdict
  }
}

fn Bench.verdicts_in(self, setting: Climate, mix: [GradeId], keys: [CopyKey]) -> List<Verdict> {
  claim result.size == keys.size
  claim every index, key in keys { result[index] == @full_verdict(setting, mix, key) }

  spreads = variation.spreads(@circuit, mix, setting.celsius)
  match @solver {
    :vector => vector.verdicts(@circuit, @wiring, @steps, setting, spreads, keys)
    :plain => @plain_verdicts(setting, spreads, keys)
  }
}

fn Bench.plain_verdicts(
  self,
  setting: Climate,
  spreads: [Spread],
  keys: [CopyKey],
) -> List<Verdict> {
  spec wanted = keys.map(
    key => setting.problem(@circuit, @wiring, variation.drawn_values(spreads, key)).verdict(:matrix)
  )
  claim result == wanted

  var found = List<Verdict>()
  for key in keys {
    values = spreads.map(spread => spread.value(key))
    solution = plain.solve(@circuit, @wiring, setting.junctions, values, setting.start)
    found.push(plain.judge(@circuit.test_points, solution))
  }

  found
}

// Solves each copy in full at one temperature, and returns its voltage at the node beside its key.
pub fn Bench.probe(
  self,
  temperature: Size,
  mix: [GradeId],
  probes: [(CopyKey, Node)],
) -> List<F64> {
  require @guide is not none

  setting = @climates[temperature]
  spreads = variation.spreads(@circuit, mix, setting.celsius)
  vector.probe(@circuit, @wiring, @steps, setting, spreads, probes).map(volts => {
    volts else panic("every copy of a design that has bounds is solved")
  })
}

fn combine(by_temperature: [List<Verdict>], copies: Size) -> List<Verdict> {
  require every verdicts in by_temperature { verdicts.size == copies }
  claim result.size == copies
  claim every index in 0..copies {
    (result[index] is :passed) == every verdicts in by_temperature { verdicts[index] is :passed }
  }

  claim every index in 0..copies {
    (result[index] is :failed) == any verdicts in by_temperature { verdicts[index] is :failed }
  }

  var overall = List.filled(copies, Verdict.passed)
  for verdicts in by_temperature {
    overall = List.filled_by(copies, index => tally.both(overall[index], verdicts[index]))
  }

  overall
}

fn Counts.plus(self, other: Counts) -> Counts {
  require other.by_temperature.size == @by_temperature.size
  claim result.is_sum_of(self, other)

  Counts {
    by_temperature: List.filled_by(@by_temperature.size, index => {
      @by_temperature[index].plus(other.by_temperature[index])
    }),
    overall: @overall.plus(other.overall),
  }
}
