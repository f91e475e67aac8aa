// Builds lots of copies of a design, tries each copy in every corner, and counts the verdicts.
part promises, proofs/bench

import parallel
import ../design/design { Design, GradeId, Node }
import ../shortcuts/quick
import ../shortcuts/shortcuts { Shortcuts }
import ../solvers/climate { Climate }
import ../solvers/diode
import ../solvers/model { Problem }
import ../solvers/network { Network }
import ../solvers/plain
import ../solvers/plan { Plan }
import ../solvers/vector
import ./corner { Corner }
import ./scope { Scope }
import ./tally { Tally, Verdict }
import ./variation { CopyKey, Lot, Spread }

pub type Solver = vector | plain

pub type Bench {
  pub readonly circuit: Design,
  pub readonly corners: List<Corner>,  // each variant of the design in turn, at each temperature
  pub readonly wiring: Network,
  pub readonly steps: Plan,
  pub readonly solver: Solver,

  // It's none for the plain solver, and for a design that the quick solver can't help with.
  pub readonly shortcuts: Shortcuts?,
}
  claim @solver is :vector or @shortcuts is none
  claim @corners.size == @circuit.variant_count() * @circuit.temperatures.size
  claim every corner in @corners { @steps.is_for(corner.circuit, @wiring) }
  claim every index, corner in @corners {
    width = @circuit.temperatures.size
    width > 0 and corner.is_for(@circuit, @wiring, index / width, index % width)
  }
  claim if @shortcuts is some(known) { known.recipe.is_for(@corners) }

// Fails if the circuit has no single solution.
pub fn Bench.new(take circuit: Design, solver: Solver = :vector) -> Bench {
  claim if succeeds { identical(result.circuit, old circuit) }
  claim if succeeds { result.solver == solver }

  // Both solvers are given the same diodes.
  claim if succeeds {
    every corner in result.corners {
      identical(
        corner.setting.junctions,
        diode.junctions_at(corner.circuit, corner.setting.celsius),
      )
    }
  }

  wiring = Network.of(circuit)
  steps = Plan(circuit, wiring)
  (variants, width) = (circuit.variants(), circuit.temperatures.size)
  corners = List.filled_by(variants.size * width, index => {
    (variant, celsius) = (variants[index / width], circuit.temperatures[index % width])
    setting = match solver {
      :vector => vector.climate(variant, wiring, steps, celsius)
      :plain => Climate(variant, wiring, celsius)
    }

    Corner { circuit: variant, setting }
  })

  shortcuts = if solver is :vector {
    Shortcuts.if_useful(circuit, wiring, steps, corners)
  } else {
    none
  }

  Bench { circuit, corners, wiring, steps, solver, shortcuts }
}

// A tally for each of `scope.rows`, and one for everywhere. In each, a copy has passed only if it
// passed in every corner that's covered.
pub data Counts { rows: List<Tally>, overall: Tally }

// Says that each tally counts `built` copies.
pub spec fn Counts.cover(self, built: Int) -> Bool {
  @overall.built == built and every counted in @rows { counted.built == built }
}

pub fn Bench.run(self, mix: [GradeId], lot: Lot) -> Counts {
  claim @has_counted(result, mix, lot)

  @run_and_inspect(mix, lot, failed => failed.size).0
}

// Also passes the failed copies to `inspect`, a piece of the lot at a time, and returns its
// results.
pub fn Bench.run_and_inspect<T: Owned + Copy>(
  self,
  mix: [GradeId],
  lot: Lot,
  inspect: pure fn([CopyKey]) -> T,
) -> (Counts, List<T>) {
  claim @has_counted(result.0, mix, lot)

  pieces = lot.pieces()
  results = parallel.map(pieces, piece => {
    (counts, failed) = @run_piece(mix, piece)
    (counts, inspect(failed))
  })

  var total = Counts { rows: scope.rows(@circuit).map(_ => Tally()), overall: Tally() }
  proof none_are_counted(self, total, mix, lot)
  for done, (counts, _) in results {
    invariant total.rows.size == scope.row_count(@circuit)
    invariant total.cover(pieces[..done].sum(piece => piece.size))
    invariant if @is_as_tested(mix, lot) {
      @are_plain_counts(total, mix, Lot { ..lot, size: total.overall.built })
    }

    spec earlier = total
    total = total.plus(counts)
    proof if @is_as_tested(mix, lot) {
      pieces_are_as_tested(self, mix, lot, pieces[done])
      counts_add_up(
        self,
        mix,
        Lot { ..lot, size: earlier.overall.built },
        pieces[done],
        earlier,
        counts,
        total,
      )
    }
  }

  (total, results.map(((_, found)) => found))
}

// Returns the counts, and the copies that failed.
fn Bench.run_piece(self, mix: [GradeId], piece: Lot) -> (Counts, List<CopyKey>) {
  claim @has_counted(result.0, mix, piece)
  claim result.0.overall.passed
    == @overall_verdicts(mix, piece.keys()).count(verdict => verdict is :passed)

  keys = piece.keys()
  by_corner = @verdicts(mix, keys)
  by_row = scope.rows(@circuit).map(row => @combine(by_corner, row, piece.size))
  overall = @combine(by_corner, scope.everywhere, piece.size)
  counts = Counts { rows: by_row.map(verdicts => Tally.of(verdicts)), overall: Tally.of(overall) }

  proof if @is_as_tested(mix, piece) {
    piece_is_counted(self, mix, piece, keys, by_corner, by_row, overall, counts)
  }

  (counts, tally.positions_of(:failed, overall).map(index => keys[index]))
}

// Returns each copy's verdict over all corners.
pub fn Bench.overall_verdicts(self, mix: [GradeId], keys: [CopyKey]) -> List<Verdict> {
  @combine(@verdicts(mix, keys), scope.everywhere, keys.size)
}

// For each corner, returns a verdict on each copy.
fn Bench.verdicts(self, mix: [GradeId], keys: [CopyKey]) -> List<List<Verdict>> {
  claim result.size == @corners.size and every verdicts in result { verdicts.size == keys.size }
  claim every index, verdicts in result { @are_verdicts(verdicts, index, mix, keys) }

  shortcuts = @shortcuts else return @corners.map(corner => @verdicts_in(corner, mix, keys))
  var found = quick.verdicts(shortcuts.recipe, mix, keys)
  for index, corner in @corners { @finish(corner, mix, keys, edit found[index]) }
  found
}

// Solves each copy in full in one corner, and returns its verdict there.
pub fn Bench.verdicts_at(
  self,
  corner_index: Size,
  mix: [GradeId],
  keys: [CopyKey],
) -> List<Verdict> {
  @verdicts_in(@corners[corner_index], mix, keys)
}

// Solves in full each copy that the quick solver left unsolved.
fn Bench.finish(self, corner: Corner, mix: [GradeId], keys: [CopyKey], edit verdicts: [Verdict]) {
  proved require verdicts.size == keys.size and @steps.is_for(corner.circuit, @wiring)
  claim every index, called in old verdicts {
    verdicts[index]
      == if called is :unsolved { @full_verdict(corner, mix, keys[index]) } else { called }
  }

  close = tally.positions_of(:unsolved, verdicts)
  if close.is_empty() { return }
  for index, verdict in @verdicts_in(corner, mix, close.map(at => keys[at])) {
    invariant every at, called in old verdicts { called is :unsolved or verdicts[at] == called }

    verdicts[close[index]] = verdict
  }
}

fn Bench.verdicts_in(self, corner: Corner, mix: [GradeId], keys: [CopyKey]) -> List<Verdict> {
  proved require @steps.is_for(corner.circuit, @wiring)
  claim result.size == keys.size
  claim every index, key in keys { result[index] == @full_verdict(corner, mix, key) }

  spreads = variation.spreads(corner.circuit, mix, corner.setting.celsius)
  match @solver {
    :vector => vector.verdicts(corner.circuit, @wiring, @steps, corner.setting, spreads, keys)
    :plain => @plain_verdicts(corner, spreads, keys)
  }
}

fn Bench.plain_verdicts(self, corner: Corner, spreads: [Spread], keys: [CopyKey]) -> List<Verdict> {
  spec wanted = keys.map(
    key => corner.setting.problem(corner.circuit, @wiring, variation.drawn_values(spreads, key))
      .verdict(:matrix)
  )
  claim result == wanted

  var found = List<Verdict>()
  for key in keys {
    values = spreads.map(spread => spread.value(key))
    solution =
      plain.solve(corner.circuit, @wiring, corner.setting.junctions, values, corner.setting.start)
    found.push(plain.judge(corner.circuit.test_points, solution))
  }

  found
}

// Solves each copy in full in one corner, and returns its voltage at the node beside its key, or
// none if it's unsolved.
pub fn Bench.probe(
  self,
  corner_index: Size,
  mix: [GradeId],
  probes: [(CopyKey, Node)],
) -> List<F64?> {
  corner = @corners[corner_index]
  spreads = variation.spreads(corner.circuit, mix, corner.setting.celsius)
  vector.probe(corner.circuit, @wiring, @steps, corner.setting, spreads, probes)
}

// Solves each copy in full in one corner, and returns their voltages at each of its test points.
// Returns none if any is unsolved.
pub fn Bench.readings(
  self,
  corner_index: Size,
  spreads: [Spread],
  keys: [CopyKey],
) -> List<List<F64>>? {
  require spreads.size == @corners[corner_index].circuit.parts.size

  corner = @corners[corner_index]
  vector.readings(corner.circuit, @wiring, @steps, corner.setting, spreads, keys)
}

// Returns each copy's verdict over the corners that a row covers.
fn Bench.combine(self, by_corner: [List<Verdict>], row: Scope, copies: Size) -> List<Verdict> {
  proved require by_corner.size == @corners.size
  proved require every verdicts in by_corner { verdicts.size == copies }
  claim result.size == copies and @are_combined(result, by_corner, row)

  var combined = List.filled(copies, Verdict.passed)
  for at in row.corners(@circuit) {
    verdicts = by_corner[at]
    combined = List.filled_by(copies, index => tally.both(combined[index], verdicts[index]))
  }

  combined
}

fn Counts.plus(self, other: Counts) -> Counts {
  require other.rows.size == @rows.size
  claim result.is_sum_of(self, other)

  Counts {
    rows: List.filled_by(@rows.size, index => @rows[index].plus(other.rows[index])),
    overall: @overall.plus(other.overall),
  }
}
