// The words for what a bench claims about its verdicts and its counts. None of this is built.
part of bench

// All that's claimed of a trial's counts.
pub spec fn Bench.has_counted(self, counts: Counts, mix: [GradeId], lot: Lot) -> Bool {
  counts.rows.size == scope.row_count(@circuit)
    and counts.cover(lot.size)
    and (not @is_as_tested(mix, lot) or @are_plain_counts(counts, mix, lot))
}

// Says that each tally counts the plain solver's verdicts on the copies in the lot.
pub spec fn Bench.are_plain_counts(self, counts: Counts, mix: [GradeId], lot: Lot) -> Bool {
  opaque
  counts.rows.size == scope.row_count(@circuit)
    and counts.overall.counts(lot.copies().map(key => @verdict_over(scope.everywhere, mix, key)))
    and every index, counted in counts.rows {
      counted.counts(
        lot.copies().map(key => @verdict_over(scope.row_at(@circuit, index), mix, key))
      )
    }
}

// The two things that the proof of the counts takes for granted: the bounds hold, and the plain
// solver overflows on no copy in the lot.
pub spec fn Bench.is_as_tested(self, mix: [GradeId], lot: Lot) -> Bool {
  opaque
  (every keys: List<CopyKey> { @bounds_hold_for(mix, keys) })
    and every key in lot.copies() { not @may_differ_on(mix, key) }
}

pub proof fn plain_counts_take_nothing_for_granted(rig: Bench, mix: [GradeId], lot: Lot) {
  require rig.solver is :plain
  claim rig.is_as_tested(mix, lot)
}

// A copy has to pass in every corner that the row covers, and one failure settles it.
spec fn Bench.verdict_over(self, row: Scope, mix: [GradeId], key: CopyKey) -> Verdict {
  opaque
  has_failed = any at, corner in @corners {
    row.covers(@circuit, at) and @plain_verdict(corner, mix, key) is :failed
  }

  has_passed = every at, corner in @corners {
    not row.covers(@circuit, at) or @plain_verdict(corner, mix, key) is :passed
  }

  if has_failed { :failed } else if has_passed { :passed } else { :unsolved }
}

// A copy that passes overall is solved, and keeps the limits of each test point that applies, in
// every condition at every temperature.
pub proof fn a_pass_holds_everywhere(
  rig: Bench,
  mix: [GradeId],
  key: CopyKey,
  variant: Size,
  temperature: Size,
) {
  require variant < rig.circuit.variant_count(), temperature < rig.circuit.temperatures.size
  require rig.verdict_over(scope.everywhere, mix, key) is :passed

  spec corner = rig.corners[variant * rig.circuit.temperatures.size + temperature]
  claim corner.is_for(rig.circuit, rig.wiring, variant, temperature)
  claim rig.problem(corner, mix, key).outcome(:matrix) is :solved(voltages)
    and every point in rig.circuit.test_points {
      not point.applies_in(variant)
        or (voltages.get(point.node) is some(volts) and point.is_kept_by(volts))
    }
}

// A condition's rows count only corners that have its own values and test points.
pub proof fn a_condition_is_judged_alone(rig: Bench, row: Scope, condition: Size) {
  require row.condition == condition, condition < rig.circuit.conditions.size
  claim every at, corner in rig.corners {
    if row.covers(rig.circuit, at) { corner.circuit.is_under(rig.circuit, condition) }
  }
}

// The rule of `verdict_over`, for the verdicts that were found in each corner.
spec fn Bench.are_combined(
  self,
  combined: [Verdict],
  by_corner: [List<Verdict>],
  row: Scope,
) -> Bool {
  every index, verdict in combined {
    has_failed = any at, verdicts in by_corner {
      row.covers(@circuit, at) and verdicts.get(index) == Verdict.failed
    }

    has_passed = every at, verdicts in by_corner {
      not row.covers(@circuit, at) or verdicts.get(index) == Verdict.passed
    }

    (verdict is :failed) == has_failed and (verdict is :passed) == has_passed
  }
}

spec fn Bench.problem(self, corner: Corner, mix: [GradeId], key: CopyKey) -> Problem {
  spreads = variation.graded_spreads(corner.circuit, mix, corner.setting.celsius)
  corner.setting.problem(corner.circuit, @wiring, variation.drawn_values(spreads, key))
}

// What the plain solver makes of one copy in one corner.
spec fn Bench.plain_verdict(self, corner: Corner, mix: [GradeId], key: CopyKey) -> Verdict {
  opaque
  @problem(corner, mix, key).verdict(:matrix)
}

// The same, for this bench's own solver.
spec fn Bench.full_verdict(self, corner: Corner, mix: [GradeId], key: CopyKey) -> Verdict {
  match @solver {
    :vector => @problem(corner, mix, key).verdict(:links(@steps))
    :plain => @plain_verdict(corner, mix, key)
  }
}

// Says that each copy has the quick solver's call if there is one, or else was solved in full.
spec fn Bench.are_verdicts(
  self,
  verdicts: [Verdict],
  corner_index: Int,
  mix: [GradeId],
  keys: [CopyKey],
) -> Bool {
  corner = @corners.get(corner_index) else return false
  verdicts.size == keys.size and every index, key in keys {
    called = if @shortcuts is some(shortcuts) {
      quick.call_on(shortcuts.recipe, mix, keys, corner_index, index)
    } else {
      Verdict.unsolved
    }

    verdicts[index] == if called is :unsolved { @full_verdict(corner, mix, key) } else { called }
  }
}

// Says that if the design has bounds, the plain solver solves each of these copies, and one quick
// step is within its error of those voltages. This is only tested.
spec fn Bench.bounds_hold_for(self, mix: [GradeId], keys: [CopyKey]) -> Bool {
  shortcuts = @shortcuts else return true
  every corner_index, corner in @corners {
    every index, key in keys {
      @problem(corner, mix, key).outcome(:matrix) is :solved(voltages)
        and quick.is_close(shortcuts.recipe, mix, keys, corner_index, index, voltages)
    }
  }
}

// Says that the plain solver overflows on this copy, where a lane is only tested to agree with it.
spec fn Bench.may_differ_on(self, mix: [GradeId], key: CopyKey) -> Bool {
  opaque
  @solver is :vector
    and any corner in @corners { @problem(corner, mix, key).outcome(:matrix) is :overflowed }
}
