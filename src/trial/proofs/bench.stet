// From each copy's verdict to a piece's counts, and from those to a whole lot's.
part of bench

proof fn verdicts_are_plain(
  rig: Bench,
  verdicts: [Verdict],
  corner_index: Int,
  mix: [GradeId],
  keys: [CopyKey],
) {
  require rig.are_verdicts(verdicts, corner_index, mix, keys), rig.bounds_hold_for(mix, keys)
  require every key in keys { not rig.may_differ_on(mix, key) }

  spec corner = rig.corners[corner_index]
  claim every index, key in keys { verdicts[index] == rig.plain_verdict(corner, mix, key) } by {
    problem = rig.problem(corner, mix, key)
    if rig.solver is :vector { model.methods_agree(problem, rig.steps) }
    if rig.shortcuts is some(shortcuts) and problem.outcome(:matrix) is :solved(voltages) {
      quick.calls_are_right(
        shortcuts.recipe, mix, keys, corner_index, index, corner.circuit.test_points, voltages,
      )
    }
  }
}

proof fn row_is_plain(
  rig: Bench,
  mix: [GradeId],
  keys: [CopyKey],
  by_corner: [List<Verdict>],
  row: Scope,
  combined: [Verdict],
) {
  require by_corner.size == rig.corners.size, combined.size == keys.size
  require every index, corner in rig.corners {
    by_corner[index] == keys.map(key => rig.plain_verdict(corner, mix, key))
  }

  require rig.are_combined(combined, by_corner, row)
  claim combined == keys.map(key => rig.verdict_over(row, mix, key))
}

proof fn piece_is_counted(
  rig: Bench,
  mix: [GradeId],
  piece: Lot,
  keys: List<CopyKey>,
  by_corner: [List<Verdict>],
  by_row: [List<Verdict>],
  overall: [Verdict],
  counts: Counts,
) {
  require rig.is_as_tested(mix, piece), keys == piece.copies(), keys.size <= 1 << 48
  require by_corner.size == rig.corners.size
  require every index, verdicts in by_corner { rig.are_verdicts(verdicts, index, mix, keys) }
  require by_row.size == scope.row_count(rig.circuit), counts.rows.size == by_row.size
  require every index, verdicts in by_row {
    verdicts.size == keys.size
      and rig.are_combined(verdicts, by_corner, scope.row_at(rig.circuit, index))
      and counts.rows[index].counts(verdicts)
  }

  require overall.size == keys.size, counts.overall.counts(overall)
  require rig.are_combined(overall, by_corner, scope.everywhere)
  claim rig.are_plain_counts(counts, mix, piece)

  prove every index, corner in rig.corners {
    by_corner[index] == keys.map(key => rig.plain_verdict(corner, mix, key))
  } by {
    verdicts_are_plain(rig, by_corner[index], index, mix, keys)
  }

  row_is_plain(rig, mix, keys, by_corner, scope.everywhere, overall)
  prove every index, verdicts in by_row {
    verdicts == keys.map(key => rig.verdict_over(scope.row_at(rig.circuit, index), mix, key))
  } by {
    row_is_plain(rig, mix, keys, by_corner, scope.row_at(rig.circuit, index), verdicts)
  }
}

proof fn pieces_are_as_tested(rig: Bench, mix: [GradeId], lot: Lot, piece: Lot) {
  require rig.is_as_tested(mix, lot), piece.seed == lot.seed
  require lot.first <= piece.first, piece.first + piece.size <= lot.first + lot.size
  claim rig.is_as_tested(mix, piece)
}

proof fn none_are_counted(rig: Bench, counts: Counts, mix: [GradeId], lot: Lot) {
  require counts.cover(0), counts.rows.size == scope.row_count(rig.circuit)
  claim rig.are_plain_counts(counts, mix, Lot { ..lot, size: 0 })
}

spec fn Counts.is_sum_of(self, first: Counts, second: Counts) -> Bool {
  @rows.size == first.rows.size
    and @rows.size == second.rows.size
    and is_sum(@overall, first.overall, second.overall)
    and every index, sum in @rows { is_sum(sum, first.rows[index], second.rows[index]) }
}

spec fn is_sum(sum: Tally, first: Tally, second: Tally) -> Bool {
  sum.passed == first.passed + second.passed
    and sum.failed == first.failed + second.failed
    and sum.unsolved == first.unsolved + second.unsolved
}

proof fn counts_add_up(
  rig: Bench,
  mix: [GradeId],
  lot: Lot,
  next: Lot,
  counts: Counts,
  next_counts: Counts,
  sum: Counts,
) {
  require next.seed == lot.seed, next.first == lot.first + lot.size
  require rig.are_plain_counts(counts, mix, lot), rig.are_plain_counts(next_counts, mix, next)
  require sum.is_sum_of(counts, next_counts), sum.overall.built == lot.size + next.size

  spec whole = Lot { ..lot, size: sum.overall.built }
  claim rig.are_plain_counts(sum, mix, whole)

  prove whole.copies() == lot.copies() + next.copies()
  unfold rig.are_plain_counts(counts, mix, lot)
  unfold rig.are_plain_counts(next_counts, mix, next)
  unfold rig.are_plain_counts(sum, mix, whole)
}
