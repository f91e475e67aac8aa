// The words for what a bench claims about its verdicts and its counts. None of this is built.
part of bench

spec fn Bench.problem(self, setting: Climate, mix: [GradeId], key: CopyKey) -> Problem {
  spreads = variation.graded_spreads(@circuit, mix, setting.celsius)
  setting.problem(@circuit, @wiring, variation.drawn_values(spreads, key))
}

// What the plain solver makes of one copy at one temperature.
spec fn Bench.plain_verdict(self, setting: Climate, mix: [GradeId], key: CopyKey) -> Verdict {
  @problem(setting, mix, key).verdict(:matrix)
}

// The same, for this bench's own solver.
spec fn Bench.full_verdict(self, setting: Climate, mix: [GradeId], key: CopyKey) -> Verdict {
  match @solver {
    :vector => @problem(setting, mix, key).verdict(:links(@steps))
    :plain => @plain_verdict(setting, mix, key)
  }
}

// Says that each copy has the quick solver's call if there is one, or else was solved in full.
spec fn Bench.are_verdicts(
  self,
  verdicts: [Verdict],
  temperature: Int,
  mix: [GradeId],
  keys: [CopyKey],
) -> Bool {
  setting = @climates.get(temperature) else return false
  verdicts.size == keys.size and every index, key in keys {
    called = if @guide is some(guide) {
      quick.call_on(guide, mix, keys, temperature, index)
    } else {
      Verdict.unsolved
    }

    verdicts[index] == if called is :unsolved { @full_verdict(setting, mix, key) } else { called }
  }
}

// Says that if the design has bounds, the plain solver solves each of these copies, and one quick
// step is within its error of those voltages. This is only tested.
spec fn Bench.bounds_hold_for(self, mix: [GradeId], keys: [CopyKey]) -> Bool {
  guide = @guide else return true
  every temperature, setting in @climates {
    every index, key in keys {
      @problem(setting, mix, key).outcome(:matrix) is :solved(voltages)
        and quick.is_close(guide, mix, keys, temperature, index, voltages)
    }
  }
}

// Says that the plain solver overflows on this copy, where a lane is only tested to agree with it.
spec fn Bench.may_differ_on(self, mix: [GradeId], key: CopyKey) -> Bool {
  opaque
  @solver is :vector
    and any setting in @climates { @problem(setting, mix, key).outcome(:matrix) is :overflowed }
}

pub proof fn verdicts_are_plain(
  rig: Bench,
  verdicts: [Verdict],
  temperature: Int,
  mix: [GradeId],
  keys: [CopyKey],
) {
  require rig.are_verdicts(verdicts, temperature, mix, keys), rig.bounds_hold_for(mix, keys)
  require every key in keys { not rig.may_differ_on(mix, key) }

  spec setting = rig.climates[temperature]
  claim every index, key in keys { verdicts[index] == rig.plain_verdict(setting, mix, key) } by {
    unfold rig.plain_verdict(setting, mix, key)
    unfold rig.may_differ_on(mix, key)
    problem = rig.problem(setting, mix, key)
    if rig.solver is :vector { model.methods_agree(problem, rig.steps) }
    if rig.guide is some(guide) and problem.outcome(:matrix) is :solved(voltages) {
      quick.calls_are_right(guide, mix, keys, temperature, index, rig.circuit.test_points, voltages)
    }
  }
}
