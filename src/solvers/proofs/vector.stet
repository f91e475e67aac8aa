// How one lane of a batch stands for one of the model's problems.
part of vector

spec fn has_numbers(rows: [Row], lane: Int, numbers: [F64]) -> Bool {
  rows.size == numbers.size
    and 0 <= lane < lanes
    and every index in 0..rows.size { identical(rows[index][lane], numbers[index]) }
}

spec fn numbers_in(rows: [Row], lane: Int) -> [F64] {
  opaque

  claim result.size == rows.size
  claim if 0 <= lane < lanes { has_numbers(rows, lane, result) }

  rows.map(numbers => numbers.get(lane) else 0.0)
}

spec fn LinkRows.at(self, lane: Int) -> Link {
  require 0 <= lane < lanes

  Link { conductance: @conductance[lane], current: @current[lane] }
}

spec fn has_links(rows: [LinkRows], lane: Int, links: [Link]) -> Bool {
  rows.size == links.size
    and 0 <= lane < lanes
    and every index in 0..rows.size { identical(rows[index].at(lane), links[index]) }
}

spec fn links_in(rows: [LinkRows], lane: Int) -> [Link] {
  opaque

  claim result.size == rows.size
  claim if 0 <= lane < lanes { has_links(rows, lane, result) }

  rows.map(link => if 0 <= lane < lanes { link.at(lane) } else { Link {} })
}

// All that a batch relies on in the memory that the last one left.
spec fn Batch.fits(self, circuit: Design, steps: Plan, setting: Climate) -> Bool {
  @values.size == circuit.parts.size
    and @offsets.size == circuit.nodes.size
    and @voltages.size == circuit.nodes.size
    and @guesses.size == setting.junctions.size
    and @fixed_links.size == steps.far_ends.size
    and @links.size == steps.far_ends.size
    and @resistances.size == steps.stars.size
    and is_grounded(@levels, steps)
}

spec fn is_grounded(levels: [Row], steps: Plan) -> Bool {
  levels.size == steps.stars.size + 1
    and every k in 0..lanes { identical(levels[steps.stars.size][k], 0.0) }
}

// What a batch has been given to solve.
spec data Load { circuit: Design, wiring: Network, setting: Climate, values: List<Row> }

spec fn Load.problem(self, lane: Int) -> Problem {
  @setting.problem(@circuit, @wiring, numbers_in(@values, lane))
}

spec fn Batch.is_wired(self, load: Load, steps: Plan) -> Bool {
  identical(@values, load.values) and every k in 0..lanes {
    has_numbers(@offsets, k, load.problem(k).offsets())
      and has_links(@fixed_links, k, load.problem(k).links(steps, [], load.circuit.parts.size))
  }
}

proof fn parts_ignore_guesses(problem: Problem, steps: Plan, guesses: [F64], stamps: Int) {
  require stamps <= problem.circuit.parts.size
  claim identical(problem.links(steps, guesses, stamps), problem.links(steps, [], stamps))

  if stamps > 0 { parts_ignore_guesses(problem, steps, guesses, stamps - 1) }
}

// Says that a lane's flag and voltages are this outcome.
spec fn shows(flag: u64, voltages: [Row], lane: Int, outcome: Outcome) -> Bool {
  if outcome is :solved(found) {
    flag != 0 and has_numbers(voltages, lane, found)
  } else {
    flag == 0
  }
}

// Says that this many stars have been eliminated, from links that started as `connected`.
spec fn Batch.has_eliminated(self, steps: Plan, connected: [LinkRows], stars: Int) -> Bool {
  stars <= steps.stars.size and stars <= @resistances.size and every k in 0..lanes {
    has_links(@links, k, model.eliminated(steps, links_in(connected, k), stars))
      and every index in 0..stars {
        links = model.eliminated(steps, links_in(connected, k), index)
        identical(@resistances[index][k], model.star_resistance(links, steps.stars[index]))
      }
  }
}

spec fn Batch.moved_guesses(
  self,
  junctions: [Junction],
  moving: u64,
  share: F64,
  lane: Int,
) -> [F64] {
  guesses = numbers_in(@guesses, lane)
  if moving == 0 {
    guesses
  } else {
    model.next_guesses(junctions, guesses, numbers_in(@voltages, lane), share)
  }
}

// Says that a lane reaches its outcome from these guesses, in the steps that it has left.
spec fn Load.goes_on_from(self, steps: Plan, lane: Int, guesses: [F64], taken: Int) -> Bool {
  rest = @problem(lane).outcome_from(:links(steps), guesses, diode.max_steps - taken)
  outcome = @problem(lane).outcome(:links(steps))
  if taken == diode.max_steps { outcome is not :solved(_) } else { identical(outcome, rest) }
}
