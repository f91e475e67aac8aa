// Solves a batch of copies side by side, one in each SIMD lane.
//
// A lane does the same arithmetic as the plain solver, in the same order, and leaves out only terms
// that are zero. That's what makes their verdicts agree even for a copy that's right at a limit, so
// don't reorder a sum, or fuse a multiplication with it, in just one of them.
part vector/step, proofs/vector

import ../design/design { Design, Node, TestPoint }
import ../trial/tally { Verdict }
import ../trial/variation { CopyKey, Spread }
import ./climate { Climate }
import ./diode { Junction }
import ./model { Link, Outcome, Problem }
import ./network { Network }
import ./plan { Plan, Star }

// A row is several vectors wide, so that the processor has other work while it waits for a
// division.
const lanes = 16

type Row = [F64; lanes]

// A 1 or a 0 in each lane. Flags are as wide as the floats that they choose between.
type Flags = [u64; lanes]

const zeros: Row = [0.0; lanes]

// The current along a link is `conductance` times the voltage across it, plus `current`.
data LinkRows { conductance: Row, current: Row }

const open_link = LinkRows { conductance: zeros, current: zeros }

// The working memory for one batch, which the next batch reuses.
type Batch {
  values: List<Row>,            // for each part
  offsets: List<Row>,           // for each node, its voltage above its supernode's
  voltages: List<Row>,          // for each node
  guesses: List<Row>,           // for each diode
  fixed_links: List<LinkRows>,  // the resistors and current sources alone
  links: List<LinkRows>,
  resistances: List<Row>,  // for each star, that of its links in parallel
  levels: List<Row>,       // for each supernode, its voltage
}

// Builds the copy for each key, solves it and judges it.
pub simd fn verdicts(
  circuit: Design,
  wiring: Network,
  steps: Plan,
  setting: Climate,
  spreads: [Spread],
  keys: [CopyKey],
) -> List<Verdict> {
  proved require steps.is_for(circuit, wiring) and spreads.size == circuit.parts.size
  claim result.size == keys.size

  // A verdict doesn't depend on the copy's lane, its neighbors or the batches before it.
  claim every index, key in keys {
    result[index] == setting.problem(circuit, wiring, variation.drawn_values(spreads, key))
      .verdict(:links(steps))
  }

  var batch = Batch.new(circuit, steps, setting), found = List<Verdict>()
  while found.size < keys.size {
    // This is all that a batch needs of the memory that the last one left.
    invariant batch.fits(circuit, steps, setting)
    invariant every index, verdict in found {
      verdict
        == setting.problem(circuit, wiring, variation.drawn_values(spreads, keys[index]))
          .verdict(:links(steps))
    }

    group = keys[found.size..].first_items(lanes)
    batch.draw(spreads, variation.fill_lanes<CopyKey, lanes>(group))
    solved = batch.solve(circuit, wiring, steps, setting)
    found.extend(judge(circuit.test_points, batch.voltages, solved)[..group.size])
  }

  found
}

// Returns each copy's voltage at the node beside its key, or none if it's unsolved.
pub fn probe(
  circuit: Design,
  wiring: Network,
  steps: Plan,
  setting: Climate,
  spreads: [Spread],
  probes: [(CopyKey, Node)],
) -> List<F64?> {
  proved require steps.is_for(circuit, wiring) and spreads.size == circuit.parts.size
  spec wanted = probes.map(((key, node)) => {
    setting.problem(circuit, wiring, variation.drawn_values(spreads, key))
      .outcome(:links(steps))
      .volts_at(node)
  })

  claim identical(result, wanted)

  var batch = Batch.new(circuit, steps, setting), found = List<F64?>()
  while found.size < probes.size {
    group = probes[found.size..].first_items(lanes)
    keys = variation.fill_lanes<CopyKey, lanes>(group.map(((key, _)) => key))
    batch.draw(spreads, keys)
    solved = batch.solve(circuit, wiring, steps, setting)
    spec done = found.size
    for k, (_, node) in group {
      invariant identical(found, wanted[..done + k])

      found.push(if solved[k] == 0 { none } else { batch.voltages[node][k] })
    }
  }

  found
}

// For each test point, returns each copy's voltage. Returns none if any copy is unsolved.
pub fn readings(
  circuit: Design,
  wiring: Network,
  steps: Plan,
  setting: Climate,
  spreads: [Spread],
  keys: [CopyKey],
) -> List<List<F64>>? {
  proved require steps.is_for(circuit, wiring) and spreads.size == circuit.parts.size

  var batch = Batch.new(circuit, steps, setting)
  var found = List.filled(circuit.test_points.size, List<F64>())
  for group in keys.chunks(lanes) {
    batch.draw(spreads, variation.fill_lanes<CopyKey, lanes>(group))
    if batch.solve(circuit, wiring, steps, setting).has(0) { return none }
    for index, point in circuit.test_points {
      found[index].extend(batch.voltages[point.node][..group.size])
    }
  }

  found
}

// The same as `Climate.new`, whose plain solver takes the cube of the number of nodes.
pub fn climate(circuit: Design, wiring: Network, steps: Plan, celsius: F64) -> Climate {
  proved require steps.is_for(circuit, wiring)
  claim result.is_for(circuit, wiring, celsius)
  claim identical(result.junctions, diode.junctions_at(circuit, celsius))

  blank = Climate.blank(circuit, celsius)
  var batch = Batch.new(circuit, steps, blank)
  batch.values = circuit.parts.map(part => [part.value; lanes])
  spec exact = blank.exact_problem(circuit, wiring)
  proof if exact.outcome(:matrix) is not :overflowed { model.methods_agree(exact, steps) }

  solved = batch.solve(circuit, wiring, steps, blank)
  blank.around(if solved[0] == 0 { none } else { batch.voltages.map(volts => volts[0]) })
}

inline fn judge(points: [TestPoint], voltages: [Row], solved: Flags) -> [Verdict; lanes] {
  claim every k in 0..lanes { (result[k] is :unsolved) == (solved[k] == 0) }
  claim every k in 0..lanes {
    (result[k] is :passed)
      == (solved[k] != 0 and model.keeps_limits(points, numbers_in(voltages, k)))
  }

  var inside: Flags = [1; lanes]
  for done, point in points {
    invariant every k in 0..lanes {
      (inside[k] != 0) == model.keeps_limits(points[..done], numbers_in(voltages, k))
    }

    volts = voltages[point.node]
    for k in 0..lanes {
      inside[k] = if point.allows(volts[k]) { inside[k] } else { 0 }
    }
  }

  var judged = [Verdict.unsolved; lanes]
  for k in 0..lanes {
    judged[k] = if solved[k] == 0 { :unsolved } else if inside[k] == 0 { :failed } else { :passed }
  }

  judged
}

fn Batch.new(circuit: Design, steps: Plan, setting: Climate) -> Batch {
  claim result.fits(circuit, steps, setting)

  Batch {
    values: List.filled(circuit.parts.size, zeros),
    offsets: List.filled(circuit.nodes.size, zeros),
    voltages: List.filled(circuit.nodes.size, zeros),
    guesses: List.filled(setting.junctions.size, zeros),
    fixed_links: List.filled(steps.far_ends.size, open_link),
    links: List.filled(steps.far_ends.size, open_link),
    resistances: List.filled(steps.stars.size, zeros),
    levels: List.filled(steps.stars.size + 1, zeros),
  }
}

simd fn Batch.draw(edit self, spreads: [Spread], keys: [CopyKey; lanes]) {
  proved require @values.size == spreads.size
  claim every k in 0..lanes {
    identical(numbers_in(@values, k), variation.drawn_values(spreads, keys[k]))
  }

  for index, spread in spreads {
    invariant every done in 0..index {
      every k in 0..lanes { identical(@values[done][k], spreads[done].value(keys[k])) }
    }

    set_row(edit @values[index], k => spread.value(keys[k]))
  }
}

// Returns the lanes that it solved.
fn Batch.solve(
  edit self,
  circuit: Design,
  wiring: Network,
  steps: Plan,
  setting: Climate,
) -> Flags {
  proved require steps.is_for(circuit, wiring) and @fits(circuit, steps, setting)
  spec load = Load { circuit, wiring, setting, values: old @values }
  claim @fits(circuit, steps, setting)
  claim every k in 0..lanes {
    shows(result[k], @voltages, k, load.problem(k).outcome(:links(steps)))
  }

  @raise_nodes(wiring, proof_only(load))
  @connect_parts(circuit, steps, proof_only(load))
  @settle(wiring, steps, setting, proof_only(load))
}

simd fn Batch.raise_nodes(edit self, wiring: Network, load: ProofOnly<Load>) {
  proved require identical(load.wiring, wiring) and identical(load.values, @values)
  proved require @offsets.size == load.circuit.nodes.size
  claim every k in 0..lanes { has_numbers(@offsets, k, load.problem(k).offsets()) }

  @offsets.fill(zeros)
  for done, rise in wiring.rises {
    invariant every k in 0..lanes {
      has_numbers(@offsets, k, load.problem(k).offsets_after(done))
    }

    raised = row(k => @offsets[rise.base][k] + rise.sign * @values[rise.part][k])
    prove every k in 0..lanes {
      base = model.number_at(load.problem(k).offsets_after(done), rise.base)
      identical(raised[k], base + rise.sign * model.number_at(numbers_in(@values, k), rise.part))
    }

    set_row(edit @offsets[rise.node], k => raised[k])
  }
}

// Connects the parts that don't change from one Newton step to the next.
simd fn Batch.connect_parts(edit self, circuit: Design, steps: Plan, load: ProofOnly<Load>) {
  proved require identical(load.circuit, circuit) and identical(load.values, @values)
  proved require @fixed_links.size == steps.far_ends.size
  proved require every k in 0..lanes { has_numbers(@offsets, k, load.problem(k).offsets()) }
  claim @is_wired(load, steps)

  @fixed_links.fill(open_link)
  for index, part in circuit.parts {
    invariant every k in 0..lanes {
      has_links(@fixed_links, k, load.problem(k).links(steps, [], index))
    }

    placement = steps.placements[index] else continue
    added = match part.kind {
      :resistor => LinkRows { conductance: row(k => 1.0 / @values[index][k]), current: zeros }
      :current_source => LinkRows { conductance: zeros, current: @values[index] }
      :diode(_) | :voltage_source => continue
    }

    connect(
      edit @fixed_links[placement.link],
      placement.sign,
      across(@offsets, part.from, part.to),
      added,
    )
  }
}

// Runs Newton's method, and returns the lanes that it solved.
//
// A lane that has finished keeps its guesses, so each later step gives it the same voltages again.
// A copy's answer therefore doesn't depend on how long the other lanes take.
simd fn Batch.settle(
  edit self,
  wiring: Network,
  steps: Plan,
  setting: Climate,
  load: ProofOnly<Load>,
) -> Flags {
  proved require identical(load.wiring, wiring) and identical(load.setting, setting)
  proved require steps.is_for(load.circuit, wiring)
  proved require @fits(load.circuit, steps, setting) and @is_wired(load, steps)
  claim @fits(load.circuit, steps, setting)
  claim every k in 0..lanes {
    shows(result[k], @voltages, k, load.problem(k).outcome(:links(steps)))
  }

  for index, junction in setting.junctions {
    invariant every done in 0..index {
      every k in 0..lanes {
        identical(@guesses[done][k], load.problem(k).first_guesses()[done])
      }
    }

    @guesses[index] = [setting.start[junction.anode] - setting.start[junction.cathode]; lanes]
  }

  var solved: Flags = [0; lanes]
  for step in 0..diode.max_steps {
    invariant every k in 0..lanes {
      if solved[k] != 0 {
        shows(solved[k], @voltages, k, load.problem(k).outcome(:links(steps)))
      }
    }

    invariant every k in 0..lanes {
      (step == diode.max_steps and solved[k] != 0)
        or load.goes_on_from(steps, k, numbers_in(@guesses, k), step)
    }

    @find_voltages(wiring, steps, setting.junctions, load)
    finite = @finite_lanes()
    settled = @settled_lanes(setting.junctions)

    var moving: Flags = [0; lanes], any_moving: u64 = 0
    for k in 0..lanes {
      invariant every done in 0..k {
        (solved[done] != 0) == (finite[done] == 1 and settled[done] == 1)
          and (moving[done] != 0) == (finite[done] == 1 and settled[done] == 0)
          and (any_moving != 0 or moving[done] == 0)
      }

      solved[k] = finite[k] & settled[k]
      moving[k] = finite[k] & ~settled[k]
      any_moving |= moving[k]
    }

    if any_moving == 0 { break }
    @move_guesses(setting.junctions, moving, @step_shares(setting.junctions, step))
  }

  solved
}

inline fn Batch.finite_lanes(self) -> Flags {
  claim every k in 0..lanes { result[k] == u64(model.are_finite(numbers_in(@voltages, k))) }

  var finite: Flags = [1; lanes]
  for volts in @voltages { keep_where(edit finite, k => volts[k].is_finite()) }

  finite
}

inline fn Batch.settled_lanes(self, junctions: [Junction]) -> Flags {
  claim every k in 0..lanes {
    result[k]
      == u64(model.are_settled(junctions, numbers_in(@guesses, k), numbers_in(@voltages, k)))
  }

  var settled: Flags = [1; lanes]
  for index, junction in junctions {
    invariant every k in 0..lanes {
      settled[k] == u64(
        model.are_settled(junctions[..index], numbers_in(@guesses, k), numbers_in(@voltages, k))
      )
    }

    guess = @guesses[index]
    found = across(@voltages, junction.anode, junction.cathode)
    keep_where(edit settled, k => junction.is_settled(guess[k], found[k]))
  }

  settled
}

inline fn Batch.step_shares(self, junctions: [Junction], step: Int) -> Row {
  claim every k in 0..lanes {
    identical(
      result[k],
      model.step_share(junctions, numbers_in(@guesses, k), numbers_in(@voltages, k), step),
    )
  }

  var shares: Row = [1.0; lanes]
  if step < diode.bold_steps { return shares }
  for index, junction in junctions {
    invariant every k in 0..lanes {
      identical(
        shares[k],
        model.safe_share(junctions, numbers_in(@guesses, k), numbers_in(@voltages, k), index),
      )
    }

    guess = @guesses[index]
    found = across(@voltages, junction.anode, junction.cathode)
    shares = row(k => junction.limit_share(shares[k], guess[k], found[k]))
  }

  shares
}

inline fn Batch.move_guesses(edit self, junctions: [Junction], moving: Flags, shares: Row) {
  proved require @guesses.size == junctions.size
  claim every k in 0..lanes {
    identical(numbers_in(@guesses, k), (old self).moved_guesses(junctions, moving[k], shares[k], k))
  }

  for index, junction in junctions {
    invariant every done in 0..index {
      every k in 0..lanes {
        identical(
          @guesses[done][k],
          (old self).moved_guesses(junctions, moving[k], shares[k], k)[done],
        )
      }
    }

    guess = @guesses[index]
    found = across(@voltages, junction.anode, junction.cathode)
    next = row(k => junction.next_guess(guess[k], diode.part_way(guess[k], found[k], shares[k])))
    set_row(edit @guesses[index], k => if moving[k] == 0 { guess[k] } else { next[k] })
  }
}

inline fn across(volts: [Row], from: Node, to: Node) -> Row {
  claim every k in 0..lanes {
    identical(result[k], model.across(numbers_in(volts, k), from, to))
  }

  row(k => volts[from][k] - volts[to][k])
}

// For local rows only. Assigning the result to a row in a list would copy it through the stack.
inline fn row(lane: fn(Int) -> F64) -> Row {
  var made = zeros
  set_row(edit made, lane)
  made
}

inline fn set_row(edit place: Row, lane: fn(Int) -> F64) {
  for k in 0..lanes { place[k] = lane(k) }
}

inline fn keep_where(edit flags: Flags, is_kept: fn(Int) -> Bool) {
  for k in 0..lanes {
    flags[k] = if is_kept(k) { flags[k] } else { 0 }
  }
}
