// Solves a batch of copies side by side, one in each SIMD lane.
//
// A lane does the same arithmetic as the plain solver, in the same order, and leaves out only terms
// that are zero. That's what makes their verdicts agree even for a copy that's right at a limit, so
// don't reorder a sum, or fuse a multiplication with it, in just one of them.
import ./climate { Climate }
import ./design { Design, Node, TestPoint }
import ./diode { Junction }
import ./network { Network }
import ./plan { Placement, Plan }
import ./tally { Verdict }
import ./variation { CopyKey, Spread }

// A row is several vectors wide, so that the processor has other work while it waits for a
// division.
const lanes = 16

type Row = [F64; lanes]

// A 1 or a 0 in each lane. Flags are as wide as the floats that they choose between.
type Flags = [u64; lanes]

const zeros: Row = [0.0; lanes]

// The current along a link is `conductance` times the voltage across it, plus `current`.
data LinkRows { conductance: Row, current: Row }

const open_link = LinkRows { conductance: zeros, current: zeros }

// The working memory for one batch, which the next batch reuses.
type Batch {
  values: List<Row>,            // for each part
  offsets: List<Row>,           // for each node, its voltage above its supernode's
  voltages: List<Row>,          // for each node
  guesses: List<Row>,           // for each diode
  fixed_links: List<LinkRows>,  // the resistors and current sources alone
  links: List<LinkRows>,
  resistances: List<Row>,  // for each star, that of its links in parallel
  levels: List<Row>,       // for each supernode, its voltage
}

// Builds the copy for each key, solves it and judges it.
pub simd fn verdicts(
  circuit: Design,
  wiring: Network,
  steps: Plan,
  setting: Climate,
  spreads: [Spread],
  keys: [CopyKey],
) -> List<Verdict> {
  claim result.size == keys.size

  var batch = Batch.new(circuit, steps, setting), found = List<Verdict>()
  while found.size < keys.size {
    group = keys[found.size..].first_items(lanes)
    batch.build(circuit, wiring, steps, spreads, variation.fill_lanes<CopyKey, lanes>(group))
    solved = batch.solve(wiring, steps, setting)
    found.extend(judge(circuit.test_points, batch.voltages, solved)[..group.size])
  }

  found
}

// Returns each copy's voltage at the node beside its key, or none if it's unsolved.
pub fn probe(
  circuit: Design,
  wiring: Network,
  steps: Plan,
  setting: Climate,
  spreads: [Spread],
  probes: [(CopyKey, Node)],
) -> List<F64?> {
  var batch = Batch.new(circuit, steps, setting), found = List<F64?>()
  for group in probes.chunks(lanes) {
    keys = variation.fill_lanes<CopyKey, lanes>(group.map(((key, _)) => key))
    batch.build(circuit, wiring, steps, spreads, keys)
    solved = batch.solve(wiring, steps, setting)
    for k, (_, node) in group {
      found.push(if solved[k] == 0 { none } else { batch.voltages[node][k] })
    }
  }

  found
}

// The same as `Climate.new`, whose plain solver takes the cube of the number of nodes.
pub fn climate(circuit: Design, wiring: Network, steps: Plan, celsius: F64) -> Climate {
  blank = Climate.blank(circuit, celsius)
  spreads = variation.spreads(circuit, List.filled(circuit.parts.size, design.exact), celsius)
  var batch = Batch.new(circuit, steps, blank)
  batch.build(circuit, wiring, steps, spreads, [0; lanes])
  solved = batch.solve(wiring, steps, blank)
  blank.around(if solved[0] == 0 { none } else { batch.voltages.map(volts => volts[0]) })
}

inline fn judge(points: [TestPoint], voltages: [Row], solved: Flags) -> [Verdict; lanes] {
  claim every k in 0..lanes { (result[k] is :unsolved) == (solved[k] == 0) }
  claim every k in 0..lanes {
    (result[k] is :passed) == (solved[k] != 0 and is_within(points, voltages, k))
  }

  var inside: Flags = [1; lanes]
  for done, point in points {
    invariant every k in 0..lanes { (inside[k] != 0) == is_within(points[..done], voltages, k) }

    volts = voltages[point.node]
    for k in 0..lanes {
      inside[k] = if point.allows(volts[k]) { inside[k] } else { 0 }
    }
  }

  var judged = [Verdict.unsolved; lanes]
  for k in 0..lanes {
    judged[k] = if solved[k] == 0 { :unsolved } else if inside[k] == 0 { :failed } else { :passed }
  }

  judged
}

spec fn is_within(points: [TestPoint], voltages: [Row], lane: Int) -> Bool {
  every point in points {
    voltages.get(point.node) is some(volts)
      and volts.get(lane) is some(level)
      and point.low - level <= 1e-9
      and level - point.high <= 1e-9
  }
}

fn Batch.new(circuit: Design, steps: Plan, setting: Climate) -> Batch {
  Batch {
    values: List.filled(circuit.parts.size, zeros),
    offsets: List.filled(circuit.nodes.size, zeros),
    voltages: List.filled(circuit.nodes.size, zeros),
    guesses: List.filled(setting.junctions.size, zeros),
    fixed_links: List.filled(steps.far_ends.size, open_link),
    links: List.filled(steps.far_ends.size, open_link),
    resistances: List.filled(steps.stars.size, zeros),
    levels: List.filled(steps.stars.size + 1, zeros),
  }
}

// Draws each lane's parts, and connects those that don't change from one Newton step to the next.
simd fn Batch.build(
  edit self,
  circuit: Design,
  wiring: Network,
  steps: Plan,
  spreads: [Spread],
  keys: [CopyKey; lanes],
) {
  for index, spread in spreads {
    for k in 0..lanes { @values[index][k] = spread.value(keys[k]) }
  }

  for rise in wiring.rises {
    for k in 0..lanes {
      @offsets[rise.node][k] = @offsets[rise.base][k] + rise.sign * @values[rise.part][k]
    }
  }

  @fixed_links.fill(open_link)
  for index, part in circuit.parts {
    placement = steps.placements[index] else continue
    added = match part.kind {
      :resistor => LinkRows { conductance: row(k => 1.0 / @values[index][k]), current: zeros }
      :current_source => LinkRows { conductance: zeros, current: @values[index] }
      :diode(_) | :voltage_source => continue
    }

    connect(edit @fixed_links, placement, across(@offsets, part.from, part.to), added)
  }
}

// Runs Newton's method, and returns the lanes that it solved.
//
// A lane that has finished keeps its guesses, so each later step gives it the same voltages again.
// A copy's answer therefore doesn't depend on how long the other lanes take.
simd fn Batch.solve(edit self, wiring: Network, steps: Plan, setting: Climate) -> Flags {
  for index, junction in setting.junctions {
    @guesses[index] = [setting.start[junction.anode] - setting.start[junction.cathode]; lanes]
  }

  var solved: Flags = [0; lanes]
  for _ in 0..diode.max_steps {
    @connect_diodes(steps, setting.junctions)
    @eliminate(steps)
    @substitute(wiring, steps)
    finite = @finite_lanes()
    settled = @settled_lanes(setting.junctions)

    var moving: Flags = [0; lanes], any_moving: u64 = 0
    for k in 0..lanes {
      solved[k] = finite[k] & settled[k]
      moving[k] = finite[k] & ~settled[k]
      any_moving |= moving[k]
    }

    if any_moving == 0 { break }
    @move_guesses(setting.junctions, moving)
  }

  solved
}

inline fn Batch.connect_diodes(edit self, steps: Plan, junctions: [Junction]) {
  @links.copy_from(@fixed_links)
  for index, junction in junctions {
    placement = steps.placements[junction.part] else continue
    (value, guess) = (@values[junction.part], @guesses[index])
    var conductance = zeros, current = zeros
    for k in 0..lanes {
      (conductance[k], current[k]) = junction.tangent(value[k], guess[k])
    }

    offset = across(@offsets, junction.anode, junction.cathode)
    connect(edit @links, placement, offset, LinkRows { conductance, current })
  }
}

// `offset` is the voltage across the part when its two supernodes are at the same level.
inline fn connect(edit links: [LinkRows], placement: Placement, offset: Row, added: LinkRows) {
  edit link = links[placement.link]
  for k in 0..lanes { link.conductance[k] += added.conductance[k] }
  for k in 0..lanes {
    link.current[k] += placement.sign * (added.conductance[k] * offset[k] + added.current[k])
  }
}

inline fn Batch.eliminate(edit self, steps: Plan) {
  for index, star in steps.stars {
    var total = zeros
    for link in @links[star.first..star.end] { total = row(k => total[k] + link.conductance[k]) }
    resistance = row(k => 1.0 / total[k])
    @resistances[index] = resistance

    for bypass in star.bypasses {
      near = @links[bypass.near]
      far = @links[bypass.far]
      near_weight = row(k => near.conductance[k] * resistance[k])
      far_weight = row(k => far.conductance[k] * resistance[k])
      conductance = row(k => near.conductance[k] * far_weight[k])
      current = row(k => near_weight[k] * far.current[k] - far_weight[k] * near.current[k])

      edit direct = @links[bypass.direct]
      for k in 0..lanes { direct.conductance[k] += conductance[k] }
      for k in 0..lanes { direct.current[k] += current[k] }
    }
  }
}

// Works back from the last star, which has only ground for a neighbor.
inline fn Batch.substitute(edit self, wiring: Network, steps: Plan) {
  for index, star in reverse steps.stars {
    var inflow = zeros
    for at in star.first..star.end {
      link = @links[at]
      level = @levels[steps.far_ends[at]]
      inflow = row(k => inflow[k] + (link.conductance[k] * level[k] - link.current[k]))
    }

    for k in 0..lanes { @levels[index][k] = inflow[k] * @resistances[index][k] }
  }

  for node, supernode in wiring.supernodes {
    for k in 0..lanes {
      @voltages[node][k] = @levels[supernode][k] + @offsets[node][k]
    }
  }
}

inline fn Batch.finite_lanes(self) -> Flags {
  var finite: Flags = [1; lanes]
  for volts in @voltages {
    for k in 0..lanes {
      finite[k] = if volts[k].is_finite() { finite[k] } else { 0 }
    }
  }

  finite
}

inline fn Batch.settled_lanes(self, junctions: [Junction]) -> Flags {
  var settled: Flags = [1; lanes]
  for index, junction in junctions {
    guess = @guesses[index]
    found = across(@voltages, junction.anode, junction.cathode)
    for k in 0..lanes {
      settled[k] = if diode.is_settled(guess[k], found[k]) { settled[k] } else { 0 }
    }
  }

  settled
}

inline fn Batch.move_guesses(edit self, junctions: [Junction], moving: Flags) {
  for index, junction in junctions {
    guess = @guesses[index]
    found = across(@voltages, junction.anode, junction.cathode)
    next = row(k => junction.next_guess(guess[k], found[k]))
    for k in 0..lanes {
      @guesses[index][k] = if moving[k] == 0 { guess[k] } else { next[k] }
    }
  }
}

inline fn across(volts: [Row], from: Node, to: Node) -> Row {
  row(k => volts[from][k] - volts[to][k])
}

// For local rows only. Assigning the result to a row in a list would copy it through the stack.
inline fn row(lane: fn(Int) -> F64) -> Row {
  var made = zeros
  for k in 0..lanes { made[k] = lane(k) }
  made
}
