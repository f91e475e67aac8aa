// Designs that the tests of several modules share.
import random
import ./design/design { Condition, Design, DiodeModel, Mix, Node, TestPoint }
import ./design/parser
import ./solvers/climate { Climate }
import ./solvers/network { Network }
import ./trial/bench { Bench }
import ./trial/variation { CopyKey, Lot }

// A design for tests that care only about its parts.
pub fn of_parts(lines: [Str]) -> Design {
  parser.parse("temperatures 25\ntarget 99%\npoint gnd 0 0\n" + lines.join("\n"))
}

type Pin = Int where 0 <= it < 6
type Scale = Int where 0 <= it < 4

table Element | values: [Str; 4] {
  resistor    | ["10", "470", "10k", "1M"]
  diode       | ["10f", "2.5n emission=1.8", "1u gap=0.69", "1e-20 emission=2 gap=1.9"]
  voltage     | ["0.3", "1.2", "-5", "24"]
  current     | ["1n", "-10u", "1m", "50m"]
}

// A part of a generated circuit.
pub data Pick { element: Element, from: Pin, to: Pin, scale: Scale }

// A generated circuit. Each node has a part to ground, so the only flaw can be a loop of sources.
pub fn generated(picks: [Pick]) -> Design {
  var text = """
    temperatures -40 25 125
    target 90%
    grade loose family=any tolerance=20% drift=500ppm price=1
    resistor A 1 0 1k grade=loose
    resistor B 2 0 100k grade=loose
    resistor C 0 3 10M
    diode D 4 0 1n grade=loose
    voltage E 5 0 3.3 grade=loose
    point 1 -1 3.3
    point 4 -5 0.4
    """
  for index, pick in picks.first_items(12) {
    if pick.from == pick.to { continue }
    value = pick.element.values[pick.scale]
    text.add("\n{pick.element.name} P{index} {pick.from} {pick.to} {value} grade=loose")
  }

  parser.parse(text)
}

// A tangle of diodes, with a few resistors and batteries, in which many nodes are held only by
// leakage. Each battery has a resistance, so every copy has a solution with modest currents.
pub fn tangle(seed: u64) -> Design {
  var rng = random.new(seed)
  var text = """
    temperatures {[-40, 25, 70, 125][rng.below(4)]}
    target 90%
    grade chip family=chip tolerance=5% price=1
    grade generic family=signal tolerance=60% price=1
    point 1 -1k 1k

    """
  nodes = 4 + rng.below(16)
  for at in 1..2 * nodes {
    // The first parts join each node to an earlier one, so none is cut off.
    first = if at < nodes { at } else { 1 + rng.below(nodes - 1) }
    var ends = [first, rng.below(first)]
    rng.shuffle(edit ends)
    (from, to, ohms) = (ends[0], ends[1], Element.resistor.values[rng.below(4)])
    text.add(match rng.below(6) {
      0 => "resistor R{at} {from} {to} {ohms} grade=chip\n"
      1 => "voltage V{at} {from} x{at} {[3, 12, 24, 400][rng.below(4)]} grade=chip\n"
        + "resistor R{at} x{at} {to} {ohms} grade=chip\n"
      else => "diode D{at} {from} {to} {Element.diode.values[rng.below(4)]} grade=generic\n"
    })
  }

  parser.parse(text)
}

// The power of ten in a diode's emission: any that a design may have, or one from 1u to 1M.
pub type Decade = Int where -100 <= it <= 100
pub type UsualDecade = Int where -6 <= it <= 6

// Gives every diode this emission. A flat one keeps its slope at 0 volts, so that it still matters.
pub fn with_emission(take original: Design, decade: Decade) -> Design {
  var circuit = original
  emission = 10.0.powi(decade)
  for edit part in circuit.parts {
    :diode(model) = part.kind else continue
    part.kind = :diode(DiodeModel { ..model, emission })
    part.value *= max(emission, 1.0)
  }

  circuit
}

// A circuit of the kind that people build, chosen by the seed: a supply, a few nodes between it and
// ground, and parts of every kind among them. Each limit is up to 8% beyond the nominal voltages.
pub fn realistic(seed: u64) -> Design {
  var rng = random.new(seed)
  var text = """
    temperatures {["-40 25 85", "0 70", "125"][rng.below(3)]}
    target {[80, 90, 97][rng.below(3)]}%
    grade r0 family=r tolerance={[3, 5, 10][rng.below(3)]}% drift=200ppm price=1
    grade r1 family=r tolerance=1% drift={[100, 500][rng.below(2)]}ppm price=3
    grade r2 family=r tolerance=0.1% drift=25ppm price=10
    grade d0 family=d tolerance=60% drift={[0, 900][rng.below(2)]}ppm price=1
    grade d1 family=d tolerance=15% price=5
    grade s0 family=s tolerance=3% drift=100ppm price=8
    grade s1 family=s tolerance=0.5% price=25
    voltage V 1 0 {["3.3", "5", "24", "-5"][rng.below(4)]} grade=s{rng.below(2)}

    """
  nodes = 3 + rng.below(3)
  for node in 2..nodes {
    text.add(any_resistor(edit rng, "A{node} {1 + rng.below(node - 1)} {node}"))
    text.add(any_resistor(edit rng, "B{node} {node} 0") + "point {node} 0 0\n")
  }

  for at in 0..rng.below(4) {
    from = rng.below(nodes)
    to = (from + 1 + rng.below(nodes - 1)) % nodes
    model = ["10f", "2.5n emission=1.75", "1u gap=0.69"][rng.below(3)] + " grade=d{rng.below(2)}\n"
    tail = any_resistor(edit rng, "C{at} x{at} {to}")
    text.add(match rng.below(5) {
      0 => "current I{at} {from} {to} 50u grade=s{rng.below(2)}\n"
      1 => "voltage E{at} {from} x{at} 1.2 grade=s{rng.below(2)}\n{tail}"
      2 => "diode D{at} {from} y{at} {model}diode F{at} y{at} x{at} {model}{tail}"
      else => "diode D{at} {from} x{at} {model}{tail}"
    })
  }

  with_limits(parser.parse(text), () => 0.005 + 0.075 * rng.float())
}

// Puts each test point's limits beyond its nominal voltages, by a share that `room_share` picks.
fn with_limits(take parsed: Design, room_share: fn() -> F64) -> Design {
  var circuit = parsed
  wiring = Network.of(circuit)
  nominals = circuit.temperatures.map(celsius => Climate(circuit, wiring, celsius).start)
  for edit point in circuit.test_points {
    levels = nominals.map(voltages => voltages[point.node]).sorted()
    room = room_share() * levels[0].abs()
    point = TestPoint { ..point, low: levels[0] - room, high: levels[levels.size - 1] + room }
  }

  circuit
}

fn any_resistor(edit rng: random.Rng, name_and_nodes: Str) -> Text {
  ohms = ["470", "2.2k", "4.7k", "10k", "220k"][rng.below(5)]
  "resistor {name_and_nodes} {ohms} grade={["r0", "r1", "r2", "r2", "exact"][rng.below(5)]}\n"
}

const tiny_circuits: List<List<Text>> = [
  ["voltage V out 0 5"],
  ["current I 0 out 1m", "resistor R out 0 1k"],
  ["current I 0 out 1m", "current J out 0 0.99m", "resistor R out 0 1k"],
  ["current I 0 out 1m", "diode D out 0 10f"],
  ["current I 0 out 1u", "diode D out 0 1u gap=0.1", "resistor R out 0 100k"],
  ["voltage V in 0 5", "resistor A in out 1k", "resistor B out 0 10k"],
  ["voltage V in 0 -5", "resistor A in out 10k", "resistor B out 0 1k"],
  ["voltage V in 0 5", "resistor R in out 1k", "diode D out 0 2.5n emission=1.75"],
  ["voltage V in 0 0.8", "diode D in out 10f", "resistor R out 0 1k"],
  ["voltage V in 0 5", "diode D out in 1u gap=0.1", "resistor R out 0 100k"],
  ["voltage V in 0 3", "resistor R in a 1k", "diode D a out 10f", "diode E out 0 10f"],
  ["voltage V in 0 5", "resistor A in a 10k", "resistor B a out 10", "resistor C out 0 10k"],
]

// A circuit of a few parts with huge tolerances and drifts, chosen by the seed. Its copies come far
// closer to their bounds than a realistic circuit's do, so even a bound's small terms matter.
pub fn harsh(seed: u64) -> Design {
  var rng = random.new(seed)
  var text = "temperatures {["-25 75", "75", "-25"][rng.below(3)]}\ntarget 80%\npoint out 0 0\n"
  for grade in 0..3 {
    (percent, ppm) = ([0, 1, 10, 30, 50][rng.below(5)], [0, 0, 1000, 5000][rng.below(4)])
    text.add("grade g{grade} family=any tolerance={percent}% drift={ppm}ppm price={grade}\n")
  }

  for line in tiny_circuits[rng.below(tiny_circuits.size)] {
    text.add("{line} grade={["g0", "g1", "g2", "exact", "exact"][rng.below(5)]}\n")
  }

  with_limits(parser.parse(text), () => 0.4 * 0.02.pow(rng.float()))
}

// A realistic circuit and a harsh one, each with up to three conditions that may be far apart, and
// one with a switch.
pub fn with_conditions(seed: u64) -> List<Design> {
  [add_conditions(realistic(seed), ~seed), add_conditions(harsh(seed), ~seed), switched(seed)]
}

// Each condition changes parts of any kind, and has its own choice of test points, with repeats.
fn add_conditions(listed: Design, seed: u64) -> Design {
  var rng = random.new(seed), circuit = Design { ..listed, test_points: [] }
  for condition in 0..=rng.below(3) {
    var own = copy listed, values = Map<Size, F64>()
    for _ in 0..rng.below(3) {
      index = rng.below(own.parts.size)
      edit part = own.parts[index]
      is_source = part.kind is :voltage_source | :current_source
      part.value *= [0.01, 0.5, 0.95, 1.1, 2.0, -1.0, 0.0][rng.below(if is_source { 7 } else { 5 })]
      values[index] = part.value
    }

    circuit.conditions.push(Condition { name: "c{condition}", values })
    for _ in 0..=rng.below(3) {
      points = with_limits(own, () => 0.4 * 0.05.pow(rng.float())).test_points
      point = points[rng.below(points.size)]
      (low, high) = (point.low - 1e-4, point.high + 1e-4)
      circuit.test_points.push(TestPoint { ..point, low, high, condition })
    }
  }

  // One that applies in all conditions has to span their limits.
  if rng.below(2) == 0 {
    var wide = TestPoint { ..circuit.test_points[0], condition: none }
    for point in circuit.test_points.filter(other => other.node == wide.node) {
      wide = TestPoint { ..wide, low: min(wide.low, point.low), high: max(wide.high, point.high) }
    }

    circuit.test_points[0] = wide
  }

  rng.shuffle(edit circuit.test_points)
  circuit
}

// The ends of a switch, and the parts that it works. Opening it leaves most of them with no
// current.
const switched_loads: List<(Text, List<Text>)> = [
  ("out 0", ["resistor R mid out"]),
  ("out 0", ["resistor R in out"]),
  ("in out", ["resistor R out 0"]),
  ("a 0", ["resistor R in a", "resistor T a out", "diode D out in"]),
  ("in out", ["resistor R out 0", "diode D 0 out", "diode E out in"]),
  ("out 0", ["diode D in out"]),
  ("in a", ["resistor R a out", "diode D out 0"]),
  ("out 0", ["diode D in a", "resistor R a out"]),
  ("out 0", ["diode D mid a", "resistor R a b", "resistor T b out"]),
  ("out 0", ["voltage E a out 1.5", "resistor R a b", "resistor T b out", "diode D mid b"]),
]

// A divider, and a load whose switch is open in the first of two conditions. There, `out` often
// sits right at a limit, or is held only by a diode's leakage.
pub fn switched(seed: u64) -> Design {
  var rng = random.new(seed)
  (ends, load) = switched_loads[rng.below(switched_loads.size)]
  var text = """
    temperatures {["-40 85", "25"][rng.below(2)]}
    target 80%
    grade r0 family=r tolerance={[5, 30][rng.below(2)]}% drift=200ppm price=1
    grade r1 family=r tolerance=1% drift=100ppm price=3
    grade r2 family=r tolerance=0.1% price=10
    grade d family=d tolerance={[15, 60][rng.below(2)]}% price=1
    grade s family=s tolerance=1% price=1
    voltage V in 0 {["3.3", "24", "-5"][rng.below(3)]} grade={["exact", "s"][rng.below(2)]}
    resistor S {ends} {["open", "47"][rng.below(2)]} grade=r1
    condition released S=open
    condition pressed S=100
    point mid 0 0
    point out 0 0

    """
  text.add(any_resistor(edit rng, "A in mid") + any_resistor(edit rng, "B mid 0"))
  for line in load {
    value = match line.cut(' ').0 {
      "resistor" => ["0.1", "330", "10k"][rng.below(3)] + " grade=r{rng.below(3)}"
      "diode" => Element.diode.values[rng.below(4)] + " grade=d"
      else => "grade=s"
    }

    text.add("{line} {value}\n")
  }

  parsed = parser.parse(text)
  var points = List<TestPoint>()
  for condition in 0..2 {
    for point in with_limits(
      parsed.under(condition),
      () => 0.005 + 0.05 * rng.float(),
    ).test_points {
      points.push(TestPoint { ..point, condition })
    }
  }

  tight = with_limits(parsed.under(0), () => 0.0).test_points[1]
  if rng.below(2) == 0 { points[1] = TestPoint { ..points[1], high: tight.high } }
  Design { ..parsed, test_points: points }
}

// Everyday ways to hang `out` from the node `feed`, which bounds can seldom follow.
const awkward_loads: List<List<Text>> = [
  ["resistor R feed out", "diode D out 0", "diode E out 0"],
  ["resistor R feed out", "diode D a out", "diode E 0 a"],
  ["resistor R out 0", "diode D feed out", "diode E a out", "voltage W a 0"],
  ["resistor R feed a", "diode D out a", "diode E 0 out"],
]

// A divider, and one of those loads, with limits that many mixes break.
pub fn awkward(seed: u64) -> Design {
  var rng = random.new(seed)
  var text = """
    temperatures {["-20 70", "25"][rng.below(2)]}
    target {[80, 90][rng.below(2)]}%
    grade r0 family=r tolerance=5% drift=200ppm price=1
    grade r1 family=r tolerance=1% drift=100ppm price=3
    grade r2 family=r tolerance=0.1% price=10
    grade d0 family=d tolerance=60% price=1
    grade d1 family=d tolerance=15% price=5
    grade s0 family=s tolerance=3% price=8
    grade s1 family=s tolerance=1% price=25
    voltage V in 0 5 grade=s1
    point mid 0 0
    point out 0 0

    """
  text.add(any_resistor(edit rng, "A in mid") + any_resistor(edit rng, "B mid 0"))
  (feed, model) = (["in", "in", "mid"][rng.below(3)], Element.diode.values[rng.below(4)])
  for line in awkward_loads[rng.below(awkward_loads.size)] {
    value = match line.cut(' ').0 {
      "resistor" => ["330", "10k"][rng.below(2)] + " grade=r1"
      "diode" => model + " grade=d1"
      else => "4.9 grade=s1"
    }

    text.add("{line.replace("feed", feed)} {value}\n")
  }

  with_limits(parser.parse(text), () => 0.015 + 0.04 * rng.float())
}

// A test of harsh circuits tries a run of seeds, since only a few of them strain any one term.
pub fn seeds_from(first: u64, count: Size) -> List<u64> {
  List.filled_by(count, step => first *% u64(count) +% u64(step))
}

// Puts each part in any grade of its family.
pub fn any_mix(circuit: Design, seed: u64) -> Mix {
  var rng = random.new(seed), mix = circuit.listed_mix()
  for edit grade in mix {
    choices = circuit.alternatives(grade)
    grade = choices[rng.below(choices.size)]
  }

  mix
}

// The same as `Bench.probe`, for copies that have to be solved.
pub fn probe(rig: Bench, corner: Size, mix: Mix, probes: [(CopyKey, Node)]) -> List<F64> {
  rig.probe(corner, mix, probes).map(volts => volts else panic("it's unsolved"))
}

// Solves each copy in full, and returns its voltage at the first test point.
pub fn voltages(rig: Bench, corner: Size, mix: Mix, lot: Lot) -> List<F64> {
  probe(rig, corner, mix, lot.keys().map(key => (key, rig.circuit.test_points[0].node)))
}

// How far each copy is beyond that test point's limits at its worst. It's negative within them.
pub fn depths(rig: Bench, mix: Mix, lot: Lot) -> List<F64> {
  point = rig.circuit.test_points[0]
  var deepest = List.filled(lot.size, -F64.infinity())
  for corner in 0..rig.corners.size {
    for index, volts in voltages(rig, corner, mix, lot) {
      deepest[index] = max(deepest[index], max(point.low - volts, volts - point.high))
    }
  }

  deepest
}

pub const board: Str = embed "../examples/board-31.txt"
pub const sensor_bias: Str = embed "../examples/sensor-bias.txt"

// A bridge rectifier on a floating source. Many copies fail, and not the same ones at each
// temperature.
pub const bridge = """
  temperatures -10 60
  target 90%
  grade loose family=chip tolerance=10% drift=900ppm price=1
  grade generic family=signal tolerance=50% price=1
  voltage V1 left right 6 grade=loose
  diode D1 left top 2.5n emission=1.8 grade=generic
  diode D2 right top 2.5n emission=1.8 grade=generic
  diode D3 gnd left 1u gap=0.69 grade=generic
  diode D4 gnd right 1u gap=0.69 grade=generic
  resistor R1 top out 470 grade=loose
  resistor R2 out gnd 1k grade=loose
  current I1 out gnd 1m grade=loose
  point out 2.9 3.5
  point right -0.29 -0.14
  """

// A diode straight across a source, at about the highest voltage that can be solved. So it has
// plenty of copies with each verdict.
pub const overdriven = """
  temperatures 25 85
  target 50%
  grade loose family=any tolerance=20% price=1
  voltage V1 in gnd 1.15 grade=loose
  diode D1 in gnd 10f
  point in 1 2
  """

// A 5 V supply that's clamped to 4.8 V. Below that the diode is off, and `out` follows the supply.
pub fn clamp(emission: Str) -> Text {
  """
    temperatures 25
    target 99%
    grade rough family=supply tolerance=10% price=1
    voltage V1 in gnd 5 grade=rough
    voltage V2 ref gnd 4.8
    resistor R1 in out 1k
    diode D1 out ref 10f emission={emission}
    point out 4.75 4.85
    """
}

// A bridge rectifier with a power LED, which charges a battery. It has no temperatures or test
// points. Once PLUG is open, the bridge and the LED are held only by leakage.
pub const charger = """
  target 99%
  grade generic family=diode tolerance=60% price=0.01
  voltage VIN src b 15
  resistor PLUG src a 0.1
  resistor R1 a led 2.2k
  diode LED led b 1e-18 emission=2 gap=1.9
  diode D1 a out 2.5n emission=1.75 grade=generic
  diode D2 b out 2.5n emission=1.75 grade=generic
  diode D3 gnd a 2.5n emission=1.75 grade=generic
  diode D4 gnd b 2.5n emission=1.75 grade=generic
  resistor R2 out bat 10
  voltage BAT bat gnd 12
  """
