// Designs that the tests of several modules share.
import random
import ./climate { Climate }
import ./design { Design, Mix, TestPoint }
import ./network { Network }
import ./parser

// A design for tests that care only about its parts.
pub fn of_parts(lines: [Str]) -> Design {
  parser.parse("temperatures 25\ntarget 99%\npoint gnd 0 0\n" + lines.join("\n"))
}

type Pin = Int where 0 <= it < 6
type Scale = Int where 0 <= it < 4

table Element | values: [Str; 4] {
  resistor    | ["10", "470", "10k", "1M"]
  diode       | ["10f", "2.5n emission=1.8", "1u gap=0.69", "1e-20 emission=2 gap=1.9"]
  voltage     | ["0.3", "1.2", "-5", "24"]
  current     | ["1n", "-10u", "1m", "50m"]
}

// A part of a generated circuit.
pub data Pick { element: Element, from: Pin, to: Pin, scale: Scale }

// A generated circuit. Each node has a part to ground, so the only flaw can be a loop of sources.
pub fn generated(picks: [Pick]) -> Design {
  var text = """
    temperatures -40 25 125
    target 90%
    grade loose family=any tolerance=20% drift=500ppm price=1
    resistor A 1 0 1k grade=loose
    resistor B 2 0 100k grade=loose
    resistor C 0 3 10M
    diode D 4 0 1n grade=loose
    voltage E 5 0 3.3 grade=loose
    point 1 -1 3.3
    point 4 -5 0.4
    """
  for index, pick in picks.first_items(12) {
    if pick.from == pick.to { continue }
    value = pick.element.values[pick.scale]
    text.add("\n{pick.element.name} P{index} {pick.from} {pick.to} {value} grade=loose")
  }

  parser.parse(text)
}

// A circuit of the kind that people build, chosen by the seed: a supply, a few nodes between it and
// ground, and parts of every kind among them. Each limit is up to 8% beyond the nominal voltages.
pub fn realistic(seed: u64) -> Design {
  var rng = random.new(seed)
  var text = """
    temperatures {["-40 25 85", "0 70", "125"][rng.below(3)]}
    target {[80, 90, 97][rng.below(3)]}%
    grade r0 family=r tolerance={[3, 5, 10][rng.below(3)]}% drift=200ppm price=1
    grade r1 family=r tolerance=1% drift={[100, 500][rng.below(2)]}ppm price=3
    grade r2 family=r tolerance=0.1% drift=25ppm price=10
    grade d0 family=d tolerance=60% drift={[0, 900][rng.below(2)]}ppm price=1
    grade d1 family=d tolerance=15% price=5
    grade s0 family=s tolerance=3% drift=100ppm price=8
    grade s1 family=s tolerance=0.5% price=25
    voltage V 1 0 {["3.3", "5", "24", "-5"][rng.below(4)]} grade=s{rng.below(2)}

    """
  nodes = 3 + rng.below(3)
  for node in 2..nodes {
    text.add(any_resistor(edit rng, "A{node} {1 + rng.below(node - 1)} {node}"))
    text.add(any_resistor(edit rng, "B{node} {node} 0") + "point {node} 0 0\n")
  }

  for at in 0..rng.below(4) {
    from = rng.below(nodes)
    to = (from + 1 + rng.below(nodes - 1)) % nodes
    model = ["10f", "2.5n emission=1.75", "1u gap=0.69"][rng.below(3)] + " grade=d{rng.below(2)}\n"
    tail = any_resistor(edit rng, "C{at} x{at} {to}")
    text.add(match rng.below(5) {
      0 => "current I{at} {from} {to} 50u grade=s{rng.below(2)}\n"
      1 => "voltage E{at} {from} x{at} 1.2 grade=s{rng.below(2)}\n{tail}"
      2 => "diode D{at} {from} y{at} {model}diode F{at} y{at} x{at} {model}{tail}"
      else => "diode D{at} {from} x{at} {model}{tail}"
    })
  }

  var circuit = parser.parse(text)
  wiring = Network.of(circuit)
  nominals = circuit.temperatures.map(celsius => Climate(circuit, wiring, celsius).start)
  for edit point in circuit.test_points {
    levels = nominals.map(voltages => voltages[point.node]).sorted()
    room = (0.005 + 0.075 * rng.float()) * levels[0].abs()
    point = TestPoint { ..point, low: levels[0] - room, high: levels[levels.size - 1] + room }
  }

  circuit
}

fn any_resistor(edit rng: random.Rng, name_and_nodes: Str) -> Text {
  ohms = ["470", "2.2k", "4.7k", "10k", "220k"][rng.below(5)]
  "resistor {name_and_nodes} {ohms} grade={["r0", "r1", "r2", "r2", "exact"][rng.below(5)]}\n"
}

// Puts each part in any grade of its family.
pub fn any_mix(circuit: Design, seed: u64) -> Mix {
  var rng = random.new(seed), mix = circuit.listed_mix()
  for edit grade in mix {
    choices = circuit.alternatives(grade)
    grade = choices[rng.below(choices.size)]
  }

  mix
}

pub const board: Str = embed "../examples/board-31.txt"
pub const sensor_bias: Str = embed "../examples/sensor-bias.txt"

// A bridge rectifier on a floating source. Many copies fail, and not the same ones at each
// temperature.
pub const bridge = """
  temperatures -10 60
  target 90%
  grade loose family=chip tolerance=10% drift=900ppm price=1
  grade generic family=signal tolerance=50% price=1
  voltage V1 left right 6 grade=loose
  diode D1 left top 2.5n emission=1.8 grade=generic
  diode D2 right top 2.5n emission=1.8 grade=generic
  diode D3 gnd left 1u gap=0.69 grade=generic
  diode D4 gnd right 1u gap=0.69 grade=generic
  resistor R1 top out 470 grade=loose
  resistor R2 out gnd 1k grade=loose
  current I1 out gnd 1m grade=loose
  point out 2.9 3.5
  point right -0.29 -0.14
  """

// A diode straight across a source, at about the highest voltage that can be solved. So it has
// plenty of copies with each verdict.
pub const overdriven = """
  temperatures 25 85
  target 50%
  grade loose family=any tolerance=20% price=1
  voltage V1 in gnd 1.15 grade=loose
  diode D1 in gnd 10f
  point in 1 2
  """
