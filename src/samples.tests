// Designs that the tests of several modules share.
import ./design { Design }
import ./parser

// A design for tests that care only about its parts.
pub fn of_parts(lines: [Str]) -> Design {
  parser.parse("temperatures 25\ntarget 99%\npoint gnd 0 0\n" + lines.join("\n"))
}

type Pin = Int where 0 <= it < 6
type Scale = Int where 0 <= it < 4

table Element | values: [Str; 4] {
  resistor    | ["10", "470", "10k", "1M"]
  diode       | ["10f", "2.5n emission=1.8", "1u gap=0.69", "1e-20 emission=2 gap=1.9"]
  voltage     | ["0.3", "1.2", "-5", "24"]
  current     | ["1n", "-10u", "1m", "50m"]
}

// A part of a generated circuit.
pub data Pick { element: Element, from: Pin, to: Pin, scale: Scale }

// A generated circuit. Each node has a part to ground, so the only flaw can be a loop of sources.
pub fn generated(picks: [Pick]) -> Design {
  var text = """
    temperatures -40 25 125
    target 90%
    grade loose family=any tolerance=20% drift=500ppm price=1
    resistor A 1 0 1k grade=loose
    resistor B 2 0 100k grade=loose
    resistor C 0 3 10M
    diode D 4 0 1n grade=loose
    voltage E 5 0 3.3 grade=loose
    point 1 -1 3.3
    point 4 -5 0.4
    """
  for index, pick in picks.first_items(12) {
    if pick.from == pick.to { continue }
    value = pick.element.values[pick.scale]
    text.add("\n{pick.element.name} P{index} {pick.from} {pick.to} {value} grade=loose")
  }

  parser.parse(text)
}

pub const sensor_bias: Str = embed "../examples/sensor-bias.txt"

// A bridge rectifier on a floating source. Many copies fail, and not the same ones at each
// temperature.
pub const bridge = """
  temperatures -10 60
  target 90%
  grade loose family=chip tolerance=10% drift=900ppm price=1
  grade generic family=signal tolerance=50% price=1
  voltage V1 left right 6 grade=loose
  diode D1 left top 2.5n emission=1.8 grade=generic
  diode D2 right top 2.5n emission=1.8 grade=generic
  diode D3 gnd left 1u gap=0.69 grade=generic
  diode D4 gnd right 1u gap=0.69 grade=generic
  resistor R1 top out 470 grade=loose
  resistor R2 out gnd 1k grade=loose
  current I1 out gnd 1m grade=loose
  point out 2.9 3.5
  point right -0.29 -0.14
  """

// A diode straight across a source, at about the highest voltage that can be solved. So it has
// plenty of copies with each verdict.
pub const overdriven = """
  temperatures 25 85
  target 50%
  grade loose family=any tolerance=20% price=1
  voltage V1 in gnd 1.15 grade=loose
  diode D1 in gnd 10f
  point in 1 2
  """
