// Designs that the tests of several modules share.
import ./design { Design }
import ./parser

// A design for tests that care only about its parts.
pub fn of_parts(lines: [Str]) -> Design {
  parser.parse("temperatures 25\ntarget 99%\npoint gnd 0 0\n" + lines.join("\n"))
}

type Pin = Int where 0 <= it < 6
type Scale = Int where 0 <= it < 4

table Element | values: [Str; 4] {
  resistor    | ["10", "470", "10k", "1M"]
  diode       | ["10f", "2.5n emission=1.8", "1u gap=0.69", "1e-20 emission=2 gap=1.9"]
  voltage     | ["0.3", "1.2", "-5", "24"]
  current     | ["1n", "-10u", "1m", "50m"]
}

// A part of a generated circuit.
pub data Pick { element: Element, from: Pin, to: Pin, scale: Scale }

// A generated circuit. Each node has a part to ground, so the only flaw can be a loop of sources.
pub fn generated(picks: [Pick]) -> Design {
  var text = """
    temperatures -40 25 125
    target 90%
    grade loose family=any tolerance=20% drift=500ppm price=1
    resistor A 1 0 1k grade=loose
    resistor B 2 0 100k grade=loose
    resistor C 0 3 10M
    diode D 4 0 1n grade=loose
    voltage E 5 0 3.3 grade=loose
    point 1 -1 3.3
    point 4 -5 0.4
    """
  for index, pick in picks.first_items(12) {
    if pick.from == pick.to { continue }
    value = pick.element.values[pick.scale]
    text.add("\n{pick.element.name} P{index} {pick.from} {pick.to} {value} grade=loose")
  }

  parser.parse(text)
}
