// Designs with carelessly named nodes, and a plain model of the typo that each is refused for.
// The model works on names as they're written, and shares nothing with the parser.
import random

type Line = part(keyword: Text, ends: List<Text>) | point(node: Text)

// The lines of a design, in order. Each part is named after its line.
pub type Sketch { lines: List<Line> }

const grounds: List<Text> = ["0", "gnd", "GND", "gNd"]
const keywords: List<Text> = ["resistor", "resistor", "resistor", "diode", "voltage", "current"]

// The names in a row look alike, but only the first two rows clash.
const lookalikes: List<List<Text>> = [
  ["out", "OUT", "Out"],
  ["aµz1", "Aµz1", "aµZ1"],
  ["é", "É"],
  ["n@", "n`", "n[", "n\{"],
]

pub fn Sketch.new(seed: u64) -> Sketch {
  var rng = random.new(seed), lines = List<Line>(), named: List<Text> = [pick(edit rng, grounds)]
  names = lookalikes.flatten()
  for _ in 0..1 + rng.below(6) {
    // Most parts start from a node that's already there, so that few designs have one that floats.
    start = pick(edit rng, if rng.below(6) == 0 { grounds + names } else { named })
    others = (named + names).filter(name => name != start and not grounds.has(name))
    var ends: List<Text> = [start, pick(edit rng, others)]
    rng.shuffle(edit ends)
    named.extend(ends)
    lines.push(:part(pick(edit rng, keywords), ends))
  }

  for _ in 0..1 + rng.below(6) { lines.push(:point(pick(edit rng, named))) }
  rng.shuffle(edit lines)
  Sketch { lines }
}

fn pick(edit rng: random.Rng, words: [Text]) -> Text { words[rng.below(words.size)] }

pub fn Sketch.design(self) -> Text {
  var text = ""
  for index, line in @lines {
    text.add(match line {
      :part(keyword, ends) => "{keyword} P{index + 1} {ends.join(" ")} 1m\n"
      :point(node) => "point {node} -1 1\n"
    })
  }

  text + "temperatures 25\ntarget 99%\n"
}

pub fn Sketch.first_typo(self) -> Text? {
  var mentions = List<(Int, Text)>()
  for index, line in @lines {
    :part(_, ends) = line else continue
    for node in ends.filter(name => not grounds.has(name)) { mentions.push((index + 1, node)) }
  }

  for at, (number, node) in mentions {
    for (_, earlier) in mentions[..at] {
      if node != earlier and node.equals_no_case_ascii(earlier) {
        return "line {number}: the nodes '{node}' and '{earlier}' differ only in case"
      }
    }
  }

  for (number, node) in mentions {
    if mentions.count(((_, other)) => other == node) == 1 and not @lines.has(:point(node)) {
      return "line {number}: only P{number} is connected to '{node}', and it isn't a test point"
    }
  }

  none
}
