// Looks for signs of a mistyped node, which makes a sound circuit that isn't the one meant.
import ./design { Design }
import ./parser { Mistake }

// Fails with the first clash of case, or else the first loose end.
pub fn check(circuit: Design) {
  claim fails == (circuit.has_case_clash() or circuit.has_loose_end())

  check_case(circuit)
  check_ends(circuit)
}

// Nodes are in the order that parts first name them, so this finds the earliest clash.
fn check_case(circuit: Design) {
  claim fails == circuit.has_case_clash()

  var spellings = Map<Text, Text>()
  for node, name in circuit.nodes {
    invariant every seen in circuit.nodes[..node] { spellings.get(seen.lower_ascii()) == seen }
    invariant every lower, seen in spellings {
      lower == seen.lower_ascii() and circuit.nodes.has(seen)
    }

    first = spellings.get_or_insert(name.lower_ascii(), name)
    if name == first { continue }
    message = "the nodes '{name}' and '{first}' differ only in case"
    fail Mistake { line_number: circuit.first_lines[node], message }
  }
}

fn check_ends(circuit: Design) {
  claim fails == circuit.has_loose_end()

  counts = count_parts(circuit)
  tested = Set.of(circuit.test_points.map(point => point.node))
  for part in circuit.parts {
    for node in [part.from, part.to] {
      if node == design.ground or counts[node] != 1 or tested.has(node) { continue }
      name = circuit.nodes[node]
      message = "only {part.name} is connected to '{name}', and it isn't a test point"
      fail Mistake { line_number: circuit.first_lines[node], message }
    }
  }
}

// The number of parts on each node.
fn count_parts(circuit: Design) -> List<Int> {
  claim result.size == circuit.nodes.size and every node, count in result {
    count == circuit.parts.count(part => part.from == node or part.to == node)
  }

  var counts = List.filled(circuit.nodes.size, 0)
  for part in circuit.parts {
    counts[part.from] += 1
    counts[part.to] += 1
  }

  counts
}
