// Looks for signs of a mistyped node, which makes a sound circuit that isn't the one meant.
import ./design { Design }
import ./parser { Mistake }

// Fails with the first mistake, in the order of the parts and then of each part's nodes.
pub fn check(circuit: Design) {
  claim fails == circuit.has_loose_end()

  counts = count_parts(circuit)
  tested = Set.of(circuit.test_points.map(point => point.node))
  for part in circuit.parts {
    for node in [part.from, part.to] {
      if node == design.ground or counts[node] != 1 or tested.has(node) { continue }
      name = circuit.nodes[node]
      message = "only {part.name} is connected to '{name}', and it isn't a test point"
      fail Mistake { line_number: part.line_number, message }
    }
  }
}

// The number of parts on each node.
fn count_parts(circuit: Design) -> List<Int> {
  claim result.size == circuit.nodes.size and every node, count in result {
    count == circuit.parts.count(part => part.from == node or part.to == node)
  }

  var counts = List.filled(circuit.nodes.size, 0)
  for at, part in circuit.parts {
    invariant every node, count in counts {
      count == circuit.parts[..at].count(done => done.from == node or done.to == node)
    }

    counts[part.from] += 1
    counts[part.to] += 1
  }

  counts
}
