// The shape of a design's equations, which is the same for every copy.
//
// Nodes that voltage sources join are one supernode, with one unknown voltage. That leaves only
// positive conductances between the unknowns, so they can be eliminated in any order, with no
// pivoting. One order is chosen here, and every copy uses it in every condition. So an open
// resistor keeps its link, and just adds nothing to it.
import ../design/design { Condition, Design, Node }
import ../design/parser { Mistake }

// A voltage source holds `node` at `sign` times its value above `base`.
pub data Rise { node: Node, base: Node, part: Size, sign: F64 }

pub data Network {
  // Each node's supernode. They're numbered in the order of elimination, and ground's is last.
  supernodes: List<Size>,

  // The number of unknown voltages, which is also the number of ground's supernode.
  unknowns: Size,

  // A node's own rise comes before any that has it as its base.
  rises: List<Rise>,
}

// Fails if the circuit has no single solution in some condition, whatever numbers its parts have.
pub fn Network.of(circuit: Design) -> Network {
  claim if succeeds { result.supernodes.size == circuit.nodes.size }
  claim if succeeds {
    every supernode in result.supernodes { supernode <= result.unknowns }
  }

  check_grounded(circuit)
  (roots, rises) = join_by_sources(circuit)
  order = elimination_order(circuit, roots) + [design.ground]
  supernodes = roots.map(root => Size(order.find(root) else panic("every root is in the order")))
  Network { supernodes, unknowns: order.size - 1, rises }
}

// A node's supernode, or none if that's ground's.
pub fn Network.unknown_at(self, node: Node) -> Size? {
  if @supernodes[node] < @unknowns { @supernodes[node] } else { none }
}

// Each condition may open other resistors. The listed values matter only where one leaves them.
fn check_grounded(circuit: Design) {
  var by_node = List.filled(circuit.nodes.size, List<Size>())
  for index, part in circuit.parts {
    for node in [part.from, part.to] { by_node[node].push(index) }
  }

  if circuit.conditions.is_empty() { check_paths(circuit, by_node, none) }
  for condition in circuit.conditions { check_paths(circuit, by_node, condition) }
}

// `by_node` has the positions of the parts on each node.
fn check_paths(circuit: Design, by_node: [List<Size>], condition: read Condition?) {
  var is_open = circuit.parts.map(part => part.value == design.open_ohms)
  if condition is some(given) {
    for part, value in given.values { is_open[part] = value == design.open_ohms }
  }

  floating = reached_from(design.ground, circuit, by_node, is_open).find(false) else return
  var message =
    "'{circuit.nodes[floating]}' has no path to gnd through resistors, diodes or voltage sources"
  island = reached_from(floating, circuit, by_node, is_open)
  for index, part in circuit.parts {
    if not is_open[index] or island[part.from] == island[part.to] { continue }
    message.add(" while {part.name} is open")
    if condition is some(given) { message.add(" in '{given.name}'") }
    break
  }

  fail Mistake { line_number: none, message }
}

// Says for each node whether a path leads there. Neither a current source nor an open resistor
// counts as one, since each allows any voltage across itself.
fn reached_from(
  start: Node,
  circuit: Design,
  by_node: [List<Size>],
  is_open: [Bool],
) -> List<Bool> {
  var is_reached = List.filled(by_node.size, false), pending: List<Node> = [start]
  is_reached[start] = true
  while pending.pop() is some(node) {
    for index in by_node[node] {
      part = circuit.parts[index]
      other = part.other_end(node) else panic("the part is on this node")
      if part.kind is :current_source or is_open[index] or is_reached[other] { continue }
      is_reached[other] = true
      pending.push(other)
    }
  }

  is_reached
}

// Returns each node's root, which is the first node of its supernode, and the rises from the roots.
fn join_by_sources(circuit: Design) -> (List<Node>, List<Rise>) {
  var roots = List.filled_by(circuit.nodes.size, node => Node(node)), rises = List<Rise>()
  for root in 0..roots.size {
    if roots[root] != root { continue }
    var pending: List<Node> = [root]
    while pending.pop() is some(base) {
      for index, part in circuit.parts {
        node = part.other_end(base) else continue
        if part.kind is not :voltage_source or rises.any(rise => rise.part == index) { continue }
        if roots[node] == root {
          fail Mistake { line_number: none, message: "{part.name} is in a loop of voltage sources" }
        }

        roots[node] = root
        rises.push(Rise {
          node,
          base,
          part: index,
          sign: if node == part.from { 1.0 } else { -1.0 },
        })

        pending.push(node)
      }
    }
  }

  (roots, rises)
}

// Eliminating an unknown links each pair of its neighbors, so the one with the fewest goes first.
fn elimination_order(circuit: Design, roots: [Node]) -> List<Node> {
  var neighbors = List.filled(roots.size, Set<Node>())
  for part in circuit.parts {
    (from, to) = (roots[part.from], roots[part.to])
    if from == to or from == design.ground or to == design.ground { continue }
    neighbors[from].add(to)
    neighbors[to].add(from)
  }

  var remaining = Set.of(roots).keys().filter(root => root != design.ground), order = List<Node>()
  while remaining.find_min_by(root => neighbors[root].size) is some(position) {
    next = remaining.remove(position)
    around = neighbors[next].keys()
    for neighbor in around {
      neighbors[neighbor].extend(around)
      neighbors[neighbor].retain(other => other != neighbor and other != next)
    }

    order.push(next)
  }

  order
}
