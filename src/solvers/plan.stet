// The elimination, worked out once as lists of positions. Every lane follows it step for step, and
// no time goes to a link that the circuit doesn't have.
part proofs/plan

import ../design/design { Design }
import ./network { Network }

// A position in `Plan.far_ends`. A link runs from a supernode to one that's eliminated later.
pub type Link = Size

// Where a part's current flows. `sign` is -1 if the part points the other way from its link.
pub data Placement { link: Link, sign: F64 }

// One unknown. Its links are those from `first` up to, but not including, `end`.
pub data Star { first: Link, end: Link, bypasses: List<Bypass> }

// Eliminating a star adds the path through its links `near` and `far` to the link `direct`.
pub data Bypass { near: Link, far: Link, direct: Link }

pub data Plan {
  stars: List<Star>,
  far_ends: List<Size>,          // The supernode that each link leads to.
  placements: List<Placement?>,  // A part has none if both its ends are in one supernode.
}

pub fn Plan.new(circuit: Design, wiring: Network) -> Plan {
  proved require every supernode in wiring.supernodes { supernode <= wiring.unknowns }
  proved require wiring.supernodes.size == circuit.nodes.size
  claim result.is_for(circuit, wiring)

  ends = circuit.parts.map(part => (wiring.supernodes[part.from], wiring.supernodes[part.to]))
  var made = Plan { stars: [], far_ends: [], placements: [] }
  for index, neighbors in later_neighbors(ends, wiring.unknowns) {
    invariant made.stars.size == index and are_in_order(made.stars, made.far_ends, wiring.unknowns)

    first = made.far_ends.size
    made.far_ends.extend(neighbors)
    made.stars.push(Star { first, end: made.far_ends.size, bypasses: [] })
  }

  Plan {
    ..made,
    stars: made.stars.map(star => Star { ..star, bypasses: made.bypasses_of(star) }),
    placements: ends.map(((from, to)) => made.place(from, to)),
  }
}

// For each unknown, lists in order the supernodes that it's linked to when its turn comes.
fn later_neighbors(ends: [(Size, Size)], unknowns: Size) -> List<List<Size>> {
  proved require every pair in ends { pair.0 <= unknowns and pair.1 <= unknowns }
  claim result.size == unknowns and are_later(result)
  claim every around in result { is_rising(around) }

  var neighbors = List.filled(unknowns, List<Size>())
  for (from, to) in ends {
    if from != to { neighbors[min(from, to)].push(max(from, to)) }
  }

  // The first neighbor inherits the others, and passes them on in its own turn.
  for star in 0..unknowns {
    invariant neighbors.size == unknowns and are_later(neighbors)
    invariant every done in 0..star { is_rising(neighbors[done]) }

    neighbors[star].sort()
    neighbors[star].dedup()
    around = copy neighbors[star]
    prove is_rising(around)
    prove every neighbor in around { star < neighbor <= unknowns }
    if around.size > 1 { neighbors[around[0]].extend(around[1..]) }
  }

  neighbors
}

fn Plan.bypasses_of(self, star: Star) -> List<Bypass> {
  claim @are_bypasses(result, star.first, star.end)

  var bypasses = List<Bypass>()
  for near in star.first..star.end {
    invariant are_distinct(bypasses)

    for far in near + 1..star.end {
      invariant every bypass in bypasses {
        @is_bypass(bypass, star.first, star.end)
          and (bypass.near < near or (bypass.near == near and bypass.far < far))
      }

      invariant every done in star.first..near {
        every other in done + 1..star.end { has_pair(bypasses, done, other) }
      }

      bypasses.push(Bypass { near, far, direct: @link(@far_ends[near], @far_ends[far]) })
    }
  }

  bypasses
}

fn Plan.place(self, from: Size, to: Size) -> Placement? {
  claim @is_placement(result, from, to)

  if from == to { return none }
  Placement { link: @link(min(from, to), max(from, to)), sign: if from < to { 1.0 } else { -1.0 } }
}

fn Plan.link(self, earlier: Size, later: Size) -> Link {
  claim @joins(result, earlier, later)

  star = @stars[earlier]
  star.first + (@far_ends[star.first..star.end].find(later) else panic("every link was foreseen"))
}
