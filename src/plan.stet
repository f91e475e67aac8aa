// The elimination, worked out once as lists of positions. Every lane follows it step for step, and
// no time goes to a link that the circuit doesn't have.
import ./design { Design }
import ./network { Network }

// A position in `Plan.far_ends`. A link runs from a supernode to one that's eliminated later.
pub type Link = Size

// Where a part's current flows. `sign` is -1 if the part points the other way from its link.
pub data Placement { link: Link, sign: F64 }

// One unknown. Its links are those from `first` up to, but not including, `end`.
pub data Star { first: Link, end: Link, bypasses: List<Bypass> }

// Eliminating a star adds the path through its links `near` and `far` to the link `direct`.
pub data Bypass { near: Link, far: Link, direct: Link }

pub data Plan {
  stars: List<Star>,
  far_ends: List<Size>,          // The supernode that each link leads to.
  placements: List<Placement?>,  // A part has none if both its ends are in one supernode.
}

pub fn Plan.new(circuit: Design, wiring: Network) -> Plan {
  ends = circuit.parts.map(part => (wiring.supernodes[part.from], wiring.supernodes[part.to]))
  var made = Plan { stars: [], far_ends: [], placements: [] }
  for neighbors in later_neighbors(ends, wiring.unknowns) {
    first = made.far_ends.size
    made.far_ends.extend(neighbors)
    made.stars.push(Star { first, end: made.far_ends.size, bypasses: [] })
  }

  for index in 0..made.stars.size {
    made.stars[index].bypasses = made.bypasses_of(made.stars[index])
  }

  made.placements = ends.map(((from, to)) => made.place(from, to))
  made
}

// For each unknown, lists in order the supernodes that it's linked to when its turn comes.
fn later_neighbors(ends: [(Size, Size)], unknowns: Size) -> List<List<Size>> {
  var neighbors = List.filled(unknowns, List<Size>())
  for (from, to) in ends {
    if from != to { neighbors[min(from, to)].push(max(from, to)) }
  }

  // The first neighbor inherits the others, and passes them on in its own turn.
  for star in 0..unknowns {
    neighbors[star].sort()
    neighbors[star].dedup()
    around = copy neighbors[star]
    if around.size > 1 { neighbors[around[0]].extend(around[1..]) }
  }

  neighbors
}

fn Plan.bypasses_of(self, star: Star) -> List<Bypass> {
  var bypasses = List<Bypass>()
  for near in star.first..star.end {
    for far in near + 1..star.end {
      bypasses.push(Bypass { near, far, direct: @link(@far_ends[near], @far_ends[far]) })
    }
  }

  bypasses
}

fn Plan.place(self, from: Size, to: Size) -> Placement? {
  if from == to { return none }
  Placement { link: @link(min(from, to), max(from, to)), sign: if from < to { 1.0 } else { -1.0 } }
}

fn Plan.link(self, earlier: Size, later: Size) -> Link {
  star = @stars[earlier]
  star.first + (@far_ends[star.first..star.end].find(later) else panic("every link was foreseen"))
}
