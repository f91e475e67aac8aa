// What the proof of the vector solver needs to know about a plan.
part of plan

// Says that the link runs from the unknown `from` to the supernode `to`.
pub spec fn Plan.joins(self, link: Int, from: Int, to: Int) -> Bool {
  @stars.get(from) is some(star) and star.first <= link < star.end and @far_ends.get(link) == to
}

// Says that following the plan leaves out no part, and no step of the elimination.
pub spec fn Plan.is_for(self, circuit: Design, wiring: Network) -> Bool {
  @stars.size == wiring.unknowns
    and wiring.supernodes.size == circuit.nodes.size
    and @is_complete()
    and @placements.size == circuit.parts.size
    and every index, part in circuit.parts {
      wiring.supernodes.get(part.from) is some(from)
        and wiring.supernodes.get(part.to) is some(to)
        and @is_placement(@placements[index], from, to)
    }
}

pub spec fn Plan.is_complete(self) -> Bool {
  @is_in_order() and every star in @stars { @are_bypasses(star.bypasses, star.first, star.end) }
}

// Each star has links of its own, which lead to later supernodes, in order.
pub spec fn Plan.is_in_order(self) -> Bool { are_in_order(@stars, @far_ends, @stars.size) }

spec fn are_in_order(stars: [Star], far_ends: [Size], ground: Int) -> Bool {
  every index, star in stars {
    star.first <= star.end <= far_ends.size
      and (every earlier in 0..index { stars[earlier].end <= star.first })
      and every link in star.first..star.end {
        index < far_ends[link] <= ground
          and every earlier in star.first..link { far_ends[earlier] < far_ends[link] }
      }
  }
}

// Says that each pair of these links has one bypass, to the link between their far ends.
pub spec fn Plan.are_bypasses(self, bypasses: [Bypass], first: Int, end: Int) -> Bool {
  (every bypass in bypasses { @is_bypass(bypass, first, end) })
    and are_distinct(bypasses)
    and every near in first..end {
      every far in near + 1..end { has_pair(bypasses, near, far) }
    }
}

pub spec fn Plan.is_bypass(self, bypass: Bypass, first: Int, end: Int) -> Bool {
  first <= bypass.near < bypass.far < end
    and @far_ends.get(bypass.near) is some(from)
    and @far_ends.get(bypass.far) is some(to)
    and @joins(bypass.direct, from, to)
}

spec fn are_distinct(bypasses: [Bypass]) -> Bool {
  every index, bypass in bypasses {
    every earlier in 0..index {
      bypasses[earlier].near != bypass.near or bypasses[earlier].far != bypass.far
    }
  }
}

pub spec fn has_pair(bypasses: [Bypass], near: Int, far: Int) -> Bool {
  any bypass in bypasses { bypass.near == near and bypass.far == far }
}

pub spec fn Plan.is_placement(self, placement: Placement?, from: Int, to: Int) -> Bool {
  placed = placement else return from == to
  if from < to {
    return @joins(placed.link, from, to) and identical(placed.sign, 1.0)
  }

  @joins(placed.link, to, from) and identical(placed.sign, -1.0)
}

spec fn are_later(neighbors: [List<Size>]) -> Bool {
  every star, around in neighbors {
    every neighbor in around { star < neighbor <= neighbors.size }
  }
}

spec fn is_rising(numbers: [Size]) -> Bool {
  every index, number in numbers {
    every earlier in 0..index { numbers[earlier] < number }
  }
}
