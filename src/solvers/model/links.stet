// One Newton step, as a lane takes it: on the links of a plan, and no others.
part of model

// The plan's links, after this many stamps.
pub spec fn Problem.links(self, steps: Plan, guesses: [F64], stamps: Int) -> [Link] {
  claim result.size == steps.far_ends.size

  if stamps <= 0 { return steps.far_ends.map(_ => Link {}) }
  earlier = @links(steps, guesses, stamps - 1)
  latest = @stamp_at(guesses, stamps - 1) else return earlier
  some(some(placement)) = steps.placements.get(latest.part) else return earlier
  added_to(earlier, placement.link, latest.added.turned(placement.sign))
}

pub spec fn Link.turned(self, sign: F64) -> Link { Link { ..self, current: sign * @current } }

pub spec fn added_to(links: [Link], index: Int, added: Link) -> [Link] {
  replaced(links, index, link_at(links, index).plus(added))
}

pub spec fn star_resistance(links: [Link], star: Star) -> F64 {
  1.0 / total_conductance(links, star.first, star.end)
}

// The links once this many stars have been eliminated.
pub spec fn eliminated(steps: Plan, links: [Link], stars: Int) -> [Link] {
  claim result.size == links.size

  star = steps.stars.get(stars - 1) else return links
  bypassed(eliminated(steps, links, stars - 1), star, star.bypasses.size)
}

// The links after this many of a star's bypasses.
pub spec fn bypassed(links: [Link], star: Star, count: Int) -> [Link] {
  claim result.size == links.size

  bypass = star.bypasses.get(count - 1) else return links
  earlier = bypassed(links, star, count - 1)
  (near, far) = (link_at(earlier, bypass.near), link_at(earlier, bypass.far))
  added_to(earlier, bypass.direct, through(near, far, star_resistance(links, star)))
}

// The voltages of the star at this index and the later supernodes.
pub spec fn link_levels(steps: Plan, links: [Link], index: Int) -> [F64] {
  decreases steps.stars.size - index
  claim result.size == steps.stars.size + 1

  star = steps.stars.get(index) else return range_list(0, steps.stars.size + 1).map(_ => 0.0)
  levels = link_levels(steps, links, index + 1)
  reduced = eliminated(steps, links, steps.stars.size)
  amperes = inflow(reduced, steps.far_ends, levels, star.first, star.end)
  replaced(levels, index, amperes * star_resistance(eliminated(steps, links, index), star))
}
