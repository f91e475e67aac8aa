// Why a plan's links give the voltages of the full matrix.
//
// The matrix also has entries that are zero. A term made from one of those is a zero, which can
// only change the sign of a sum that's zero, or else it's NaN, which no later arithmetic undoes. So
// each number in the matrix is NaN, or is equal to the one on the links.
part of model

spec fn agrees(full: F64, sparse: F64) -> Bool { full.is_nan() or full == sparse }

spec fn Link.agrees(self, sparse: Link) -> Bool {
  agrees(@conductance, sparse.conductance) and agrees(@current, sparse.current)
}

spec fn all_agree(full: [F64], sparse: [F64]) -> Bool {
  full.size == sparse.size and every index in 0..full.size { agrees(full[index], sparse[index]) }
}

// A sum that starts from 0 is never -0, so two such sums that are equal have the same bits.
spec fn is_minus_zero(number: F64) -> Bool { identical(number, -0.0) }

proof fn sum_is_not_minus_zero(earlier: F64, added: F64) {
  require not is_minus_zero(earlier)
  claim not is_minus_zero(earlier + added)
}

proof fn arithmetic_agrees(first: F64, sparse_first: F64, second: F64, sparse_second: F64) {
  require agrees(first, sparse_first), agrees(second, sparse_second)
  claim agrees(first + second, sparse_first + sparse_second)
  claim agrees(first - second, sparse_first - sparse_second)
  claim agrees(first * second, sparse_first * sparse_second)
}

proof fn sums_agree(link: Link, sparse: Link, added: Link, sparse_added: Link) {
  require link.agrees(sparse)
  claim if added.agrees(sparse_added) { link.plus(added).agrees(sparse.plus(sparse_added)) }
  claim if added.agrees(Link {}) { link.plus(added).agrees(sparse) }
}

proof fn paths_agree(
  near: Link,
  sparse_near: Link,
  far: Link,
  sparse_far: Link,
  ohms: F64,
  sparse_ohms: F64,
) {
  require near.agrees(sparse_near), far.agrees(sparse_far), agrees(ohms, sparse_ohms)
  claim through(near, far, ohms).agrees(through(sparse_near, sparse_far, sparse_ohms))

  near_weights = (near.conductance * ohms, sparse_near.conductance * sparse_ohms)
  far_weights = (far.conductance * ohms, sparse_far.conductance * sparse_ohms)
  arithmetic_agrees(near.conductance, sparse_near.conductance, far_weights.0, far_weights.1)
  arithmetic_agrees(
    near_weights.0 * far.current,
    near_weights.1 * sparse_far.current,
    far_weights.0 * near.current,
    far_weights.1 * sparse_near.current,
  )
}

proof fn open_path_adds_nothing(near: Link, far: Link, ohms: F64) {
  require near.agrees(Link {}) or far.agrees(Link {})
  claim through(near, far, ohms).agrees(Link {})
}

spec fn find_link(steps: Plan, from: Int, to: Int) -> Int? {
  opaque

  claim if result is some(link) {
    0 <= link < steps.far_ends.size and steps.joins(link, from, to)
  }

  claim every link in 0..steps.far_ends.size {
    if steps.is_in_order() and steps.joins(link, from, to) { result == link }
  }

  range_list(0, steps.far_ends.size).find_where(link => steps.joins(link, from, to))
}

proof fn ends_are_unique(steps: Plan, link: Int, near: Int, far: Int, from: Int, to: Int) {
  require steps.is_in_order(), steps.joins(link, near, far)
  claim 0 <= near < far <= steps.stars.size
  claim (find_link(steps, from, to) == link) == (from == near and to == far)
}

// The entry that the links have in place of the matrix's.
spec fn between(steps: Plan, links: [Link], from: Int, to: Int) -> Link {
  if find_link(steps, from, to) is some(link) { link_at(links, link) } else { Link {} }
}

spec fn Matrix.agrees(self, steps: Plan, links: [Link]) -> Bool {
  @rows.size == steps.stars.size
    and links.size == steps.far_ends.size
    and every from in 0..@rows.size {
      every to in 0..=@rows.size { @at(from, to).agrees(between(steps, links, from, to)) }
    }
}

proof fn entries_agree(
  problem: Problem,
  steps: Plan,
  guesses: [F64],
  stamps: Int,
  from: Int,
  to: Int,
) {
  require problem.fits(steps)
  decreases stamps
  claim problem.entry(guesses, stamps, from, to)
    .agrees(between(steps, problem.links(steps, guesses, stamps), from, to))

  if stamps <= 0 { return }
  entries_agree(problem, steps, guesses, stamps - 1, from, to)
  if problem.stamp_at(guesses, stamps - 1) is some(latest) {
    if steps.placements[latest.part] is some(placement) {
      entry = problem.entry(guesses, stamps - 1, from, to)
      stamp_agrees(
        steps,
        problem.links(steps, guesses, stamps - 1),
        entry,
        latest,
        placement,
        from,
        to,
      )
    }
  }
}

proof fn stamp_agrees(
  steps: Plan,
  links: [Link],
  entry: Link,
  latest: Stamp,
  placement: Placement,
  from: Int,
  to: Int,
) {
  require steps.is_in_order(), steps.is_placement(placement, latest.from, latest.to)
  require links.size == steps.far_ends.size, entry.agrees(between(steps, links, from, to))

  spec added = latest.added.turned(placement.sign)
  claim latest.onto(entry, from, to)
    .agrees(between(steps, added_to(links, placement.link, added), from, to))

  if latest.from < latest.to {
    ends_are_unique(steps, placement.link, latest.from, latest.to, from, to)
    sums_agree(entry, between(steps, links, from, to), latest.added, added)
  } else {
    ends_are_unique(steps, placement.link, latest.to, latest.from, from, to)
    backward = Link { ..latest.added, current: -latest.added.current }
    sums_agree(entry, between(steps, links, from, to), backward, added)
  }
}

// Adds up a star's entries before the supernode `to`, which are its links before `end`.
proof fn rows_agree(
  steps: Plan,
  matrix: Matrix,
  links: [Link],
  levels: [F64],
  sparse_levels: [F64],
  index: Int,
  to: Int,
  end: Int,
) {
  require steps.is_in_order(), matrix.agrees(steps, links), all_agree(levels, sparse_levels)
  require 0 <= index < steps.stars.size, 0 <= to <= steps.stars.size + 1

  spec star = steps.stars[index]

  require star.first <= end <= star.end
  require every link in star.first..star.end { (link < end) == (steps.far_ends[link] < to) }
  decreases to

  claim agrees(
    total_conductance(matrix.row(index), 0, to),
    total_conductance(links, star.first, end),
  )
  claim agrees(
    inflow(matrix.row(index), range_list(0, steps.stars.size + 1), levels, index + 1, to),
    inflow(links, steps.far_ends, sparse_levels, star.first, end),
  )

  prove if end > star.first { index < steps.far_ends[end - 1] < to }
  if to == 0 { return }
  entry = matrix.at(index, to - 1)
  fed = inflow(matrix.row(index), range_list(0, steps.stars.size + 1), levels, index + 1, to - 1)
  if end > star.first and steps.far_ends[end - 1] == to - 1 {
    rows_agree(steps, matrix, links, levels, sparse_levels, index, to - 1, end - 1)
    ends_are_unique(steps, end - 1, index, to - 1, index, to - 1)
    sparse_fed = inflow(links, steps.far_ends, sparse_levels, star.first, end - 1)
    feeds_agree(
      fed,
      sparse_fed,
      entry,
      link_at(links, end - 1),
      number_at(levels, to - 1),
      number_at(sparse_levels, to - 1),
    )
  } else {
    prove every link in star.first..end { steps.far_ends[link] <= steps.far_ends[end - 1] }
    rows_agree(steps, matrix, links, levels, sparse_levels, index, to - 1, end)
    prove find_link(steps, index, to - 1) is none
    prove entry.agrees(Link {})
    prove agrees(entry.conductance * number_at(levels, to - 1) - entry.current, 0.0)
  }
}

proof fn feeds_agree(
  fed: F64,
  sparse_fed: F64,
  link: Link,
  sparse: Link,
  level: F64,
  sparse_level: F64,
) {
  require agrees(fed, sparse_fed), link.agrees(sparse), agrees(level, sparse_level)

  spec pulls = (link.conductance * level, sparse.conductance * sparse_level)
  claim agrees(fed + (pulls.0 - link.current), sparse_fed + (pulls.1 - sparse.current))

  arithmetic_agrees(pulls.0, pulls.1, link.current, sparse.current)
}

proof fn total_is_never_minus_zero(links: [Link], first: Int, end: Int) {
  decreases end - first
  claim not is_minus_zero(total_conductance(links, first, end))

  if end <= first { return }
  total_is_never_minus_zero(links, first, end - 1)
  sum_is_not_minus_zero(
    total_conductance(links, first, end - 1),
    link_at(links, end - 1).conductance,
  )
}

proof fn resistances_agree(steps: Plan, matrix: Matrix, links: [Link], index: Int) {
  require steps.is_in_order(), matrix.agrees(steps, links), 0 <= index < steps.stars.size
  claim agrees(matrix.resistance(index), star_resistance(links, steps.stars[index]))

  star = steps.stars[index]
  rows_agree(steps, matrix, links, [], [], index, steps.stars.size + 1, star.end)
  total_is_never_minus_zero(matrix.row(index), 0, steps.stars.size + 1)
  total_is_never_minus_zero(links, star.first, star.end)
}

// What one entry is after this many of a star's bypasses. Only its own bypass changes it.
proof fn bypassed_entry(steps: Plan, links: [Link], index: Int, count: Int, from: Int, to: Int) {
  require steps.is_complete(), links.size == steps.far_ends.size, 0 <= index < steps.stars.size

  spec star = steps.stars[index]

  require 0 <= count <= star.bypasses.size
  decreases count

  spec entry = between(steps, links, from, to)
  spec path = through(
    between(steps, links, index, from),
    between(steps, links, index, to),
    star_resistance(links, star),
  )
  claim identical(
    between(steps, bypassed(links, star, count), from, to),
    if is_bypassed(steps, index, count, from, to) { entry.plus(path) } else { entry },
  )

  if count == 0 { return }
  bypass = star.bypasses[count - 1]
  prove steps.is_bypass(bypass, star.first, star.end)
  (near, far) = (steps.far_ends[bypass.near], steps.far_ends[bypass.far])
  bypassed_entry(steps, links, index, count - 1, from, to)
  if from == near and to == far {
    bypassed_entry(steps, links, index, count - 1, index, from)
    bypassed_entry(steps, links, index, count - 1, index, to)
  }
}

spec fn is_bypassed(steps: Plan, index: Int, count: Int, from: Int, to: Int) -> Bool {
  steps.stars.get(index) is some(star)
    and 0 <= count <= star.bypasses.size
    and find_link(steps, index, from) is some(near)
    and find_link(steps, index, to) is some(far)
    and plan.has_pair(star.bypasses[..count], near, far)
}

proof fn bypasses_agree(
  steps: Plan,
  matrix: Matrix,
  links: [Link],
  index: Int,
  from: Int,
  to: Int,
) {
  require steps.is_complete(), matrix.agrees(steps, links), 0 <= index < steps.stars.size
  require 0 <= from < steps.stars.size, 0 <= to <= steps.stars.size

  spec star = steps.stars[index]
  claim matrix.bypassed(index, from, to)
    .agrees(between(steps, bypassed(links, star, star.bypasses.size), from, to))

  bypassed_entry(steps, links, index, star.bypasses.size, from, to)
  if not (index < from < to) { return }

  (near, far, ohms) = (matrix.at(index, from), matrix.at(index, to), matrix.resistance(index))
  (sparse_near, sparse_far) = (between(steps, links, index, from), between(steps, links, index, to))
  sparse_path = through(sparse_near, sparse_far, star_resistance(links, star))
  sums_agree(
    matrix.at(from, to),
    between(steps, links, from, to),
    through(near, far, ohms),
    sparse_path,
  )
  if find_link(steps, index, from) is none or find_link(steps, index, to) is none {
    open_path_adds_nothing(near, far, ohms)
  } else {
    resistances_agree(steps, matrix, links, index)
    paths_agree(near, sparse_near, far, sparse_far, ohms, star_resistance(links, star))
  }
}

proof fn eliminations_agree(steps: Plan, matrix: Matrix, links: [Link], stars: Int) {
  require steps.is_complete(), matrix.agrees(steps, links), 0 <= stars <= steps.stars.size
  decreases stars
  claim matrix.eliminated(stars).agrees(steps, eliminated(steps, links, stars))

  if stars == 0 { return }
  eliminations_agree(steps, matrix, links, stars - 1)
  stars_agree(steps, matrix.eliminated(stars - 1), eliminated(steps, links, stars - 1), stars - 1)
}

proof fn stars_agree(steps: Plan, matrix: Matrix, links: [Link], index: Int) {
  require steps.is_complete(), matrix.agrees(steps, links), 0 <= index < steps.stars.size

  spec after = bypassed(links, steps.stars[index], steps.stars[index].bypasses.size)
  claim matrix.without_star(index).agrees(steps, after)

  prove every from in 0..steps.stars.size {
    every to in 0..=steps.stars.size {
      matrix.without_star(index).at(from, to).agrees(between(steps, after, from, to))
    }
  } by {
    bypasses_agree(steps, matrix, links, index, from, to)
  }
}

proof fn eliminated_row_stays(matrix: Matrix, index: Int, stars: Int) {
  require 0 <= index <= stars
  decreases stars
  claim identical(matrix.eliminated(stars).row(index), matrix.eliminated(index).row(index))

  if stars > index { eliminated_row_stays(matrix, index, stars - 1) }
}

proof fn levels_agree(steps: Plan, matrix: Matrix, links: [Link], index: Int) {
  require steps.is_complete(), matrix.agrees(steps, links), 0 <= index <= steps.stars.size
  decreases steps.stars.size - index

  spec reduced = matrix.eliminated(steps.stars.size)
  claim all_agree(reduced.levels_from(index), link_levels(steps, links, index))

  ground = steps.stars.size
  if index == ground { return }
  levels_agree(steps, matrix, links, index + 1)

  eliminations_agree(steps, matrix, links, index)
  resistances_agree(steps, matrix.eliminated(index), eliminated(steps, links, index), index)
  eliminated_row_stays(matrix, index, ground)

  (star, sparse) = (steps.stars[index], eliminated(steps, links, ground))
  (levels, sparse_levels) = (reduced.levels_from(index + 1), link_levels(steps, links, index + 1))
  rows_agree(steps, reduced, sparse, levels, sparse_levels, index, ground + 1, star.end)
  arithmetic_agrees(
    inflow(reduced.row(index), range_list(0, ground + 1), levels, index + 1, ground + 1),
    inflow(sparse, steps.far_ends, sparse_levels, star.first, star.end),
    reduced.resistance(index),
    star_resistance(eliminated(steps, links, index), star),
  )
}

proof fn offsets_are_never_minus_zero(problem: Problem, rises: Int) {
  decreases rises
  claim every offset in problem.offsets_after(rises) { not is_minus_zero(offset) }

  if problem.wiring.rises.get(rises - 1) is some(rise) {
    offsets_are_never_minus_zero(problem, rises - 1)
    base = number_at(problem.offsets_after(rises - 1), rise.base)
    sum_is_not_minus_zero(base, rise.sign * number_at(problem.values, rise.part))
  }
}

proof fn nodes_agree(wiring: Network, levels: [F64], sparse_levels: [F64], offsets: [F64]) {
  require all_agree(levels, sparse_levels), every offset in offsets { not is_minus_zero(offset) }

  spec full = node_voltages(wiring, levels, offsets)
  spec sparse = node_voltages(wiring, sparse_levels, offsets)

  require are_finite(full)

  claim identical(full, sparse)

  prove every node in 0..offsets.size { identical(full[node], sparse[node]) } by {
    at = supernode(wiring, node)
    arithmetic_agrees(
      number_at(levels, at),
      number_at(sparse_levels, at),
      offsets[node],
      offsets[node],
    )
    prove full[node].is_finite()
  }
}

proof fn voltages_agree(problem: Problem, steps: Plan, guesses: [F64]) {
  require problem.fits(steps), are_finite(problem.voltages(:matrix, guesses))
  claim identical(problem.voltages(:matrix, guesses), problem.voltages(:links(steps), guesses))

  (matrix, links) = (problem.matrix(guesses), problem.links(steps, guesses, problem.stamp_count()))
  prove every from in 0..steps.stars.size {
    every to in 0..=steps.stars.size { matrix.at(from, to).agrees(between(steps, links, from, to)) }
  } by {
    entries_agree(problem, steps, guesses, problem.stamp_count(), from, to)
  }

  levels_agree(steps, matrix, links, 0)
  offsets_are_never_minus_zero(problem, problem.wiring.rises.size)
  nodes_agree(
    problem.wiring,
    matrix_levels(matrix),
    link_levels(steps, links, 0),
    problem.offsets(),
  )
}

proof fn outcomes_agree(problem: Problem, steps: Plan, guesses: [F64], steps_left: Int) {
  spec outcome = problem.outcome_from(:matrix, guesses, steps_left)

  require problem.fits(steps), outcome is not :overflowed
  decreases steps_left

  claim identical(problem.outcome_from(:links(steps), guesses, steps_left), outcome)

  if steps_left <= 0 { return }
  voltages = problem.voltages(:matrix, guesses)
  voltages_agree(problem, steps, guesses)
  if not are_settled(problem.junctions, guesses, voltages) {
    share = step_share(problem.junctions, guesses, voltages, diode.max_steps - steps_left)
    outcomes_agree(
      problem,
      steps,
      next_guesses(problem.junctions, guesses, voltages, share),
      steps_left - 1,
    )
  }
}
