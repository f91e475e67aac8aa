// One Newton step, in every lane.
part of vector

inline fn Batch.find_voltages(
  edit self,
  wiring: Network,
  steps: Plan,
  junctions: [Junction],
  load: ProofOnly<Load>,
) {
  proved require identical(load.wiring, wiring) and identical(load.setting.junctions, junctions)
  proved require steps.is_for(load.circuit, wiring)
  proved require @fits(load.circuit, steps, load.setting) and @is_wired(load, steps)
  claim @fits(load.circuit, steps, load.setting)
  claim every k in 0..lanes {
    identical(
      numbers_in(@voltages, k),
      load.problem(k).voltages(:links(steps), numbers_in(@guesses, k)),
    )
  }

  @connect_diodes(steps, junctions, load)
  spec connected = @links
  @eliminate(steps)
  @substitute(steps, proof_only(connected))
  @add_offsets(wiring)
  prove every k in 0..lanes {
    identical(
      links_in(connected, k),
      load.problem(k).links(steps, numbers_in(@guesses, k), load.problem(k).stamp_count()),
    )
  }
}

inline fn Batch.connect_diodes(
  edit self,
  steps: Plan,
  junctions: [Junction],
  load: ProofOnly<Load>,
) {
  proved require identical(load.setting.junctions, junctions) and @is_wired(load, steps)
  spec parts = load.circuit.parts.size
  claim every k in 0..lanes {
    has_links(
      @links,
      k,
      load.problem(k).links(steps, numbers_in(@guesses, k), parts + junctions.size),
    )
  }

  @links.copy_from(@fixed_links)
  prove every k in 0..lanes {
    has_links(@links, k, load.problem(k).links(steps, numbers_in(@guesses, k), parts))
  } by {
    parts_ignore_guesses(load.problem(k), steps, numbers_in(@guesses, k), parts)
  }

  for index, junction in junctions {
    invariant every k in 0..lanes {
      has_links(@links, k, load.problem(k).links(steps, numbers_in(@guesses, k), parts + index))
    }

    placement = steps.placements[junction.part] else continue
    added = tangents(junction, @values[junction.part], @guesses[index])
    offset = across(@offsets, junction.anode, junction.cathode)
    connect(edit @links[placement.link], placement.sign, offset, added)
  }
}

inline fn tangents(junction: Junction, value: Row, guess: Row) -> LinkRows {
  claim every k in 0..lanes {
    identical((result.conductance[k], result.current[k]), junction.tangent(value[k], guess[k]))
  }

  var conductance = zeros, current = zeros
  for k in 0..lanes {
    (conductance[k], current[k]) = junction.tangent(value[k], guess[k])
  }

  LinkRows { conductance, current }
}

// `offset` is the voltage across the part when its two supernodes are at the same level.
inline fn connect(edit link: LinkRows, sign: F64, offset: Row, added: LinkRows) {
  claim every k in 0..lanes {
    flow = added.conductance[k] * offset[k] + added.current[k]
    identical(link.at(k), (old link).at(k).plus(Link { ..added.at(k), current: sign * flow }))
  }

  for k in 0..lanes { link.conductance[k] += added.conductance[k] }
  for k in 0..lanes {
    link.current[k] += sign * (added.conductance[k] * offset[k] + added.current[k])
  }
}

inline fn Batch.eliminate(edit self, steps: Plan) {
  proved require @resistances.size == steps.stars.size
  claim @has_eliminated(steps, old @links, steps.stars.size)

  for index, star in steps.stars {
    prove every k in 0..lanes {
      identical(links_in(@links, k), model.eliminated(steps, links_in(old @links, k), index))
    }

    resistance = star_resistance(@links, star)
    set_row(edit @resistances[index], k => resistance[k])
    bypass_star(edit @links, star, resistance)
  }
}

inline fn star_resistance(links: [LinkRows], star: Star) -> Row {
  claim every k in 0..lanes {
    identical(result[k], model.star_resistance(links_in(links, k), star))
  }

  var total = zeros
  for done, link in links[star.first..star.end] {
    invariant every k in 0..lanes {
      identical(
        total[k],
        model.total_conductance(links_in(links, k), star.first, star.first + done),
      )
    }

    total = row(k => total[k] + link.conductance[k])
  }

  row(k => 1.0 / total[k])
}

inline fn bypass_star(edit links: [LinkRows], star: Star, resistance: Row) {
  proved require every k in 0..lanes {
    identical(resistance[k], model.star_resistance(links_in(links, k), star))
  }

  claim every k in 0..lanes {
    has_links(links, k, model.bypassed(links_in(old links, k), star, star.bypasses.size))
  }

  for done, bypass in star.bypasses {
    invariant every k in 0..lanes {
      has_links(links, k, model.bypassed(links_in(old links, k), star, done))
    }

    path = through(links[bypass.near], links[bypass.far], resistance)
    add_path(edit links[bypass.direct], path)
  }
}

inline fn through(near: LinkRows, far: LinkRows, resistance: Row) -> LinkRows {
  claim every k in 0..lanes {
    identical(result.at(k), model.through(near.at(k), far.at(k), resistance[k]))
  }

  near_weight = row(k => near.conductance[k] * resistance[k])
  far_weight = row(k => far.conductance[k] * resistance[k])
  LinkRows {
    conductance: row(k => near.conductance[k] * far_weight[k]),
    current: row(k => near_weight[k] * far.current[k] - far_weight[k] * near.current[k]),
  }
}

inline fn add_path(edit direct: LinkRows, path: LinkRows) {
  claim every k in 0..lanes { identical(direct.at(k), (old direct).at(k).plus(path.at(k))) }

  for k in 0..lanes { direct.conductance[k] += path.conductance[k] }
  for k in 0..lanes { direct.current[k] += path.current[k] }
}

// Works back from the last star, which has only ground for a neighbor.
inline fn Batch.substitute(edit self, steps: Plan, connected: ProofOnly<List<LinkRows>>) {
  proved require steps.is_in_order() and is_grounded(@levels, steps)
  proved require @has_eliminated(steps, connected, steps.stars.size)
  claim is_grounded(@levels, steps)
  claim every k in 0..lanes {
    identical(numbers_in(@levels, k), model.link_levels(steps, links_in(connected, k), 0))
  }

  for index, star in reverse steps.stars {
    invariant is_grounded(@levels, steps)
    invariant every k in 0..lanes {
      every later in index..@levels.size {
        identical(@levels[later][k], model.link_levels(steps, links_in(connected, k), index)[later])
      }
    }

    var inflow = zeros
    for at in star.first..star.end {
      invariant every k in 0..lanes {
        reduced = model.eliminated(steps, links_in(connected, k), steps.stars.size)
        known = model.link_levels(steps, links_in(connected, k), index + 1)
        identical(inflow[k], model.inflow(reduced, steps.far_ends, known, star.first, at))
      }

      prove index < steps.far_ends[at]
      link = @links[at]
      level = @levels[steps.far_ends[at]]
      inflow = row(k => inflow[k] + (link.conductance[k] * level[k] - link.current[k]))
    }

    set_row(edit @levels[index], k => inflow[k] * @resistances[index][k])
  }
}

inline fn Batch.add_offsets(edit self, wiring: Network) {
  proved require @voltages.size == wiring.supernodes.size and @offsets.size == @voltages.size
  claim every k in 0..lanes {
    has_numbers(
      @voltages,
      k,
      model.node_voltages(wiring, numbers_in(@levels, k), numbers_in(@offsets, k)),
    )
  }

  for node, supernode in wiring.supernodes {
    invariant every done in 0..node {
      every k in 0..lanes {
        level = model.number_at(numbers_in(@levels, k), wiring.supernodes[done])
        identical(@voltages[done][k], level + @offsets[done][k])
      }
    }

    set_row(edit @voltages[node], k => @levels[supernode][k] + @offsets[node][k])
  }
}
