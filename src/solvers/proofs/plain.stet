// How a mesh stands for one of the model's matrices.
part of plain

spec fn Mesh.is_whole(self) -> Bool {
  @conductance.size == @wiring.unknowns
    and @current.size == @wiring.unknowns
    and (every row in @conductance { row.size == @wiring.unknowns + 1 })
    and (every row in @current { row.size == @wiring.unknowns + 1 })
}

spec fn Mesh.at(self, from: Int, to: Int) -> Link {
  Link {
    conductance: model.number_at(@conductance.get(from) else [], to),
    current: model.number_at(@current.get(from) else [], to),
  }
}

spec fn Mesh.holds(self, entry: fn(Int, Int) -> Link) -> Bool {
  @is_whole() and every from in 0..@wiring.unknowns {
    every to in 0..=@wiring.unknowns { identical(@at(from, to), entry(from, to)) }
  }
}

proof fn same_total(conductances: [F64], links: [Link]) {
  require every at, conductance in conductances {
    identical(conductance, model.link_at(links, at).conductance)
  }

  claim identical(conductances.sum(), model.total_conductance(links, 0, conductances.size))

  if not conductances.is_empty() { same_total(conductances[..conductances.size - 1], links) }
}
