// One Newton step, as the plain solver takes it.
part of model

// It has a row for each unknown, with a link to each supernode. Only those to later ones are used.
pub spec data Matrix { rows: List<List<Link>> }

pub spec fn Matrix.row(self, from: Int) -> [Link] { @rows.get(from) else [] }
pub spec fn Matrix.at(self, from: Int, to: Int) -> Link { link_at(@row(from), to) }

pub spec fn Matrix.resistance(self, star: Int) -> F64 {
  1.0 / total_conductance(@row(star), 0, @rows.size + 1)
}

pub spec fn Problem.matrix(self, guesses: [F64]) -> Matrix {
  opaque

  claim result.rows.size == @wiring.unknowns
  claim every from in 0..@wiring.unknowns {
    every to in 0..=@wiring.unknowns {
      identical(result.at(from, to), @entry(guesses, @stamp_count(), from, to))
    }
  }

  Matrix {
    rows: range_list(0, @wiring.unknowns).map(from => {
      range_list(0, @wiring.unknowns + 1).map(to => @entry(guesses, @stamp_count(), from, to))
    }),
  }
}

// One entry of the matrix, after this many stamps.
pub spec fn Problem.entry(self, guesses: [F64], stamps: Int, from: Int, to: Int) -> Link {
  if stamps <= 0 { return Link {} }
  earlier = @entry(guesses, stamps - 1, from, to)
  if @stamp_at(guesses, stamps - 1) is some(latest) {
    latest.onto(earlier, from, to)
  } else {
    earlier
  }
}

pub spec fn Stamp.onto(self, entry: Link, from: Int, to: Int) -> Link {
  if from >= to { return entry }
  if @from == from and @to == to { return entry.plus(@added) }
  if @from == to and @to == from {
    return entry.plus(Link { ..@added, current: -@added.current })
  }

  entry
}

// The matrix once this many stars have been eliminated.
pub spec fn Matrix.eliminated(self, stars: Int) -> Matrix {
  claim result.rows.size == @rows.size

  if stars <= 0 { self } else { @eliminated(stars - 1).without_star(stars - 1) }
}

pub spec fn Matrix.without_star(self, star: Int) -> Matrix {
  opaque

  claim result.rows.size == @rows.size
  claim every from in 0..=star { identical(result.row(from), @row(from)) }
  claim every from in star + 1..@rows.size {
    every to in 0..=@rows.size {
      from < 0 or identical(result.at(from, to), @bypassed(star, from, to))
    }
  }

  Matrix {
    rows: range_list(0, @rows.size).map(from => {
      if from <= star {
        @row(from)
      } else {
        range_list(0, @rows.size + 1).map(to => @bypassed(star, from, to))
      }
    }),
  }
}

pub spec fn Matrix.bypassed(self, star: Int, from: Int, to: Int) -> Link {
  if not (star < from < to) { return @at(from, to) }
  @at(from, to).plus(through(@at(star, from), @at(star, to), @resistance(star)))
}

pub spec fn matrix_levels(matrix: Matrix) -> [F64] {
  matrix.eliminated(matrix.rows.size).levels_from(0)
}

// In a matrix that has been eliminated, the voltages of this star and the later supernodes.
pub spec fn Matrix.levels_from(self, star: Int) -> [F64] {
  decreases @rows.size - star
  claim result.size == @rows.size + 1

  supernodes = range_list(0, @rows.size + 1)
  if star >= @rows.size { return supernodes.map(_ => 0.0) }
  levels = @levels_from(star + 1)
  amperes = inflow(@row(star), supernodes, levels, star + 1, @rows.size + 1)
  replaced(levels, star, amperes * @resistance(star))
}
