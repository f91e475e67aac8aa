// What each row of a yield table covers.
import ../design/design { Design }

// Positions among a design's conditions and its temperatures. Either is none to cover them all.
pub data Scope { condition: Size?, temperature: Size? }

pub const everywhere = Scope { condition: none, temperature: none }

// The rows that come before the one for `everywhere`. A table has each temperature and then all of
// them, under each condition and then under all of them.
pub fn rows(circuit: Design) -> List<Scope> {
  claim result.size == row_count(circuit)
  claim every index, row in result { row == row_at(circuit, index) }

  List.filled_by(
    circuit.conditions.size * (circuit.temperatures.size + 1) + circuit.temperatures.size,
    index => row_at(circuit, index),
  )
}

pub spec fn row_count(circuit: Design) -> Int {
  (circuit.conditions.size + 1) * (circuit.temperatures.size + 1) - 1
}

pub fn row_at(circuit: Design, index: Size) -> Scope {
  height = circuit.temperatures.size + 1
  (condition, temperature) = (index / height, index % height)
  Scope {
    condition: if condition < circuit.conditions.size { condition } else { none },
    temperature: if temperature < circuit.temperatures.size { temperature } else { none },
  }
}

// Each condition, and then all, has a row for each temperature, and then one for all.
pub proof fn rows_are_in_order(circuit: Design, row: Scope, index: Size) {
  spec conditions = circuit.conditions.size
  spec temperatures = circuit.temperatures.size

  require if row.condition is some(at) { at < conditions }
  require if row.temperature is some(at) { at < temperatures }
  require index
    == (row.condition else conditions) * (temperatures + 1) + (row.temperature else temperatures)

  claim index <= row_count(circuit) and row_at(circuit, index) == row
}

// Says that it covers the corner at this position on a bench.
pub spec fn Scope.covers(self, circuit: Design, corner: Int) -> Bool {
  width = circuit.temperatures.size
  width > 0
    and (@condition is none or @condition == corner / width)
    and (@temperature is none or @temperature == corner % width)
}

pub fn Scope.corners(self, circuit: Design) -> List<Int> {
  require if @temperature is some(at) { at < circuit.temperatures.size }
  claim every corner in result { @covers(circuit, corner) }
  claim every corner in 0..circuit.variant_count() * circuit.temperatures.size {
    if @covers(circuit, corner) { result.has(corner) }
  } by {
    (variant, temperature) =
      (corner / circuit.temperatures.size, corner % circuit.temperatures.size)
    prove if @covers(circuit, corner) {
      match (@condition, @temperature) {
        (some(_), some(_)) => result[0] == corner
        (some(_), none) => result[temperature] == corner
        (none, some(_)) => result[variant] == corner
        (none, none) => result[corner] == corner
      }
    }
  }

  width = circuit.temperatures.size
  match (@condition, @temperature) {
    (some(condition), some(temperature)) => [condition * width + temperature]
    (some(condition), none) => List.filled_by(width, temperature => condition * width + temperature)
    (none, some(temperature)) =>
      List.filled_by(circuit.variant_count(), variant => variant * width + temperature)
    (none, none) => List.filled_by(circuit.variant_count() * width, corner => corner)
  }
}
