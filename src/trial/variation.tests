import ../samples

// The values of one part in 4,000 copies.
fn values_of(part: Size, celsius: F64, seed: u64 = 1) -> List<F64> {
  circuit = samples.of_parts([
    "grade loose family=a tolerance=10% drift=1000ppm price=1",
    "resistor A a 0 100 grade=loose",
    "resistor B a 0 100 grade=loose",
  ])
  spread = spreads(circuit, circuit.listed_mix(), celsius)[part]
  Lot { seed, first: 0, size: 4000 }.keys().map(key => spread.value(key))
}

// Each quarter should get 1,000 values, with a standard deviation of 27.
fn is_even(values: [F64], low: F64, high: F64) -> Bool {
  var quarters = [0; 4]
  for value in values {
    quarter = (4.0 * (value - low) / (high - low)).floor().to_int(0, 3) else return false
    quarters[quarter] += 1
  }

  quarters.all(count => 900 <= count <= 1100)
}

// Independent values fall on the same side of 100 in about half of the copies.
fn are_independent(first: [F64], second: [F64]) -> Bool {
  var agreeing = 0
  for index, value in first { agreeing += Int((value > 100.0) == (second[index] > 100.0)) }
  1880 <= agreeing <= 2120
}

test "the hash gives SplitMix64's first number" {
  expect scramble(golden_step) == 0xe220a8397b1dcdaf
}

test "values fill the tolerance evenly, and stay inside it" {
  expect is_even(values_of(0, 25.0), 90.0, 110.0)
}

test "a warmer copy is the same copy, moved by a drift of its own" {
  (room, hot) = (values_of(0, 25.0), values_of(0, 75.0))
  percents = List.filled_by(room.size, index => 100.0 * hot[index] / room[index])
  expect is_even(percents, 95.0, 105.0) and are_independent(room, percents)
}

test "parts and seeds are independent" {
  expect are_independent(values_of(0, 25.0), values_of(1, 25.0))
  expect are_independent(values_of(0, 25.0), values_of(0, 25.0, seed: 2))
}

test "the next lot continues the series, and repeats no copy" (seed: u64, first: u32, size: u8) {
  lot = Lot { seed, first, size }
  keys = lot.keys() + lot.next().keys()
  expect keys == Lot { seed, first, size: 2 * lot.size }.keys()
  expect Set.of(keys).size == keys.size
}

test "the pieces of a lot hold each of its copies once" {
  lot = Lot { seed: 3, first: 77, size: each(0, 1, 1024, 1025, 2500) }
  expect lot.pieces().flat_map(piece => piece.keys()) == lot.keys()
}

test "values come close to their grade's stray, and never pass it" {
  grade = design.Grade { name: "loose", family: "a", tolerance: 0.1, drift: 0.001, price: 1 }
  celsius = each(-175.0, 25.0, 525.0)
  widest = values_of(0, celsius).map(value => (value / 100.0 - 1.0).abs()).max()
  expect widest is some(fraction) and 0.97 <= fraction / grade.stray(celsius) <= 1.0
}
