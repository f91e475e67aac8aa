import ../samples

test "a condition has its own values and test points, and the listed ones otherwise" {
  var circuit = samples.of_parts(["voltage V in 0 5", "resistor R in 0 1k", "point in 4 5"])
  circuit.conditions = [
    Condition { name: "low", values: Map.of_pairs([(0, 4.5)]) },
    Condition { name: "loaded", values: Map.of_pairs([(1, 100.0)]) },
  ]
  circuit.test_points[1].condition = 0

  (low, loaded) = (circuit.under(0), circuit.under(1))
  expect low.parts.map(part => part.value) == [4.5, 1000.0]
  expect loaded.parts.map(part => part.value) == [5.0, 100.0]
  expect low.test_points == circuit.test_points and loaded.test_points == circuit.test_points[..1]
}
