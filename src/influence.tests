import random
import ./climate { Climate }
import ./network { Network }
import ./parser
import ./plain
import ./plan { Plan }
import ./samples { Pick }

fn effect(slope: Slope, fraction: F64) -> F64 { fraction / (1.0 + F64(slope.bend) * fraction) }

// Starts with every part at an end of its widest grade, where slopes are furthest from nominal, and
// moves one part at a time. Returns false if the circuit has no trends.
fn check_slopes(circuit: Design, seed: u64) -> Bool {
  var rng = random.new(seed)
  wiring = Network.of(circuit) catch _ { return false }
  steps = Plan(circuit, wiring)
  setting = Climate(circuit, wiring, circuit.temperatures[rng.below(circuit.temperatures.size)])
  known = Bounds.of(circuit, wiring, steps, setting) else return false
  found = trends(circuit, known) else return false

  corner = known.branches.map(branch => [-1.0, 1.0][rng.below(2)] * branch.stray)
  before = solve_with(circuit, wiring, setting, corner)
  for _ in 0..8 {
    part = rng.below(corner.size)
    var moved = copy corner
    moved[part] *= [0.95, 0.0, -1.0][rng.below(3)]
    after = solve_with(circuit, wiring, setting, moved)
    for index, point in circuit.test_points {
      slope = found[index].slopes[part]
      change = effect(slope, moved[part]) - effect(slope, corner[part])
      allowed = F64(slope.radius) * change.abs() + found[index].error
      expect (after[point.node] - before[point.node]).is_near(F64(slope.center) * change, allowed)
    }
  }

  true
}

fn solve_with(circuit: Design, wiring: Network, setting: Climate, fractions: [F64]) -> List<F64> {
  values =
    List.filled_by(fractions.size, part => circuit.parts[part].value * (1.0 + fractions[part]))
  plain.solve(circuit, wiring, setting.junctions, values, setting.start) else panic("it's unsolved")
}

test "the examples have slopes" {
  expect check_slopes(parser.parse(each(samples.sensor_bias, samples.board)), 1)
}

test "a part moves each test point as its slope says, in a realistic circuit" (seed: u64) {
  _ = check_slopes(samples.realistic(seed), seed)
}

test "and in a wild one" (picks: List<Pick>, seed: u64) {
  _ = check_slopes(samples.generated(picks.first_items(4)), seed)
}
