import ../design/parser
import ../samples
import ./strategy

test "a mix may lose just as many copies as it's allowed, with a scout or without" {
  rig = Bench(parser.parse(samples.sensor_bias))
  (mix, lot) = (rig.circuit.listed_mix(), Lot { seed: 1, first: 0, size: 400 })
  losses = rig.run(mix, lot).overall.failed
  pilot_losses = rig.run(mix, Lot { ..lot, size: 200 }).overall.failed
  (fewer, fewer_in_pilot) = each((0, 0), (1, 0), (0, 1))
  allowed = Allowance {
    losses: losses - fewer,
    pilot_size: 200,
    pilot_losses: pilot_losses - fewer_in_pilot,
  }

  budget = each(0, scout.usual_budget)
  chosen = strategy.exact(rig, lot, allowed, budget)
  var search = Tester(rig, lot, allowed, chosen.scout(rig, lot, allowed, budget))
  expect (search.scout is none) == (budget == 0)
  expect search.losses(mix) == if fewer + fewer_in_pilot == 0 { some(losses) } else { none }
}
