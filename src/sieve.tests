import ./bench { Bench }
import ./design { Design }
import ./parser
import ./samples

fn suspects_at_any_point(rig: Bench, envelope: [GradeId], lot: Lot) -> Set<u32>? {
  guide = try rig.guide
  var found = Set<u32>()
  for point in 0..rig.circuit.test_points.size {
    found.extend(Sieve(guide, point, envelope).suspects(lot))
  }

  found
}

test "a copy that fails in any mix within the envelope is a suspect" (seed: u64, tightened: u16) {
  rig = Bench(samples.realistic(seed))
  (envelope, lot) = (samples.any_mix(rig.circuit, seed), Lot { seed, first: 3, size: 100 })
  found = suspects_at_any_point(rig, envelope, lot) else return
  tighter = List.filled_by(envelope.size, part => {
    if ((tightened >> (part % 16)) & 1) == 1 { design.exact } else { envelope[part] }
  })

  for mix in [envelope, tighter] {
    for position, verdict in rig.overall_verdicts(mix, lot.keys()) {
      expect verdict is :passed or found.has(u32(position))
    }
  }
}

test "most copies of the example aren't suspects" {
  rig = Bench(parser.parse(samples.sensor_bias))
  found = suspects_at_any_point(rig, rig.circuit.listed_mix(), Lot { seed: 1, first: 0, size: 500 })
  expect found is some(suspects) and 0 < suspects.size < 150
}
