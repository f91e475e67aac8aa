import ./bench { Bench }
import ./samples

const lot = Lot { seed: 7, first: 11, size: 40 }

// Every copy that's said to fail does, and every other that fails is in doubt.
fn expect_sound(rig: Bench, mix: [GradeId], found: Findings) {
  for index, verdict in rig.overall_verdicts(mix, lot.keys()) {
    is_in_doubt = found.doubts.any(doubt => doubt.position == index)
    expect is_in_doubt
      or found.failures.any(failure => failure.position == index) == (verdict is :failed)
  }
}

test "what a watch is sure of is true, as it goes from mix to mix" (seed: u64) {
  var circuit = samples.realistic(seed)
  circuit.test_points.truncate(1)
  circuit.grades[1].drift = 500e-6  // Now the first grade of each family covers the others.
  rig = Bench(circuit)
  guide = rig.guide else return
  loosest = circuit.parts.map(part => circuit.alternatives(part.grade)[0])
  var source = Post(guide, lot, 0, loosest), mix = circuit.listed_mix()
  source.sift_up_to(lot.size)
  var watched = Watch(guide, Frozen.of(source), mix)
  for step in 0..4 {
    next = samples.any_mix(circuit, seed +% u64(step))
    var before = Findings {}, after = Findings {}
    expect source.covers(guide, guide.sway.regrades_from_exact(next))
    watched.preview(Shift(guide, source, guide.sway.regrades(mix, next)), 0, edit before)
    watched.follow(guide, guide.sway.regrades(mix, next))
    watched.preview(Shift(guide, source, []), 0, edit after)
    expect_sound(rig, next, before)
    expect_sound(rig, next, after)
    mix = next
  }
}
