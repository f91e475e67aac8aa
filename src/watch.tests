import ./bench { Bench }
import ./samples

const lot = Lot { seed: 7, first: 11, size: 40 }

// Every copy that's said to fail does, and every other that fails is in doubt.
fn expect_sound(rig: Bench, mix: [GradeId], found: Findings) {
  for index, verdict in rig.overall_verdicts(mix, lot.keys()) {
    is_in_doubt = found.doubts.any(doubt => doubt.position == index)
    expect is_in_doubt
      or found.failures.any(failure => failure.position == index) == (verdict is :failed)
  }
}

fn Watch.findings(self, guide: Recipe, mix: [GradeId]) -> Findings {
  var found = Findings {}
  shift = @shift_to(guide, mix, design.differences(@anchor, mix))
  @preview(guide, shift, 0, 20, edit found)
  @preview(guide, shift, 20, lot.size, edit found)
  found
}

test "what a watch is sure of is true, as it goes from mix to mix" (seed: u64) {
  var circuit = samples.realistic(seed)
  circuit.test_points.truncate(1)
  rig = Bench(circuit)
  guide = rig.guide else return
  seasons = List.filled_by(guide.seasons.size, season => Size(season))
  var watched = Watch(lot, 0, seasons, samples.any_mix(circuit, seed))
  watched.admit(guide, List.filled_by(lot.size, position => u32(position)))
  for step in 0..4 {
    mix = samples.any_mix(circuit, seed +% u64(step))
    expect_sound(rig, mix, watched.findings(guide, mix))
    watched.move_to(guide, mix)
    expect_sound(rig, mix, watched.findings(guide, mix))
  }
}
