import ./bench { Bench }
import ./samples

const lot = Lot { seed: 7, first: 11, size: 40 }

// Every copy that's said to fail does, and every other that fails is in doubt.
fn expect_sound(rig: Bench, mix: [GradeId], found: Findings) {
  for index, verdict in rig.overall_verdicts(mix, lot.keys()) {
    is_in_doubt = found.doubts.any(doubt => doubt.position == index)
    expect is_in_doubt or found.failing.has(u32(index)) == (verdict is :failed)
  }
}

test "what a watch is sure of is true, as it goes from mix to mix" (seed: u64) {
  var circuit = samples.realistic(seed)
  circuit.test_points.truncate(1)
  rig = Bench(circuit)
  guide = rig.guide else return
  seasons = List.filled_by(guide.seasons.size, season => Size(season))
  var watched = Watch(lot, 0, seasons, samples.any_mix(circuit, seed)), found = Findings {}
  watched.admit(guide, List.filled_by(lot.size, position => u32(position)), edit found)
  expect_sound(rig, watched.anchor, found)

  for step in 1..4 {
    mix = samples.any_mix(circuit, seed +% u64(step))
    changed = design.differences(watched.anchor, mix)
    var before = Findings {}, after = Findings {}
    watched.preview(guide, mix, changed, edit before)
    watched.move_to(guide, mix, changed)
    watched.preview(guide, mix, [], edit after)
    expect_sound(rig, mix, before)
    expect_sound(rig, mix, after)
  }
}
