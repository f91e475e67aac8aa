import ../samples
import ../shortcuts/shortcuts { Shortcuts }

fn settle_every_copy(first: u64) {
  for seed in samples.seeds_from(first, 5) {
    rig = Bench(samples.harsh(seed))
    Shortcuts { recipe, influence } = rig.shortcuts else continue
    (mix, lot) = (rig.circuit.listed_mix(), Lot { seed, first: 3, size: 70 })
    var inquest = Inquest(rig, influence, recipe, Allowance { losses: lot.size }, lot)
    for position in 0..u32(lot.size) {
      for corner in 0..u32(recipe.corners.size) {
        inquest.found.doubts.push(Doubt {
          position,
          index: position,
          site: 0,
          corner,
          error: F32.infinity(),
        })
      }
    }

    voltages =
      List.filled_by(recipe.corners.size, corner => samples.voltages(rig, corner, mix, lot))
    inquest.resolve(mix, 1, (doubt, volts, error) => {
      expect volts.is_near(voltages[doubt.corner][doubt.position], F64(error))
    })

    depths = samples.depths(rig, mix, lot)
    expect inquest.losses() == depths.count(depth => depth > 1e-9)
    expect inquest.found.failures.all(failure => F64(failure.depth) <= depths[failure.position])
  }
}

test "doubts about every copy are settled as a full trial would settle them" (first: u64) {
  settle_every_copy(first)
}

test "a failure is as deep as it says, even when single precision would round its depth up" {
  settle_every_copy(1_966_083)
}

test "an earlier failure counts only if it's deeper than its test point's reach, and only once" {
  rig = Bench(samples.realistic(1))
  Shortcuts { recipe, influence } = rig.shortcuts else panic("it has bounds")
  var inquest =
    Inquest(rig, influence, recipe, Allowance { losses: 9 }, Lot { seed: 1, first: 0, size: 100 })
  inquest.recall(
    [1.0, 4.0],
    [
      Failure { position: 1, site: 0, depth: 1.0 },
      Failure { position: 2, site: 1, depth: 3.9 },
      Failure { position: 70, site: 0, depth: 1.1 },
      Failure { position: 70, site: 1, depth: 4.1 },
    ],
  )
  expect inquest.lost == [70]
}
