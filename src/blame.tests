import ./samples

const lot = Lot { seed: 1, first: 0, size: 200 }

// R2 is much looser than R1, and R3 is the loosest but only loads the source.
fn divider(limits: Str) -> Bench {
  Bench(samples.of_parts([
    "grade 1% family=chip tolerance=1% price=1",
    "grade 10% family=chip tolerance=10% price=1",
    "grade 50% family=chip tolerance=50% price=1",
    "voltage V1 in 0 10",
    "resistor R1 in out 1k grade=1%",
    "resistor R2 out 0 1k grade=10%",
    "resistor R3 in 0 1k grade=50%",
    "point out {limits}",
  ]))
}

fn passes(top: F64, bottom: F64) -> Bool {
  4.85 - 1e-9 <= 10.0 * bottom / (top + bottom) <= 5.15 + 1e-9
}

test "the cures are those that the divider's formula gives" {
  rig = divider("4.85 5.15")
  spreads = variation.spreads(rig.circuit, rig.circuit.listed_mix(), 25.0)
  copies = lot.keys().map(key => (spreads[1].value(key), spreads[2].value(key)))
  failed = copies.filter(((top, bottom)) => not passes(top, bottom))
  cured_by_top = failed.count(((_, bottom)) => passes(1000.0, bottom))
  cured_by_bottom = failed.count(((top, _)) => passes(top, 1000.0))

  found = assign(rig, lot).1
  expect found
    == Blame { failed: failed.size, cures: [0, cured_by_top, cured_by_bottom, 0], uncured: 0 }
  expect found.ranking() == [2, 1]
}

test "no part is blamed when the design itself is wrong" {
  found = assign(divider("6 7"), lot).1
  expect found.uncured == lot.size and found.ranking().is_empty()
}

test "a part cures a copy by bringing it right to its limit" {
  rig = Bench(samples.of_parts([
    "grade 1% family=any tolerance=1% price=1",
    "voltage V1 rail 0 3.3 grade=1%",
    "resistor R1 rail reset 10k grade=1%",
    "point reset 2.3 3.3",
  ]))
  supply = variation.spreads(rig.circuit, rig.circuit.listed_mix(), 25.0)[0]
  failed = lot.keys().count(key => supply.value(key) > 3.3 + 1e-9)

  expect failed > 0 and assign(rig, lot).1 == Blame { failed, cures: [failed, 0], uncured: 0 }
}

test "skipping parts that are too weak changes no cure in a realistic circuit" (seed: u64) {
  var circuit = samples.realistic(seed)
  mix = samples.any_mix(circuit, seed)
  for index, edit part in circuit.parts { part.grade = mix[index] }
  few = Lot { seed, first: 0, size: 12 }
  expect assign(Bench(circuit), few) == assign(Bench(circuit, :plain), few)
}

test "skipping parts that are too weak changes no cure in harsh circuits" (first: u64) {
  for seed in samples.seeds_from(first, 4) {
    (circuit, few) = (samples.harsh(seed), Lot { seed, first: 0, size: 30 })
    (counts, found) = assign(Bench(circuit), few)
    expect (counts, found) == assign(Bench(circuit, :plain), few)
    expect found.failed == counts.overall.failed
  }
}

test "skipping parts that are too weak changes no cure in several conditions" (seed: u64) {
  for circuit in samples.with_conditions(seed) {
    few = Lot { seed, first: 0, size: 12 }
    expect assign(Bench(circuit), few) == assign(Bench(circuit, :plain), few)
  }
}

test "with no bounds, the cures are still the failed copies that pass everywhere once reworked" (
  seed: u64,
) {
  for circuit in samples.with_conditions(seed) + [samples.awkward(seed)] {
    (rig, listed) = (Bench(circuit, :plain), circuit.listed_mix())
    few = Lot { seed, first: 0, size: 12 }
    failed =
      tally.positions_of(:failed, rig.overall_verdicts(listed, few.keys())).map(at => few.key(at))
    expect assign(rig, few).1.cures == List.filled_by(listed.size, part => {
      reworked = design.regraded(listed, part, design.exact)
      Size(rig.overall_verdicts(reworked, failed).count(verdict => verdict is :passed))
    })
  }
}

test "a copy is at least as far beyond a limit as its breach says" (first: u64) {
  for seed in samples.seeds_from(first, 10) {
    rig = Bench(samples.harsh(seed))
    shortcuts = rig.shortcuts else continue
    (mix, few) = (rig.circuit.listed_mix(), Lot { seed, first: 0, size: 32 })
    depths = samples.depths(rig, mix, few)
    for index, breach in deepest_breaches(shortcuts, mix, few.keys()) {
      expect F64(breach.depth) <= max(depths[index], 0.0)
    }
  }
}
