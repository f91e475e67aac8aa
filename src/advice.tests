import ./samples

const lot = Lot { seed: 1, first: 0, size: 100 }

// One part. A fifth of the copies fail in grade 1, and none in grades 2 to 4. Grade 3 is listed.
fn supply() -> Bench {
  Bench(samples.of_parts([
    "grade 10% family=ldo tolerance=10% price=1",
    "grade 5% family=ldo tolerance=5% price=2",
    "grade 2% family=ldo tolerance=2% price=3",
    "grade 1% family=ldo tolerance=1% price=3",
    "voltage V1 out 0 10 grade=2%",
    "point out 9.2 10.8",
  ]))
}

test "a proposal that misses the target is rejected, and the next gets a lot of its own" {
  given = confirm(supply(), [[1], [2]], lot)
  expect given.rejected.map(trial => (trial.mix[0], trial.lot.first)) == [(1, 100)]
  expect given.suggested is some(trial) and trial.mix == [2] and trial.lot.first == 200
}

test "a mix that costs the same isn't suggested" {
  expect confirm(supply(), [[4], [3]], lot) == Advice { rejected: [], suggested: none }
}

test "a mix that was only lucky in the search is caught by fresh copies" {
  rig = supply()
  lots = List.filled_by(30, seed => Lot { seed: u64(seed), first: 0, size: 6 })
  lucky = lots.first_where(small => {
    rig.run([1], small).overall.failed == 0 and rig.run([1], small.next()).overall.failed > 0
  }) else panic("about one seed in five is lucky")

  listed = rig.run(rig.circuit.listed_mix(), lucky).overall
  expect search.propose(rig, lucky, listed)[0] == [1]
  expect advise(rig, lucky, listed).suggested is some(trial) and trial.mix == [2]
}

test "a mix isn't suggested on the strength of unsolved copies" {
  rig = Bench(samples.of_parts([
    "grade loose family=ldo tolerance=20% price=1",
    "grade tight family=ldo tolerance=1% price=2",
    "voltage V1 in 0 1.1 grade=tight",
    "diode D1 in 0 10f",
  ]))

  given = confirm(rig, [[1, 0]], Lot { ..lot, size: 16 })
  counted = given.rejected[0].counts.overall
  expect given.suggested is none and counted.failed == 0 and counted.unsolved > 0
}

test "a part can be moved only within its family, however much the families look alike" {
  rig = Bench(samples.of_parts([
    "grade listed family=regulator-5V tolerance=1% price=3",
    "grade sibling family=regulator-5V tolerance=2% price=2",
    "grade stranger family=regulator-5V3 tolerance=1% price=1",
    "voltage V1 out 0 5 grade=listed",
  ]))

  expect rig.circuit.allows([each(1, 2)])
  expect not rig.circuit.allows(each(Mix(), [0], [3], [4], [1, 1]))

  listed = rig.run(rig.circuit.listed_mix(), lot).overall
  expect advise(rig, lot, listed).suggested is some(trial) and trial.mix == [2]
}
