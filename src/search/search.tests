import ../design/parser
import ../samples { Pick }
import ../scout/archive
import ../scout/scout { Scout }
import ./plain_search
import ./survey

const lot = Lot { seed: 1, first: 0, size: 160 }

// The grades are numbered from 1, loosest first.
const grades = """
  grade 10% family=chip tolerance=10% price=1
  grade 3% family=chip tolerance=3% price=2
  grade 1% family=chip tolerance=1% price=5
  """

// A divider, and a third resistor that only loads the source.
fn divider(listed: [Str], limits: Str) -> Bench {
  Bench(samples.of_parts([
    grades,
    "resistor R1 in out 1k grade={listed[0]}",
    "resistor R2 out 0 1k grade={listed[1]}",
    "resistor R3 in 0 1k grade={listed[2]}",
    "voltage V1 in 0 10",
    "point out {limits}",
  ]))
}

fn listed_tally(rig: Bench) -> Tally { rig.run(rig.circuit.listed_mix(), lot).overall }

fn proposals(rig: Bench) -> List<Mix> { propose(rig, lot, listed_tally(rig)) }

test "each part is loosened as far as it can be, and an exact one stays exact" {
  expect proposals(divider(["1%", "1%", "1%"], "4.84 5.16"))[0] == [2, 2, 1, 0]
}

test "money moves to the parts that matter, even if the listed grades miss the target" {
  expect proposals(divider(["10%", "10%", "1%"], "4.84 5.16"))[0] == [2, 2, 1, 0]
}

test "nothing is proposed if nothing cheaper is good enough" {
  expect proposals(divider(["3%", "3%", "10%"], "4.84 5.16")).is_empty()
  expect proposals(divider(["10%", "10%", "10%"], "4.84 5.16")).is_empty()
  expect proposals(divider(["1%", "1%", "1%"], "6 7")).is_empty()
}

test "a trade finds two small savings that together beat one large one" {
  // Loosening A uses up the margin that B and C could have shared.
  rig = Bench(Design {
    ..samples.of_parts([
      "grade a-loose family=a tolerance=12% price=0",
      "grade a-tight family=a tolerance=0% price=3",
      "grade b-loose family=b tolerance=11.5% price=0",
      "grade b-tight family=b tolerance=0% price=2",
      "voltage A a 0 1 grade=a-loose",
      "voltage B b 0 1 grade=b-tight",
      "voltage C c 0 1 grade=b-tight",
      "point a 0.915 1.085",
      "point b 0.9 1.1",
      "point c 0.9 1.1",
    ]),
    target: 58,
  })

  listed = rig.circuit.listed_mix()
  allowed = Allowance(rig.circuit.target, listed_tally(rig))
  chosen = strategy.exact(rig, lot, allowed)
  var search = Tester(rig, lot, allowed, chosen.scout(rig, lot, allowed))
  expect loosen(edit search, listed, held: none) == listed
  trade(edit search, listed)
  expect shortlist(search)[0] == [2, 3, 3]
}

test "a restart finds a saving that needs two other parts tightened" {
  rig = Bench(samples.of_parts([
    grades,
    "grade rough family=ldo tolerance=9% price=1",
    "grade fine family=ldo tolerance=0% price=50",
    "resistor R1 in out 1k grade=10%",
    "resistor R2 out 0 1k grade=10%",
    "voltage V1 in 0 10 grade=fine",
    "point out 4.5 5.5",
  ]))

  listed = rig.circuit.listed_mix()
  allowed = Allowance(rig.circuit.target, listed_tally(rig))
  chosen = strategy.exact(rig, lot, allowed)
  var search = Tester(rig, lot, allowed, chosen.scout(rig, lot, allowed))
  trade(edit search, listed)
  expect shortlist(search).is_empty()
  expect rig.circuit.grades[restart(edit search, listed)[2]].name == "rough"
}

test "the proposals are the plain search's" (seed: u64) {
  set_time_limit(120s)
  rig = Bench(samples.realistic(seed))
  few = Lot { seed, first: 5, size: 96 }
  listed = rig.run(rig.circuit.listed_mix(), few).overall
  expect propose(rig, few, listed) == plain_search.propose(rig, few, listed)
}

test "the proposals are the plain search's in several conditions" (seed: u64) {
  set_time_limit(120s)
  for circuit in samples.with_conditions(seed) {
    (rig, few) = (Bench(circuit), Lot { seed, first: 5, size: 64 })
    listed = rig.run(circuit.listed_mix(), few).overall
    expect propose(rig, few, listed) == plain_search.propose(rig, few, listed)
  }
}

test "the proposals are the plain search's at a limit, or so far beyond it that there's no scout" {
  (volts, has_scout) = each(("0", true), ("1n", false))
  rig = divider(["1%", "1%", "1%"], "4.84 5.16\nvoltage V2 edge 0 {volts}\npoint edge -1 0")
  expect (strategy.exact(rig, lot, Allowance { losses: 0 }) is :by_bounds(_)) == has_scout
  expect proposals(rig) == plain_search.propose(rig, lot, listed_tally(rig))
}

// Searches with ever more memory, from the least that a scout sets out with, until one lasts to the
// end. So they give up at every stage of the search. Returns how many did.
fn search_on_budgets(circuit: Design, few: Lot) -> Size {
  rig = Bench(circuit)
  listed = rig.run(circuit.listed_mix(), few).overall
  allowed = Allowance(circuit.target, listed)
  expected = plain_search.propose(rig, few, listed)

  influence = rig.shortcuts?.influence else return 0
  var budget = archive.likely_bytes(influence, few.size, allowed.losses), gave_up: Size = 0
  loop {
    chosen = strategy.exact(rig, few, allowed, budget)
    var search = Tester(rig, few, allowed, chosen.scout(rig, few, allowed, budget))
    if search.scout is none { return gave_up }
    explore(edit search)
    expect shortlist(search) == expected
    for (_, losses, mix) in search.tried.good_mixes(circuit) {
      expect losses == few.size - rig.run(search.tried.unpack(mix), few).overall.passed
    }

    if search.scout is not none { return gave_up }
    gave_up += 1
    budget += budget / 4
  }
}

test "the proposals are the plain search's when the scout gives up on the way" (seed: u64) {
  set_time_limit(120s)
  _ = search_on_budgets(samples.realistic(seed), Lot { seed, first: 5, size: 64 })
}

test "scouts often give up when a search is run on small budgets" {
  set_time_limit(120s)
  few = Lot { ..lot, size: 64 }
  expect search_on_budgets(parser.parse(samples.sensor_bias), lot) > 0
  expect List.filled_by(20, seed => search_on_budgets(samples.realistic(u64(seed)), few)).sum()
    >= 20
}

// A survey promises nothing, so this has fixed seeds.
test "a search that goes by a survey proposes what the plain search does, on awkward circuits" {
  set_time_limit(120s)
  var with_proposals = 0
  for seed in samples.seeds_from(0, 40) {
    rig = Bench(samples.awkward(seed))
    found = propose(rig, lot, listed_tally(rig), patience: 0.0)
    expect found == plain_search.propose(rig, lot, listed_tally(rig))
    with_proposals += Int(not found.is_empty())
  }

  expect with_proposals >= 20
}

test "both solvers get the same proposals, even from a survey" (seed: u64) {
  set_time_limit(120s)
  few = Lot { seed, first: 5, size: 32 }
  for circuit in [samples.awkward(seed), samples.switched(seed)] {
    (rig, slow_rig) = (Bench(circuit), Bench(circuit, :plain))
    listed = rig.run(circuit.listed_mix(), few).overall
    expect strategy.needs_survey(rig, few, 0.0) == strategy.needs_survey(slow_rig, few, 0.0)
    expect propose(rig, few, listed, patience: 0.0) == propose(slow_rig, few, listed, patience: 0.0)
  }
}

test "a survey is no trouble in harsh or wild circuits, and its mixes keep each part's family" (
  picks: List<Pick>,
  seed: u64,
) {
  set_time_limit(120s)
  few = Lot { seed, first: 0, size: 20 }
  for circuit in [samples.harsh(seed), samples.generated(picks.first_items(4))] {
    rig = Bench(circuit) catch _ { continue }
    surveyed = survey.measure(rig, few) else continue
    allowed = Allowance { losses: 10 }
    guided = if scout.can_set_out(surveyed) {
      Scout(rig, surveyed, none, few, allowed)
    } else {
      none
    }

    var search = Tester(rig, few, allowed, guided)
    explore(edit search)
    expect shortlist(search).all(mix => circuit.allows(mix))
  }
}

test "with a survey, nothing is proposed just if even the tightest grades lose too many" {
  (limits, has_any) = each(("4.84 5.16", true), ("4.999 5.001", false))
  rig = divider(["10%", "10%", "1%"], "{limits}\ngrade 90% family=chip tolerance=90% price=1")
  expect strategy.needs_survey(rig, lot, 0.0)
  found = propose(rig, lot, listed_tally(rig), patience: 0.0)
  expect found == plain_search.propose(rig, lot, listed_tally(rig)) and found.is_empty() != has_any
}
