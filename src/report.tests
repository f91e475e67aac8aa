import ./design/design { Condition }
import ./samples
import ./trial/tally { Verdict }
import ./trial/variation { Lot }

// A trial of four copies at one temperature, in which the only part has this grade.
fn trial_of(grade: Size, verdicts: [Verdict]) -> Trial {
  counted = Tally.of(verdicts)
  Trial {
    mix: [grade],
    lot: Lot { seed: 1, first: 4, size: 4 },
    counts: Counts { rows: [counted], overall: counted },
  }
}

test "each rejected mix is shown with its own cost, and the share that passed" {
  circuit = samples.of_parts([
    "grade rough family=ldo tolerance=10% price=0.5",
    "grade fair family=ldo tolerance=5% price=1.25",
    "grade fine family=ldo tolerance=1% price=3",
    "voltage V1 out 0 5 grade=fine",
  ])
  rejected: List<Trial> = [
    trial_of(1, [:passed, :failed, :failed, :unsolved]),
    trial_of(2, [:passed, :passed, :passed, :failed]),
  ]

  expect cheaper_mix(circuit, Advice { rejected, suggested: none }) == """
    Cheaper mix
      Rejected a mix that costs 0.5: only 25.000% of fresh copies passed.
      Rejected a mix that costs 1.25: only 75.000% of fresh copies passed.
      None was found that meets the target.

    """
}

test "even one condition gets a column in the table of volts, with its own voltages" {
  var circuit = samples.of_parts(["voltage V1 out 0 5", "point out 4.75 5.25"])
  circuit.conditions = [Condition { name: "low", values: Map.of_pairs([(0, 4.5)]) }]
  expect test_points(Bench(circuit)) == """
    Volts with exact parts
      Condition  Test point   Low  High             25 C
      low               gnd     0     0           0.0000
      low               out  4.75  5.25  outside: 4.5000

    """
}
