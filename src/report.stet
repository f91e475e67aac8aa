// The sections of the report, as text.
import unicode
import ./advice { Advice, Trial }
import ./blame { Blame }
import ./design/design { Design, Money, TestPoint }
import ./solvers/climate { Climate }
import ./trial/bench { Bench, Counts }
import ./trial/scope { Scope }
import ./trial/tally { Tally, Target }

// Each test point's limits, beside its voltage when every part is exact.
pub fn test_points(rig: Bench) -> Text {
  circuit = rig.circuit
  var rows: List<List<Text>> = [under(circuit, "Condition", ["Test point", "Low", "High"])]
  rows[0].append(circuit.temperatures.map(celsius => degrees(celsius)))
  for variant in 0..circuit.variant_count() {
    corners = rig.corners.chunk(variant, circuit.temperatures.size)
    for point in corners[0].circuit.test_points {
      var row: List<Text> = [circuit.nodes[point.node], "{point.low}", "{point.high}"]
      if circuit.conditions.get(variant) is some(condition) { row.insert(0, condition.name) }
      rows.push(row + corners.map(corner => nominal_volts(point, corner.setting)))
    }
  }

  "Volts with exact parts\n" + columns(rows)
}

fn nominal_volts(point: TestPoint, setting: Climate) -> Text {
  voltages = setting.nominal else return "unsolved"
  volts = voltages[point.node]
  warning = if point.allows(volts) { "" } else { "outside: " }
  warning + volts.round_to(4).to_fixed(4)
}

pub fn listed_yield(circuit: Design, counts: Counts) -> Text {
  yield_section("Yield with the listed grades", circuit, counts)
}

// Lists the parts that are behind any failure, worst first.
pub fn culprits(circuit: Design, found: Blame) -> Text {
  title = "Parts behind failures\n"
  if found.failed == 0 { return title + "  No copy failed.\n" }

  var rows: List<List<Text>> = [["Part", "Grade", "Cures", "Share"]]
  for index in found.ranking() {
    (part, cures) = (circuit.parts[index], found.cures[index])
    rows.push([part.name, circuit.grades[part.grade].name, "{cures}", share(cures, found.failed)])
  }

  if found.uncured > 0 {
    rows.push(["no single part", "", "{found.uncured}", share(found.uncured, found.failed)])
  }

  title + columns(rows) + "A part cures a failed copy if making it exact makes the copy pass.\n"
}

const fresh_title = "Yield with the cheaper mix, on fresh copies"

pub fn cheaper_mix(circuit: Design, given: Advice) -> Text {
  claim if given.suggested is some(trial) {
    result.ends_with(yield_section(fresh_title, circuit, trial.counts))
  } else {
    result.ends_with("  None was found that meets the target.\n")
  }

  var text = "Cheaper mix\n"
  for trial in given.rejected {
    passing = share(trial.counts.overall.passed, trial.counts.overall.built)
    cost = money(circuit.cost(trial.mix))
    text.add("  Rejected a mix that costs {cost}: only {passing} of fresh copies passed.\n")
  }

  trial = given.suggested else return text + "  None was found that meets the target.\n"
  saving = circuit.cost(circuit.listed_mix()) - circuit.cost(trial.mix)
  text.add(changes(circuit, trial))
  text.add("This saves {money(saving)} on each copy.\n\n")
  text + yield_section(fresh_title, circuit, trial.counts)
}

fn changes(circuit: Design, trial: Trial) -> Text {
  var rows: List<List<Text>> = [["Part", "Listed", "Price", "Suggested", "Price"]]
  for index, part in circuit.parts {
    if trial.mix[index] == part.grade { continue }
    (listed, suggested) = (circuit.grades[part.grade], circuit.grades[trial.mix[index]])
    rows.push([part.name, listed.name, money(listed.price), suggested.name, money(suggested.price)])
  }

  (before, after) = (circuit.cost(circuit.listed_mix()), circuit.cost(trial.mix))
  rows.push(["all parts", "", money(before), "", money(after)])
  columns(rows)
}

pub fn yield_section(title: Str, circuit: Design, counts: Counts) -> Text {
  spec reached = counts.overall.passed * 1_000_000 >= circuit.target.units * counts.overall.built
  spec word = if counts.overall.built > 0 and reached { "meets" } else { "misses" }
  claim result
    == "{title}\n{columns(yield_rows(circuit, counts))}"
      + "This {word} the target of {target_text(circuit.target)}.\n"

  outcome = if counts.overall.meets(circuit.target) { "meets" } else { "misses" }
  verdict = "This {outcome} the target of {target_text(circuit.target)}."
  "{title}\n{columns(yield_rows(circuit, counts))}{verdict}\n"
}

fn yield_rows(circuit: Design, counts: Counts) -> List<List<Text>> {
  spec headings = ["Condition", "Temperature", "Built", "Passed", "Failed", "Unsolved", "Yield"]
  claim result.size == counts.rows.size + 2
  claim result[0] == headings[Int(circuit.conditions.is_empty())..]
  claim is_row(result[result.size - 1], circuit, "all", "all", counts.overall)
  claim every index, counted in counts.rows {
    row = scope.row_at(circuit, index)
    is_row(
      result[index + 1],
      circuit,
      condition_label(circuit, row),
      temperature_label(circuit, row),
      counted,
    )
  }

  var rows: List<List<Text>> = [
    under(circuit, "Condition", ["Temperature", "Built", "Passed", "Failed", "Unsolved", "Yield"]),
  ]
  for index, counted in counts.rows {
    rows.push(yield_row(circuit, scope.row_at(circuit, index), counted))
  }

  rows.push(yield_row(circuit, scope.everywhere, counts.overall))
  rows
}

spec fn is_row(
  cells: [Text],
  circuit: Design,
  condition: [u8],
  temperature: [u8],
  counted: Tally,
) -> Bool {
  first = if circuit.conditions.is_empty() { 0 } else { 1 }
  cells.size == first + 6
    and (first == 0 or cells[0] == condition)
    and cells[first] == temperature
    and cells[first + 1] == signed_decimal(counted.built)
    and cells[first + 2] == signed_decimal(counted.passed)
    and cells[first + 3] == signed_decimal(counted.failed)
    and cells[first + 4] == signed_decimal(counted.unsolved)
}

fn yield_row(circuit: Design, row: Scope, counted: Tally) -> List<Text> {
  claim is_row(
    result,
    circuit,
    condition_label(circuit, row),
    temperature_label(circuit, row),
    counted,
  )

  under(circuit, condition_label(circuit, row), [
    temperature_label(circuit, row),
    "{counted.built}",
    "{counted.passed}",
    "{counted.failed}",
    "{counted.unsolved}",
    share(counted.passed, counted.built),
  ])
}

fn condition_label(circuit: Design, row: Scope) -> Text {
  claim if row.condition is some(at) {
    circuit.conditions.get(at) is some(condition) and result == condition.name
  } else {
    result == "all"
  }

  if row.condition is some(at) { circuit.conditions[at].name } else { "all" }
}

fn temperature_label(circuit: Design, row: Scope) -> Text {
  claim if row.temperature is some(at) {
    circuit.temperatures.get(at) is some(celsius) and result == degrees(celsius)
  } else {
    result == "all"
  }

  if row.temperature is some(at) { degrees(circuit.temperatures[at]) } else { "all" }
}

// Adds the column for conditions, if the design has any.
fn under(circuit: Design, label: Str, take cells: List<Text>) -> List<Text> {
  if circuit.conditions.is_empty() { cells } else { [label] + cells }
}

// This rounds down, so that a yield never looks as if it meets a target that it misses.
fn share(count: Size, total: Size) -> Text {
  require total > 0

  thousandths = count * 100_000 / total
  "{thousandths / 1000}.{(thousandths % 1000).zero_pad(3)}%"
}

fn target_text(target: Target) -> Text { "{target.text().without_trailing_zeros()}%" }

fn money(amount: Money) -> Text { amount.text().without_trailing_zeros() }

fn degrees(celsius: F64) -> Text { "{celsius} C" }

// An indented table, whose first column is a label.
fn columns(rows: [List<Text>]) -> Text {
  var alignments = List.filled(rows[0].size, unicode.Align.right)
  alignments[0] = :left
  unicode.format_table(rows, alignments).lines().map(line => "  {line}\n").join("")
}

test "a share is never rounded up" {
  expect share(999_999, 1_000_000) == "99.999%" and share(2, 3) == "66.666%"
  expect share(7, 7) == "100.000%" and share(0, 7) == "0.000%" and share(1, 2000) == "0.050%"
}
