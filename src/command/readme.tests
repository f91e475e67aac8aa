// The examples in README.md are the ones that test/reports.sh runs.

const readme: Str = embed "../../README.md"
const input_stage: Str = embed "../../examples/input-stage.txt"
const input_stage_report: Str = embed "../../examples/input-stage.report"

// test/reports.sh checks that the tool gives this report.
test "README.md shows the example with conditions, and the end of its report" {
  shown = readme.replace("\n    ", "\n")
  expect shown.contains(input_stage)
  expect input_stage_report.cut_text("Cheaper mix").1 is some(end) and shown.contains(end)
}
