// The examples in README.md are the ones that test/reports.sh runs.

const readme: Str = embed "../../README.md"
const reference: Str = embed "../../examples/reference.txt"
const reference_report: Str = embed "../../examples/reference.report"
const input_stage: Str = embed "../../examples/input-stage.txt"

fn is_shown(text: Str) -> Bool { readme.replace("\n    ", "\n").contains(text) }

test "README.md shows the whole of its first design, and of that design's report" {
  expect is_shown(reference) and is_shown(reference_report)
}

test "README.md shows the input stage's conditions and test points" {
  expect input_stage.cut_text("\ncondition").1 is some(end) and is_shown(end)
}
