// Reads the text of a design. README.md describes the format.
import ./design {
  Condition, Design, DiodeModel, Grade, GradeId, Kind, Money, Node, Part, Price, TestPoint,
}
import ../trial/tally { Percent, Target }
import ./quantity

// `line_number` is none if the mistake isn't on any one line.
pub data Mistake { line_number: Int?, message: Text }

pub fn Mistake.explain(self) -> Text {
  if @line_number is some(number) { "line {number}: {@message}" } else { @message }
}

table Keyword  | usage: Str {
  temperatures | "temperatures CELSIUS..."
  target       | "target PERCENT%"
  grade        | "grade NAME family=NAME tolerance=N% price=N [drift=Nppm]"
  resistor     | "resistor NAME NODE NODE OHMS [grade=NAME]"
  diode        | "diode NAME ANODE CATHODE AMPS [emission=N] [gap=VOLTS] [grade=NAME]"
  voltage      | "voltage NAME PLUS MINUS VOLTS [grade=NAME]"
  current      | "current NAME FROM TO AMPS [grade=NAME]"
  point        | "point NODE LOW HIGH [when=NAME]"
  condition    | "condition NAME [PART=VALUE...]"
}

const silicon = DiodeModel { emission: 1.0, band_gap: 1.11 }

// A keyword, then plain words, and options that are written as `key=value`.
type Line { number: Int, keyword: Keyword, words: List<Text>, options: Map<Text, Text> }

// It reads grades, then parts, then conditions, then test points, so lines may come in any order.
pub fn parse(text: Str) -> Design {
  lines = split_lines(text)
  var parsed = Design {
    nodes: ["gnd"],
    first_lines: [none],
    grades: [Grade { name: "exact", family: "", tolerance: 0.0, drift: 0.0, price: 0 }],
    parts: [],
    test_points: [],
    temperatures: read_temperatures(only_line(lines, :temperatures)),
    target: read_target(only_line(lines, :target)),
  }

  for line in lines {
    if line.keyword is :grade { parsed.grades.push(read_grade(line, parsed)) }
  }

  for line in lines {
    if read_kind(line) is some(kind) { add_part(edit parsed, line, kind) }
  }

  condition_lines = lines.filter(line => line.keyword is :condition)
  for line in condition_lines { parsed.conditions.push(read_condition(line, parsed)) }

  for line in lines {
    if line.keyword is :point { parsed.test_points.push(read_test_point(line, parsed)) }
  }

  for index, condition in parsed.conditions {
    if not parsed.test_points.any(point => point.applies_in(index)) {
      fail condition_lines[index].mistake("no test point applies in '{condition.name}'")
    }
  }

  if parsed.test_points.is_empty() { fail missing(:point) }
  parsed
}

// Every line is split before any is read, so a mistake that's found here comes before all others.
fn split_lines(text: Str) -> List<Line> {
  var lines = List<Line>()
  for index, whole in text.trim_prefix("\u{feff}").lines() {
    number = index + 1
    words = words_before_comment(whole)
    first = words.first() else continue
    keyword = Keyword.from_name(first) else {
      known = Keyword.all.map(each => each.name).join(", ")
      fail Mistake { line_number: number, message: "'{first}' isn't one of {known}" }
    }

    var line = Line { number, keyword, words: [], options: Map() }
    line.add_words(words[1..])
    lines.push(line)
  }

  lines
}

// A kind of line that has its own rules for this keeps them beside the function that reads it.
fn Line.add_words(edit self, words: [Str]) {
  match @keyword {
    :temperatures => @add_temperature_words(words)
    :condition => @add_condition_words(words)
    else => if @add_until_repeat(words) is not none { fail @misshapen() }
  }
}

// Adds each word as an option if it's `key=value`, and otherwise as a plain word. It stops at the
// first key that's given twice, and returns it.
fn Line.add_until_repeat(edit self, words: [Str]) -> Text? {
  for word in words {
    (key, some(value)) = word.cut('=') else {
      @words.push(word)
      continue
    }

    if @options.has(key) { return key }
    if value.is_empty() { fail @misshapen() }
    @options[key] = value
  }

  none
}

// A comment starts with a word that starts with #. Names such as RESET# have one elsewhere.
fn words_before_comment(line: Str) -> List<Str> {
  var words = line.words().list()
  if words.find_where(word => word.starts_with("#")) is some(comment) { words.truncate(comment) }
  words
}

fn only_line(lines: [Line], keyword: Keyword) -> Line {
  found = lines.filter(line => line.keyword == keyword)
  if found.get(1) is some(second) { fail second.mistake("there's already a {keyword.name} line") }
  found.first() else fail missing(keyword)
}

// Every word has to be a temperature, even one that looks like an option.
fn Line.add_temperature_words(edit self, words: [Str]) {
  for word in words { @words.push(word) }
}

fn read_temperatures(line: Line) -> List<F64> {
  if line.words.is_empty() { fail line.misshapen() }
  temperatures = line.words.map(word => line.read_celsius(word))
  if temperatures.any(celsius => celsius <= design.absolute_zero) {
    fail line.mistake("a temperature has to be above {design.absolute_zero}")
  }

  temperatures
}

fn read_target(line: Line) -> Target {
  line.allow_options([])
  [word] = line.words else fail line.misshapen()
  digits = word.strip_suffix("%") else fail line.misshapen()
  if Percent.read(digits) is some(percent) and Target.of(percent) is some(target) { return target }
  fail line.mistake("the target has to be from 0% to 100%, with at most 4 decimal places")
}

fn read_grade(line: Line, parsed: Design) -> Grade {
  line.allow_options(["family", "tolerance", "price", "drift"])
  [name] = line.words else fail line.misshapen()
  if parsed.grades.any(grade => grade.name == name) {
    fail line.mistake("there's already a grade called '{name}'")
  }

  tolerance = line.read_fraction(line.required("tolerance"))
  if tolerance >= 1.0 { fail line.mistake("a tolerance has to be below 100%") }
  drift = line.read_fraction(line.options.get("drift") else "0ppm")
  for celsius in parsed.temperatures {
    if drift * (celsius - design.room_temperature).abs() >= 1.0 {
      fail line.mistake("the drift reaches 100% at {celsius} C")
    }
  }

  Grade { name, family: line.required("family"), tolerance, drift, price: read_price(line) }
}

fn read_price(line: Line) -> Price {
  if Money.read(line.required("price")) is some(amount) and Price.of(amount) is some(price) {
    return price
  }

  fail line.mistake("a price has to be from 0 to 1000000, with at most 6 decimal places")
}

// Returns none if the line isn't a part.
fn read_kind(line: Line) -> Kind? {
  match line.keyword {
    :resistor => :resistor
    :voltage => :voltage_source
    :current => :current_source
    :diode => :diode(DiodeModel {
      emission: line.positive_option("emission") else silicon.emission,
      band_gap: line.positive_option("gap") else silicon.band_gap,
    })
    :temperatures | :target | :grade | :point | :condition => none
  }
}

fn add_part(edit parsed: Design, line: Line, kind: Kind) {
  line.allow_options(if kind is :diode(_) { ["grade", "emission", "gap"] } else { ["grade"] })
  [name, first, second, amount] = line.words else fail line.misshapen()
  if parsed.parts.any(part => part.name == name) {
    fail line.mistake("there's already a part called '{name}'")
  }

  value = line.read_value(name, kind, amount)
  from = add_node(edit parsed, line, first)
  to = add_node(edit parsed, line, second)
  if from == to {
    fail line.mistake("both ends of {name} are on the same node")
  }

  grade = find_grade(line, parsed.grades)
  parsed.parts.push(Part { name, kind, from, to, value, grade })
}

fn find_grade(line: Line, grades: [Grade]) -> GradeId {
  name = line.options.get("grade") else return design.exact
  grades.find_where(grade => grade.name == name)
    else fail line.mistake("no grade is called '{name}'")
}

fn find_node(nodes: [Text], name: Str) -> Node? {
  if name == "0" or name.equals_no_case_ascii("gnd") { design.ground } else { nodes.find(name) }
}

fn add_node(edit parsed: Design, line: Line, name: Str) -> Node {
  if find_node(parsed.nodes, name) is some(node) { return node }
  parsed.nodes.push(name)
  parsed.first_lines.push(line.number)
  parsed.nodes.size - 1
}

// A condition's keys are the names of parts, so one that's repeated is named.
fn Line.add_condition_words(edit self, words: [Str]) {
  if @add_until_repeat(words) is some(name) { fail @mistake("'{name}' is given a value twice") }
}

fn read_condition(line: Line, parsed: Design) -> Condition {
  [name] = line.words else fail line.misshapen()

  // The report has rows for `all`.
  if name == "all" or parsed.conditions.any(condition => condition.name == name) {
    fail line.mistake("there's already a condition called '{name}'")
  }

  var values = Map<Size, F64>()
  for part_name, amount in line.options {
    index = parsed.parts.find_where(part => part.name == part_name)
      else fail line.mistake("no part is called '{part_name}'")
    values[index] = line.read_value(part_name, parsed.parts[index].kind, amount)
  }

  Condition { name, values }
}

// Returns none if the line names no condition.
fn find_condition(line: Line, conditions: [Condition]) -> Size? {
  name = try line.options.get("when")
  found = conditions.find_where(condition => condition.name == name)
    else fail line.mistake("no condition is called '{name}'")
  found
}

fn read_test_point(line: Line, parsed: Design) -> TestPoint {
  line.allow_options(["when"])
  [name, first, second] = line.words else fail line.misshapen()
  node = find_node(parsed.nodes, name) else fail line.mistake("no part is connected to '{name}'")
  (low, high) = (line.read_number(first), line.read_number(second))
  if low > high { fail line.mistake("the low limit is above the high one") }
  TestPoint { node, low, high, condition: find_condition(line, parsed.conditions) }
}

fn Line.allow_options(self, keys: [Str]) {
  if @options.any((key, _) => not keys.has(key)) { fail @misshapen() }
}

fn Line.required(self, key: Str) -> Text { @options.get(key) else fail @misshapen() }

fn Line.positive_option(self, key: Str) -> F64? {
  value = @read_number(try @options.get(key))
  if value <= 0.0 { fail @mistake("{key} has to be above 0") }
  value
}

// A part's value, on its own line or in a condition.
fn Line.read_value(self, name: Str, kind: Kind, word: Str) -> F64 {
  if word == "open" {
    if kind is not :resistor { fail @mistake("only a resistor can be open") }
    return design.open_ohms
  }

  value = @read_number(word)
  if kind is :resistor | :diode(_) and value <= 0.0 {
    fail @mistake("the value of {name} has to be above 0")
  }

  value
}

fn Line.read_number(self, word: Str) -> F64 {
  quantity.number(word) else fail @mistake("'{word}' isn't a usable number, such as 3.3 or 4.7k")
}

// It takes no suffix, or 32f would be femtodegrees.
fn Line.read_celsius(self, word: Str) -> F64 {
  quantity.decimal(word)
    else fail @mistake("'{word}' isn't a temperature in Celsius, such as -20 or 85")
}

fn Line.read_fraction(self, word: Str) -> F64 {
  if quantity.fraction(word) is some(fraction) and fraction >= 0.0 { return fraction }
  fail @mistake("'{word}' isn't a share, such as 5% or 100ppm")
}

fn Line.mistake(self, message: Str) -> Mistake { Mistake { line_number: @number, message } }

fn Line.misshapen(self) -> Mistake { @mistake("expected {@keyword.usage}") }

fn missing(keyword: Keyword) -> Mistake {
  Mistake { line_number: none, message: "a line is missing: {keyword.usage}" }
}
