// A reference design: its parts, the grades that they're sold in, and what it has to achieve.
import ../trial/tally { Target }

// A position in `Design.nodes`.
pub type Node = Size

// A position in `Design.grades`.
pub type GradeId = Size

// A grade for each part, in the order of `Design.parts`.
pub type Mix = List<GradeId>

pub const ground: Node = 0

// The grade of a part that names none. It's free, never varies, and is alone in its family.
pub const exact: GradeId = 0

// Temperatures are in degrees Celsius, and a part's value is given at this one.
pub const room_temperature = 25.0
pub const absolute_zero = -273.15

pub type Money = Decimal(6)

// The limit leaves room to add up millions of prices.
pub type Price = Money where 0 <= it <= 1_000_000

pub data Grade {
  name: Text,
  family: Text,    // A part can be bought in any grade of its family.
  tolerance: F64,  // The most that a value is off at room temperature, as a fraction of it.
  drift: F64,      // The most that a value moves for each degree, as a fraction of it.
  price: Price,
}

// The most that a value is off at this temperature, as a fraction of it.
pub fn Grade.stray(self, celsius: F64) -> F64 {
  @tolerance + (1.0 + @tolerance) * @drift * (celsius - room_temperature).abs()
}

// The constants of a diode's equation, apart from its saturation current.
pub data DiodeModel { emission: F64, band_gap: F64 }

pub type Kind = resistor | diode(DiodeModel) | voltage_source | current_source

// The value of a resistor that's open. No tolerance or drift changes it, and its conductance is
// exactly 0, so the solvers treat it as any other.
pub const open_ohms = F64.infinity()

pub data Part {
  name: Text,
  kind: Kind,
  from: Node,  // A diode's anode, a voltage source's plus, or where a current source draws from.
  to: Node,
  value: F64,  // Ohms, volts or amperes. For a diode, it's the saturation current.
  grade: GradeId,
} where from != to

// Returns none if the part doesn't touch the node.
pub fn Part.other_end(self, node: Node) -> Node? {
  if node == @from { @to } else if node == @to { @from } else { none }
}

pub fn Part.volts_across(self, voltages: [F64]) -> F64 { voltages[@from] - voltages[@to] }

// One way that the circuit is used, such as with a low supply or a heavy load.
pub data Condition {
  name: Text,
  // For some positions in `Design.parts`, the value that the part has here.
  values: Map<Size, F64>,
}

pub data TestPoint {
  node: Node,
  low: F64,
  high: F64,
  condition: Size? = none,  // A position in `Design.conditions`, or none if it applies in all.
} where low <= high

pub fn TestPoint.applies_in(self, condition: Size) -> Bool {
  @condition is none or @condition == condition
}

// How far a voltage may be beyond a limit, since rounding can move one that's right at it.
pub const slack_volts = 1e-9

// The rule for a test point: its voltage is no more than a nanovolt beyond either limit.
pub spec fn TestPoint.is_kept_by(self, volts: F64) -> Bool {
  @low - volts <= 1e-9 and volts - @high <= 1e-9
}

// Every voltage that's close to a limit is judged here. It subtracts, because adding the slack
// to a huge limit could round up to more than a nanovolt.
pub inline fn TestPoint.allows(self, volts: F64) -> Bool {
  claim if volts.is_finite() and @low <= volts <= @high { result }
  claim if result { volts.is_finite() }
  claim result == @is_kept_by(volts)

  (@low - volts <= slack_volts) & (volts - @high <= slack_volts)
}

pub data Design {
  nodes: List<Text>,
  first_lines: List<Int?>,  // For each node but ground, the line of the first part that's on it.
  grades: List<Grade>,
  parts: List<Part>,
  test_points: List<TestPoint>,
  conditions: List<Condition> = [],
  temperatures: List<F64>,
  target: Target,
}

// One condition as a design of its own. Parts keep their positions, so a seed draws the same
// copies.
pub fn Design.under(self, condition: Size) -> Design {
  require condition < @conditions.size
  claim result.is_under(self, condition)

  values = @conditions[condition].values
  Design {
    ..self,
    parts: List.filled_by(@parts.size, index => Part {
      ..@parts[index],
      value: values.get(index) else @parts[index].value,
    }),
    test_points: @test_points.filter(point => point.applies_in(condition)),
    conditions: [],
  }
}

// Says that this is `whole` with one condition's values written in, and just its test points.
pub spec fn Design.is_under(self, whole: Design, condition: Int) -> Bool {
  given = whole.conditions.get(condition) else return false
  points =
    whole.test_points.filter(point => point.condition is none or point.condition == condition)
  identical(self, Design { ..whole, parts: @parts, test_points: @test_points, conditions: [] })
    and identical(@test_points, points)
    and @parts.size == whole.parts.size
    and every index, part in whole.parts {
      identical(@parts[index], Part { ..part, value: given.values.get(index) else part.value })
    }
}

// The designs that a copy is tried as: one for each condition, or this one if it has none.
pub fn Design.variants(self) -> List<Frozen<Design>> {
  claim result.size == @variant_count()
  claim every index, variant in result { variant.is_variant_of(self, index) }

  if @conditions.is_empty() { return [Frozen.of(self)] }
  List.filled_by(@conditions.size, condition => Frozen.of(@under(condition)))
}

pub fn Design.variant_count(self) -> Size { max(@conditions.size, 1) }

pub spec fn Design.is_variant_of(self, whole: Design, index: Int) -> Bool {
  if whole.conditions.is_empty() { identical(self, whole) } else { @is_under(whole, index) }
}

// Says that a node other than ground has only one part on it, and no test point.
pub spec fn Design.has_loose_end(self) -> Bool {
  any node in 0..@nodes.size {
    node != ground
      and @parts.count(part => part.from == node or part.to == node) == 1
      and every point in @test_points { point.node != node }
  }
}

// Says that the names of two nodes differ only in the case of the letters A to Z.
pub spec fn Design.has_case_clash(self) -> Bool {
  any name in @nodes {
    any other in @nodes { name != other and name.lower_ascii() == other.lower_ascii() }
  }
}

pub fn Design.listed_mix(self) -> Mix {
  claim result.size == @parts.size and every index, part in @parts { result[index] == part.grade }

  @parts.map(part => part.grade)
}

pub fn Design.cost(self, mix: [GradeId]) -> Money {
  claim result.units == @total_price(mix)

  mix.sum(grade => @grades[grade].price)
}

// The sum of the prices, in millionths.
pub spec fn Design.total_price(self, mix: [GradeId]) -> Int {
  mix.sum(id => if @grades.get(id) is some(grade) { grade.price.units } else { 0 })
}

// Every grade in the same family as this one, including itself.
pub fn Design.alternatives(self, grade: GradeId) -> List<GradeId> {
  ids = List.filled_by(@grades.size, id => GradeId(id))
  ids.filter(id => @grades[id].family == @grades[grade].family)
}

// Says that the mix gives each part a grade of the family that it's listed in.
pub fn Design.allows(self, mix: [GradeId]) -> Bool {
  mix.size == @parts.size and every index, part in @parts {
    @grades.get(mix[index]) is some(chosen)
      and @grades.get(part.grade) is some(listed)
      and chosen.family == listed.family
  }
}

// The most degrees between room temperature and any that a copy is tried at.
pub fn Design.widest_swing(self) -> F64 {
  swings = @temperatures.map(celsius => (celsius - room_temperature).abs())
  swings.max() else panic("a design has a temperature")
}

// The most that a part's value can be off at this temperature, in any grade that it's sold in.
pub fn Design.widest_stray(self, part: Part, celsius: F64) -> F64 {
  strays = @alternatives(part.grade).map(id => @grades[id].stray(celsius))
  strays.max() else panic("a grade is in its own family")
}

// Gives each part the grade of its family that strays least at the harshest temperature.
pub fn Design.tightest_mix(self) -> Mix {
  swing = @widest_swing()
  @parts.map(part => {
    @alternatives(part.grade).min_by(id => { @grades[id].tolerance + @grades[id].drift * swing })
      else panic("a grade is in its own family")
  })
}

// Buying one part in another grade.
pub data Move { part: Size, grade: GradeId }

// Every move that changes the mix.
pub fn Design.moves_from(self, mix: [GradeId]) -> List<Move> {
  families = List.filled_by(@grades.size, grade => @alternatives(grade))
  var moves = List<Move>()
  for part, current in mix {
    for grade in families[current] {
      if grade != current { moves.push(Move { part, grade }) }
    }
  }

  moves
}

// The same mix, but with one part in another grade.
pub fn regraded(mix: [GradeId], part: Size, grade: GradeId) -> Mix {
  var changed = copy mix
  changed[part] = grade
  changed
}
