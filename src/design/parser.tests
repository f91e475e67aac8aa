const sample = """
  # Names are used before the lines that introduce them.
  point out 600m 0.7
  voltage V1 in 0 5
  resistor R1 in out 4.7k grade=fine  # a comment
  diode D1 out GND 2.5n emission=1.9 gap=0.69
  current I1 gnd out -1u

  grade fine family=chip tolerance=1% drift=100ppm price=0.004
  temperatures -20 85
  target 99.5%
  """

test "reads every kind of line" {
  parsed = parse(sample)
  expect parsed.nodes == ["gnd", "in", "out"] and parsed.first_lines == [none, 3, 4]
  expect parsed.temperatures == [-20.0, 85.0] and parsed.target == 99.5
  expect parsed.test_points == [TestPoint { node: 2, low: 0.6, high: 0.7 }]
  expect parsed.grades[1..]
    == [Grade { name: "fine", family: "chip", tolerance: 0.01, drift: 0.0001, price: 0.004 }]

  model = DiodeModel { emission: 1.9, band_gap: 0.69 }
  expect parsed.parts == [
    Part { name: "V1", kind: :voltage_source, from: 1, to: 0, value: 5.0, grade: 0 },
    Part { name: "R1", kind: :resistor, from: 1, to: 2, value: 4700.0, grade: 1 },
    Part { name: "D1", kind: :diode(model), from: 2, to: 0, value: 2.5e-9, grade: 0 },
    Part { name: "I1", kind: :current_source, from: 0, to: 2, value: -1e-6, grade: 0 },
  ]
  expect parsed.cost(parsed.listed_mix()) == 0.004
}

test "reads a file that was saved on Windows" {
  expect parse("\u{feff}" + sample.replace("\n", "\r\n")) == parse(sample)
}

test "no character in a name hides any of its line, and a comment hides just its own words" {
  mark = Char(u8(each(33..=126)))
  if mark == '=' { return }  // It makes a word an option.
  name = each("x{mark}", "x{mark}1")
  comment = each("", " #", "\t#V1=2 #", "\n#V1=2", "\n  # point")
  with_names = """
    grade @ family=@ tolerance=1% price=1 drift=5ppm
    resistor @ @ out 1k grade=@
    condition @ @=2k V1=1
    point @ 0 1 when=@
    """

  var expected = parse("{with_names.replace("@", "plain")}\n{sample}")
  (expected.grades[1].name, expected.grades[1].family) = (name, name)
  (expected.parts[0].name, expected.nodes[1], expected.conditions[0].name) = (name, name, name)
  lines = with_names.replace("@", name).lines().map(line => line + comment)
  found = parse("{lines.join("\n")}\n{sample}")
  expect Design { ..found, first_lines: expected.first_lines } == expected
}

test "a wrong line is refused, with its number and the reason" {
  (line, message) = each(
    ("resistor R2 in out", "expected {Keyword.resistor.usage}"),
    ("resistor R2 in out 1k grde=fine", "expected {Keyword.resistor.usage}"),
    ("resistor R2 in out 1k grade=fine grade=fine", "expected {Keyword.resistor.usage}"),
    ("resistor R2 in out 1k grade=best", "no grade is called 'best'"),
    ("resistor R2 in out 0", "the value of R2 has to be above 0"),
    ("resistor R2 in out 4k7", "'4k7' isn't a usable number, such as 3.3 or 4.7k"),
    ("resistor R2 0 gnd 1k", "both ends of R2 are on the same node"),
    ("resistor R1 in out 1k", "there's already a part called 'R1'"),
    ("diode D2 in out -1n", "the value of D2 has to be above 0"),
    ("diode D2 in out 1n emission=0", "emission has to be above 0"),
    ("grade fine family=a tolerance=1% price=1", "there's already a grade called 'fine'"),
    ("grade b family= tolerance=1% price=1", "expected {Keyword.grade.usage}"),
    ("grade b family=a tolerance=1%", "expected {Keyword.grade.usage}"),
    ("grade b family=a tolerance=100% price=1", "a tolerance has to be below 100%"),
    ("grade b family=a tolerance=-1% price=1", "'-1%' isn't a share, such as 5% or 100ppm"),
    ("grade b family=a tolerance=1% drift=2% price=1", "the drift reaches 100% at 85 C"),
    (
      "grade b family=a tolerance=1% price=-1",
      "a price has to be from 0 to 1000000, with at most 6 decimal places",
    ),
    ("point ou 1 2", "no part is connected to 'ou'"),
    ("point out 2 1", "the low limit is above the high one"),
    ("point out 0.5n 0", "the low limit is above the high one"),
    ("target 90%", "there's already a target line"),
  )

  expect parse("{sample}\n{line}") fails Mistake { line_number: 11, message }
}

test "reads conditions, which may come after the test points that name them" {
  parsed = parse("""
    point in 1 2 when=Low
    condition low V1=-4.5 R1=1M D1=1u I1=0
    {sample}
    condition Low
    """)

  expect parsed.test_points.map(point => point.condition) == [1, none]
  expect parsed.conditions == [
    Condition { name: "low", values: Map.of_pairs([(0, -4.5), (1, 1e6), (2, 1e-6), (3, 0.0)]) },
    Condition { name: "Low", values: Map() },
  ]
}

test "a wrong condition is refused, and so is a test point that names one that isn't there" {
  (line, message) = each(
    ("condition", "expected {Keyword.condition.usage}"),
    ("condition V1=5", "expected {Keyword.condition.usage}"),
    ("condition high V1 5", "expected {Keyword.condition.usage}"),
    ("condition high V1=", "expected {Keyword.condition.usage}"),
    ("condition high v1=5", "no part is called 'v1'"),
    ("condition high V1=5 R1=1k V1=5", "'V1' is given a value twice"),
    ("condition high R1=0", "the value of R1 has to be above 0"),
    ("condition high D1=-1n", "the value of D1 has to be above 0"),
    ("condition high V1=1e-400", "'1e-400' isn't a usable number, such as 3.3 or 4.7k"),
    ("condition low", "there's already a condition called 'low'"),
    ("condition all", "there's already a condition called 'all'"),
    ("point out 1 2 when=Low", "no condition is called 'Low'"),
    ("point out 1 2 when=all", "no condition is called 'all'"),
    ("point out 1 2 when=low when=low", "expected {Keyword.point.usage}"),
  )

  expect parse("{sample}\ncondition low\n{line}") fails Mistake { line_number: 12, message }
}

test "the first line that can't be split is named before any other mistake, for its first flaw" {
  (line, message) = each(
    ("condition low V1=1 V1=", "'V1' is given a value twice"),
    ("condition V1=1 V1=2 R1=", "'V1' is given a value twice"),
    ("condition low R1= V1=1 V1=2", "expected {Keyword.condition.usage}"),
    ("point out 1 2 when=a when=a", "expected {Keyword.point.usage}"),
  )

  earlier = sample.replace("-20", each("unit=", "unit=F unit=F", "-300"))
  later = each("resistr R2 in out 1k", "grade b family=", "condition high R1=1 R1=2")
  expect parse("{earlier}\n{line}\n{later}") fails Mistake { line_number: 11, message }
}

test "a test point can't name a condition in a design that has none" {
  expect parse("{sample}\npoint out 1 2 when=low") fails Mistake {
    line_number: 11,
    message: "no condition is called 'low'",
  }
}

test "a condition that would check nothing is refused" {
  text = sample.replace("point out 600m 0.7", each("point out 0 1 when=low", ""))
  expect parse("{text}\ncondition high\ncondition low") fails Mistake {
    line_number: 11,
    message: "no test point applies in 'high'",
  }
}

test "the target, the temperatures and a test point are required" {
  keyword = each(Keyword.target, Keyword.temperatures, Keyword.point)
  expect parse(sample.replace("\n{keyword.name}", "\n#")) fails missing(keyword)
}

test "the target and the temperatures have to be possible" {
  expect parse(sample.replace("99.5%", each("101%", "-1%", "99"))) fails Mistake {
    line_number: 10,
    ..,
  }

  expect parse(sample.replace("-20", "-273.15")) fails Mistake { line_number: 9, .. }
}

test "a temperature is read as just the number that's written, or else it's refused" {
  (digits, celsius) = each(("70", 70.0), ("-37.5", -37.5), ("1e2", 100.0), ("0", 0.0))
  expect parse(sample.replace("-20", digits)).temperatures == [celsius, 85.0]

  mark = Char(u8(each(33..=126)))
  if mark is '0'..='9' | '.' { return }
  word = "{digits}{mark}"
  message = "'{word}' isn't a temperature in Celsius, such as -20 or 85"
  expect parse(sample.replace("-20 85", each("{word} 85", "25 {word} 1k"))) fails Mistake {
    line_number: 9,
    message,
  }
}

test "a drift can't reach 100% in the cold either" {
  cold = sample.replace("-20 85", "-75 85")
  expect parse("{cold}\ngrade b family=a tolerance=1% drift=1% price=1") fails Mistake {
    line_number: 11,
    message: "the drift reaches 100% at -75 C",
  }
}

test "a tiny value is refused wherever a number goes" {
  tiny = "0.{"0".repeat(each(200, 400))}1"
  line = each(
    "resistor R2 in out #",
    "voltage V2 a 0 #",
    "current I2 in out #",
    "diode D2 in out #",
    "diode D2 in out 1n emission=#",
    "diode D2 in out 1n gap=#",
    "point out # 1",
    "point out -1 #",
  )

  message = "'{tiny}' isn't a usable number, such as 3.3 or 4.7k"
  expect parse("{sample}\n{line.replace("#", tiny)}") fails Mistake { line_number: 11, message }
  expect parse(sample.replace("-20", tiny)) fails Mistake {
    line_number: 9,
    message: "'{tiny}' isn't a temperature in Celsius, such as -20 or 85",
  }
}

test "a tiny tolerance or drift is refused" {
  tiny = "0.{"0".repeat(each(200, 400))}1%"
  expect parse(sample.replace(each("1%", "100ppm"), tiny)) fails Mistake {
    line_number: 8,
    message: "'{tiny}' isn't a share, such as 5% or 100ppm",
  }
}

test "a resistor may be open on its own line or in a condition, which may also close it" {
  parsed = parse("{sample}\nresistor S in out open grade=fine\ncondition swapped R1=open S=0.1")
  expect parsed.parts[4]
    == Part { name: "S", kind: :resistor, from: 1, to: 2, value: design.open_ohms, grade: 1 }
  expect parsed.conditions[0].values == Map.of_pairs([(1, design.open_ohms), (4, 0.1)])
  expect parsed.cost(parsed.listed_mix()) == 0.008
}

test "only a resistor can be open" {
  line = each(
    "diode D2 in out open",
    "voltage V2 a 0 open",
    "current I2 in out open",
    "condition off D1=open",
    "condition off V1=open",
    "condition off R1=open I1=open",
  )

  message = "only a resistor can be open"
  expect parse("{sample}\n{line}") fails Mistake { line_number: 11, message }
}

test "only the lower-case word means open, and only as a part's value" {
  (line, word) = each(
    ("resistor R2 in out #", "OPEN"),
    ("resistor R2 in out #", "inf"),
    ("resistor R2 in out #", "1e400"),
    ("voltage V2 a 0 #", "Open"),
    ("condition off R1=#", "-open"),
    ("diode D2 in out 1n emission=#", "open"),
    ("point out 0 #", "open"),
  )

  message = "'{word}' isn't a usable number, such as 3.3 or 4.7k"
  expect parse("{sample}\n{line.replace("#", word)}") fails Mistake { line_number: 11, message }
}

test "a node, a part, a grade and a condition may all be called open" {
  parsed = parse("""
    {sample}
    grade open family=open tolerance=1% price=1
    resistor open open out 1k grade=open
    condition open open=open
    point open 0 1 when=open
    """)

  expect parsed.parts[4]
    == Part { name: "open", kind: :resistor, from: 3, to: 2, value: 1000.0, grade: 2 }
  expect parsed.conditions
    == [Condition { name: "open", values: Map.of_pairs([(4, design.open_ohms)]) }]
  expect parsed.test_points[1] == TestPoint { node: 3, low: 0.0, high: 1.0, condition: 0 }
}
