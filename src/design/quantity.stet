// Reads numbers as they're written on a schematic, such as 4.7k, 2.5n, 5% and 100ppm.

const prefixes: List<(Text, Int)> = [
  ("f", -15),
  ("p", -12),
  ("n", -9),
  ("u", -6),
  ("m", -3),
  ("k", 3),
  ("M", 6),
  ("G", 9),
]

// Within these sizes, no sum of conductances can overflow.
const smallest = 1e-100
const largest = 1e100

// Reads a number that may end with an SI prefix.
pub fn number(word: Str) -> F64? {
  for (prefix, exponent) in prefixes {
    if word.strip_suffix(prefix) is some(digits) { return scaled(digits, exponent) }
  }

  decimal(word)
}

// Reads a fraction. It needs its unit, since a bare 0.5 could mean a half or 0.5%.
pub fn fraction(word: Str) -> F64? {
  if word.strip_suffix("%") is some(digits) { return scaled(digits, -2) }
  scaled(try word.strip_suffix("ppm"), -6)
}

// Scaling the text rounds only once, so that 3300m is exactly the same number as 3.3.
fn scaled(digits: Str, exponent: Int) -> F64? { decimal("{digits}e{exponent}") }

// Reads a plain number, with no suffix.
pub fn decimal(text: Str) -> F64? {
  value = try text.to_float()
  if smallest <= value.abs() <= largest or is_written_as_zero(text) { value } else { none }
}

// This goes by the digits, since a value as small as 1e-400 also rounds to 0.
fn is_written_as_zero(text: Str) -> Bool {
  not text.lower_ascii().cut('e').0.bytes.any(byte => byte is '1'..='9')
}

test "a prefix scales a number, and its case matters" {
  expect number("4.7k") == 4700.0 and number("2.5n") == 2.5e-9 and number("-1e3") == -1000.0
  expect number("3300m") == 3.3 and number("1M") == 1e6
}

test "each prefix is a thousand times the one before it" {
  expect ["1f", "1p", "1n", "1u", "1m", "1", "1k", "1M", "1G"].filter_map(word => number(word))
    == [1e-15, 1e-12, 1e-9, 1e-6, 1e-3, 1.0, 1e3, 1e6, 1e9]
}

test "what isn't a usable number is refused" {
  expect number(each("", "k", "4k7", "5V", "1e3k", "nan", "inf", "1e101", "1e-101")) is none
}

test "a fraction needs its unit" {
  expect fraction("5%") == 0.05 and fraction("100ppm") == 0.0001
  expect fraction(each("0.5", "%", "1k%")) is none
}
