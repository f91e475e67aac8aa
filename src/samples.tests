// Designs that the tests of several modules share.
import ./design { Design }
import ./parser

// A design for tests that care only about its parts.
pub fn of_parts(lines: [Str]) -> Design {
  parser.parse("temperatures 25\ntarget 99%\npoint gnd 0 0\n" + lines.join("\n"))
}
