// A design's numbers in single precision, which the quick solver and the scout both work in.
import ../design/design { Grade }

// The most that rounding to single precision changes a number, as a fraction of it.
pub const rounding = 6e-8

// Drops a number that's too small to matter, since subnormal ones are slow.
pub fn narrow(number: F64) -> F32 {
  if number.abs() < 1e-30 { 0.0 } else { F32(number) }
}

pub fn degrees_above_room(celsius: F64) -> F32 { narrow(celsius - design.room_temperature) }

// A grade's tolerance, and its drift for each degree.
pub data Scatter { tolerance: F32, drift: F32 }

pub fn Scatter.of(grade: Grade) -> Scatter {
  Scatter { tolerance: narrow(grade.tolerance), drift: narrow(grade.drift) }
}

// The most that a value drifts over this many degrees, as a fraction of the nominal value.
pub fn Scatter.drifted(self, degrees: F32) -> F32 { (1.0 + @tolerance) * @drift * degrees.abs() }

pub fn Scatter.stray(self, degrees: F32) -> F32 { @tolerance + @drifted(degrees) }

// Says that this grade is no looser than the other, in either way.
pub fn Scatter.is_within(self, other: Scatter) -> Bool {
  @tolerance <= other.tolerance and @drift <= other.drift
}

// The fraction by which a part is off, given its first draw, and its second times the degrees.
pub inline fn Scatter.fraction(self, error: F32, drift: F32) -> F32 {
  at_room = @tolerance * error
  (@drift * drift).mul_add(1.0 + at_room, at_room)
}

// A test point's limits.
pub data Window { low: F32, high: F32 }

pub const unlimited = Window { low: -F32.infinity(), high: F32.infinity() }

// How far a voltage is beyond the nearer limit. It's negative between them.
pub inline fn Window.excess(self, volts: F32) -> F32 {
  (below, above) = (@low - volts, volts - @high)
  if below > above { below } else { above }
}
