// Interval arithmetic. An end that isn't a number stays that way.

pub data Span { low: F64, high: F64 }

pub fn Span.between(first: F64, second: F64) -> Span {
  Span { low: min(first, second), high: max(first, second) }
}

pub fn Span.around(center: F64, radius: F64) -> Span {
  Span { low: center - radius, high: center + radius }
}

pub fn Span.has(self, number: F64) -> Bool { @low <= number <= @high }

// The greatest size of any number in the span.
pub fn Span.largest(self) -> F64 { max(-@low, @high) }

pub fn Span.join(self, other: Span) -> Span {
  Span { low: min(@low, other.low), high: max(@high, other.high) }
}

pub fn Span.center(self) -> F64 { (@low + @high) / 2.0 }

pub fn Span.radius(self) -> F64 { (@high - @low) / 2.0 }

pub fn Span.minus(self, other: Span) -> Span {
  Span { low: @low - other.high, high: @high - other.low }
}

pub fn Span.times(self, other: Span) -> Span {
  Span.between(@low * other.low, @low * other.high)
    .join(Span.between(@high * other.low, @high * other.high))
}
