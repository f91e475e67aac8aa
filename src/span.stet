// Interval arithmetic. An end that isn't a number stays that way.

pub data Span { low: F64, high: F64 }

pub fn Span.between(first: F64, second: F64) -> Span {
  Span { low: min(first, second), high: max(first, second) }
}

pub fn Span.around(center: F64, radius: F64) -> Span {
  Span { low: center - radius, high: center + radius }
}

// The greatest size of any number in the span.
pub fn Span.largest(self) -> F64 { max(-@low, @high) }

pub fn Span.join(self, other: Span) -> Span {
  Span { low: min(@low, other.low), high: max(@high, other.high) }
}
