// Numbers with about 32 digits, kept as the sum of two floats (double-double arithmetic).
//
// A stiff member's force is a huge stiffness times a tiny difference between its ends' movements.
// With 16 digits, that difference would be mostly rounding.

// `high` is the nearest float to the number, and `low` is what's left over.
internal data Wide { high: F64, low: F64 = 0.0 }

// The exact sum of two floats. Don't simplify this: it recovers what the first addition rounded
// off.
internal fn Wide.sum(a: F64, b: F64) -> Wide {
  high = a + b
  from_b = high - a
  Wide { high, low: (a - (high - from_b)) + (b - from_b) }
}

internal fn Wide.plus(self, other: Wide) -> Wide {
  highs = Wide.sum(@high, other.high)
  Wide.sum(highs.high, highs.low + (@low + other.low))
}

internal fn Wide.minus(self, other: Wide) -> Wide {
  @plus(Wide { high: -other.high, low: -other.low })
}

internal fn Wide.times(self, other: Wide) -> Wide {
  high = @high * other.high
  rounded_off = @high.mul_add(other.high, -high)
  Wide.sum(high, rounded_off + (@high * other.low + @low * other.high))
}

internal fn Wide.scaled(self, factor: F64) -> Wide { @times(Wide { high: factor }) }
