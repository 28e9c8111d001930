// Deflections, and the rule that picks the largest.

// A value that's no larger than its noise may be nothing but rounding.
internal data Deflection { value: F64 = 0.0, noise: F64 = 0.0 }

internal fn Deflection.may_be_rounding(self) -> Bool { @value.abs() <= @noise }

// Whether the other one goes further the same way, by more than rounding.
internal fn Deflection.rises_to(self, other: Deflection) -> Bool {
  if @value < 0.0 { other.value < @value - @noise } else { other.value > @value + @noise }
}

// A place where the deflection may be largest, `at` from a member's start.
internal data Peak { member: Text, at: F64, deflection: Deflection }

// The position of the first size that's within a billionth of the largest.
internal fn first_largest(sizes: [F64]) -> Size {
  largest = sizes.max() else panic("there's something to choose from")
  sizes.find_where(size => largest - size <= 1e-9 * largest) else panic("the sizes are finite")
}
