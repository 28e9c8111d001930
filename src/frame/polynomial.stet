// A polynomial in a share, which runs from 0 to 1.

// The constant comes first, and then the factor of each higher power.
internal data Polynomial { terms: List<F64> = [] }

internal fn Polynomial.line(first: F64, last: F64) -> Polynomial {
  Polynomial { terms: [first, last - first] }
}

internal fn Polynomial.value(self, share: F64) -> F64 {
  var value = 0.0
  for term in reverse @terms { value = value * share + term }

  value
}

internal fn Polynomial.plus(take self, other: Polynomial) -> Polynomial {
  var terms = take @terms
  terms.grow_to(other.terms.size, 0.0)
  for power, term in other.terms { terms[power] += term }

  Polynomial { terms }
}

internal fn Polynomial.scaled(self, factor: F64) -> Polynomial {
  Polynomial { terms: @terms.map(term => term * factor) }
}

// The integral that begins at `first`, over a distance of which the share covers `width`.
internal fn Polynomial.integral(self, first: F64, width: F64) -> Polynomial {
  var terms: List<F64> = [first]
  for power, term in @terms { terms.push(term * width / F64(power + 1)) }

  Polynomial { terms }
}

// No value is larger than this.
internal fn Polynomial.bound(self) -> F64 { @terms.sum(term => term.abs()) }

// The shares at which it stops rising or falling, in order. Between those of its slope, the slope
// crosses zero at most once, so none can be missed.
internal fn Polynomial.turning_points(self) -> List<F64> {
  degree = @terms.size - 1
  if degree < 2 { return [] }

  // Only the slope's sign matters, so it's scaled down to where it can't overflow.
  slope = Polynomial {
    terms: List.filled_by(degree, i => @terms[i + 1] / F64(degree) * F64(i + 1)),
  }

  bounds: List<F64> = [0.0] + slope.turning_points() + [1.0]
  var shares = List<F64>()
  for i in 1..bounds.size {
    if slope.crossing(bounds[i - 1], bounds[i]) is some(share) { shares.push(share) }
  }

  shares
}

// Where it crosses zero between two shares, by bisection, or none if it has the same sign at both.
fn Polynomial.crossing(self, from: F64, to: F64) -> F64? {
  starts_below = @value(from) < 0.0
  if starts_below == (@value(to) < 0.0) { return none }
  var low = from, high = to
  while high - low > F64.epsilon() {
    middle = (low + high) / 2.0
    if starts_below == (@value(middle) < 0.0) { low = middle } else { high = middle }
  }

  if starts_below { high } else { low }
}
