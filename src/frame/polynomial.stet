// A polynomial in a share, which runs from 0 to 1.

// The constant comes first, and then the factor of each higher power.
internal data Polynomial { terms: List<F64> = [] }

internal fn Polynomial.line(first: F64, last: F64) -> Polynomial {
  Polynomial { terms: [first, last - first] }
}

internal fn Polynomial.value(self, share: F64) -> F64 {
  var value = 0.0
  for term in reverse @terms { value = value * share + term }

  value
}

internal fn Polynomial.plus(take self, other: Polynomial) -> Polynomial {
  var terms = take @terms
  terms.grow_to(other.terms.size, 0.0)
  for power, term in other.terms { terms[power] += term }

  Polynomial { terms }
}

internal fn Polynomial.scaled(self, factor: F64) -> Polynomial {
  Polynomial { terms: @terms.map(term => term * factor) }
}

// The integral that begins at `first`, over a distance of which the share covers `width`.
internal fn Polynomial.integral(self, first: F64, width: F64) -> Polynomial {
  var terms: List<F64> = [first]
  for power, term in @terms { terms.push(term * width / F64(power + 1)) }

  Polynomial { terms }
}

// No value is larger than this.
internal fn Polynomial.bound(self) -> F64 { @terms.sum(term => term.abs()) }
