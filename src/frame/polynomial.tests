import random

test "every turning point is found, even two that are close" (seed: u32) {
  var rng = random.new(seed)
  first = 0.1 + 0.1 * rng.float()
  roots = [first, first + 1e-3, 0.5 + 0.1 * rng.float(), 0.7 + 0.6 * rng.float()]
  var slope = Polynomial { terms: [10.0.pow(F64(rng.between(-290, 307)))] }
  for root in roots {
    slope = Polynomial { terms: [0.0] + slope.terms }.plus(slope.scaled(-root))
  }

  found = slope.integral(0.0, 1.0).turning_points()
  expect found.size == roots.count(root => root < 1.0)
  for i, share in found { expect (share - roots[i]).abs() < 1e-11 }
}

test "a line has no turning points, however many terms it's written with" {
  expect Polynomial { terms: [1.0, each(-2.0, 0.0, 2.0), 0.0, 0.0, 0.0] }.turning_points()
    .is_empty()
}
