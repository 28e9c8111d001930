// The loads along one member, in its own axes, and the forces that they cause while it can't move.
import ./force { EndForces, Force }
import ./model { Hinges }

internal data MemberLoads { points: List<Point> = [], spreads: List<Spread> = [] }

// `at`, `from` and `to` are distances from the member's start.
internal data Point { at: F64, force: Force }

// A force for each unit of length, which changes evenly from `first` to `last`.
internal data Spread { from: F64, to: F64, first: Force, last: Force }

fn Spread.intensity(self, at: F64) -> Force {
  @first + (@last - @first) * ((at - @from) / (@to - @from))
}

// Three point loads that can stand in for a part of this one (Gauss-Legendre quadrature). That's
// exact here, since no effect of a point load is more than a cubic in its position.
fn Spread.as_points(self, from: F64, to: F64) -> List<Point> {
  if to <= from { return [] }
  half = (to - from) / 2.0
  outer = (3.0 / 5.0).sqrt()
  [(-outer, 5.0 / 9.0), (0.0, 8.0 / 9.0), (outer, 5.0 / 9.0)].map(((offset, weight)) => {
    at = from + half * (1.0 + offset)
    Point { at, force: @intensity(at) * (half * weight) }
  })
}

// Point loads that stand in for whatever is distributed between two places.
internal fn MemberLoads.spreads_between(self, from: F64, to: F64) -> List<Point> {
  @spreads.flat_map(spread => spread.as_points(max(from, spread.from), min(to, spread.to)))
}

// Point loads that stand in for all of the loads.
internal fn MemberLoads.as_points(self, length: F64) -> List<Point> {
  @points + @spreads_between(0.0, length)
}

// The member's ends and each place where its load changes abruptly, in order.
internal fn MemberLoads.breaks(self, length: F64) -> List<F64> {
  var places: List<F64> = [0.0, length]
  for point in @points { places.push(point.at) }
  for spread in @spreads { places.extend([spread.from, spread.to]) }
  places.sort()
  places.dedup()
  places
}

internal fn MemberLoads.is_empty(self) -> Bool { @points.is_empty() and @spreads.is_empty() }

internal fn MemberLoads.has_point_at(self, at: F64) -> Bool { @points.any(point => point.at == at) }

// The whole distributed load at each end of the stretch between two neighboring breaks.
internal fn MemberLoads.intensities(self, from: F64, to: F64) -> (Force, Force) {
  var first = Force {}, last = Force {}
  for spread in @spreads {
    if spread.from <= from and to <= spread.to {
      first += spread.intensity(from)
      last += spread.intensity(to)
    }
  }

  (first, last)
}

// What the joints exert on the member while they're locked (the fixed-end forces).
internal fn MemberLoads.locked_forces(self, length: F64, hinges: Hinges) -> EndForces {
  var forces = EndForces {}
  for point in @as_points(length) { forces += point.locked_forces(length, hinges) }

  forces
}

internal fn Point.locked_forces(self, length: F64, hinges: Hinges) -> EndForces {
  Force { fx, fy, moment } = @force
  before = @at / length
  after = 1.0 - before
  (start_moment, end_moment) = release(
    hinges,
    -fy * length * before * after * after - moment * after * (1.0 - 3.0 * before),
    fy * length * before * before * after - moment * before * (1.0 - 3.0 * after),
  )

  end_shear = -fy * before - (moment + start_moment + end_moment) / length
  EndForces {
    start: Force { fx: -fx * after, fy: -fy - end_shear, moment: start_moment },
    end: Force { fx: -fx * before, fy: end_shear, moment: end_moment },
  }
}

// Turns the end moments of a member without hinges into those of one that has them. Letting go of
// one end carries half of its moment over to the other.
fn release(hinges: Hinges, start: F64, end: F64) -> (F64, F64) {
  claim not hinges.at_start or result.0 == 0.0
  claim not hinges.at_end or result.1 == 0.0

  match hinges {
    :neither => (start, end)
    :start => (0.0, end - start / 2.0)
    :end => (start - end / 2.0, 0.0)
    :both => (0.0, 0.0)
  }
}
