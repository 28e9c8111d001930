// How a member has moved, at any point along it.
//
// A point moves with the line between the member's ends, plus an offset that comes from the forces
// within the member. The two are kept apart, so that a huge movement can't swamp an ordinary sag.
import ./member_loads { MemberLoads }
import ./noise { OffsetNoise }
import ./peaks { Deflection, Peak, first_largest }
import ./polynomial { Polynomial }
import ./ruler { apart }
import ./sections { MemberForces }
import ./structure { Bar }

// The movement, in the frame's axes, of the point that's `at` from a member's start. A part that's
// no larger than its noise may be nothing but rounding, and is best shown as zero.
pub data PointMovement { at: F64, x: F64, y: F64, x_noise: F64, y_noise: F64 }

pub type Shape {
  bar: Bar,
  start: PointMovement,
  end: PointMovement,
  pieces: List<Piece>,  // in order. It's empty if only the ends' movements are known
  noise: OffsetNoise,
}

// The offsets between two neighboring breaks in the loads, in the member's own axes.
data Piece { from: F64, to: F64, along: Polynomial, across: Polynomial }

// Without a bending stiffness, there's no telling how far a load bends a member.
internal fn has_known_shape(bar: Bar, loads: MemberLoads) -> Bool {
  bar.ei > 0.0 or loads.is_empty()
}

internal fn Shape.new(
  take bar: Bar,
  forces: MemberForces,
  start: PointMovement,
  end: PointMovement,
  noise: OffsetNoise,
) -> Shape {
  pieces = if has_known_shape(bar, forces.loads) { pieces_of(bar, forces) } else { [] }
  Shape { bar, start, end, pieces, noise }
}

// Adds up the strain and the curvature from the member's start. That needs no joint's rotation, so
// a hinge is no special case.
fn pieces_of(bar: Bar, forces: MemberForces) -> List<Piece> {
  breaks = forces.loads.breaks(bar.length())
  var pieces = List<Piece>(), stretch = 0.0, slope = 0.0, bend = 0.0
  for i in 1..breaks.size {
    (from, to) = (breaks[i - 1], breaks[i])
    (axial, moment) = forces.between(from, to)
    curvature = if bar.ei > 0.0 { moment.scaled(1.0 / bar.ei) } else { Polynomial {} }
    slopes = curvature.integral(slope, to - from)
    across = slopes.integral(bend, to - from)
    along = axial.scaled(1.0 / bar.ea).integral(stretch, to - from)
    (stretch, slope, bend) = (along.value(1.0), slopes.value(1.0), across.value(1.0))
    pieces.push(Piece { from, to, along, across })
  }

  // What that comes to at the far end is already in the line between the ends.
  for edit piece in pieces {
    share = Polynomial.line(piece.from / bar.length(), piece.to / bar.length())
    piece.along = piece.along.plus(share.scaled(-stretch))
    piece.across = piece.across.plus(share.scaled(-bend))
  }

  pieces
}

pub fn Shape.name(self) -> Str { @bar.name }

// Whether the movements between the ends are known. They aren't for a loaded member with no `ei`.
pub fn Shape.is_known(self) -> Bool { not @pieces.is_empty() }

internal fn Shape.is_finite(self) -> Bool {
  ends = [@start.x, @start.y, @end.x, @end.y].map(part => part.abs())
  @pieces.all(piece => {
    ends.all(size => (size + piece.along.bound() + piece.across.bound()).is_finite())
  })
}

// Returns the movement at this distance from the start, or none if that isn't on the member, or its
// movement isn't known.
pub fn Shape.movement(self, at: F64) -> PointMovement? {
  place = try @bar.ruler.place(at)
  if place == 0.0 { return @start }
  if place == @bar.length() { return @end }
  if @is_known() { @inside(place) } else { none }
}

// Returns the movements that describe the member, in order: those of its ends, and of its largest
// deflection from the line between them. `divisions` adds the points that cut it into that many
// equal parts.
pub fn Shape.movements(self, divisions: Int = 1) -> List<PointMovement> {
  require divisions >= 1

  if not @is_known() { return [@start, @end] }
  var places = @bar.ruler.divisions(divisions)
  peaks = @peaks(Gauge {})
  if not peaks.all(peak => peak.deflection.may_be_rounding()) {
    worst = peaks[first_largest(peaks.map(peak => peak.deflection.value.abs()))].at
    if places.all(at => @bar.ruler.are_apart(at, worst)) { places.push(worst) }
  }

  [@start] + places.sorted().map(at => @inside(at)) + [@end]
}

fn Shape.inside(self, at: F64) -> PointMovement {
  (along, across) = @offset(at)
  (share, noise) = (at / @bar.length(), @noise_at(at))
  (cos, sin) = (@bar.cos, @bar.sin)
  PointMovement {
    at,
    x: interpolate(@start.x, @end.x, share) + (cos * along - sin * across),
    y: interpolate(@start.y, @end.y, share) + (sin * along + cos * across),
    x_noise: interpolate(@start.x_noise, @end.x_noise, share) + noise.weighted(cos, sin),
    y_noise: interpolate(@start.y_noise, @end.y_noise, share) + noise.weighted(sin, cos),
  }
}

// How far a point is from its place on the line between the ends, along the member and across it.
fn Shape.offset(self, at: F64) -> (F64, F64) {
  piece = @pieces[@pieces.partition_point(piece => piece.to < at)]
  share = (at - piece.from) / (piece.to - piece.from)
  (piece.along.value(share), piece.across.value(share))
}

// Like the offset, its noise dies away at the ends.
fn Shape.noise_at(self, at: F64) -> OffsetNoise {
  share = at / @bar.length()
  @noise * (4.0 * share * (1.0 - share))
}

// How a span measures one of its members: by the deflections of the member's ends, and by its
// direction from the span's line. Left as it is, it takes the member itself as the span.
internal data Gauge {
  start: Deflection = Deflection {},
  end: Deflection = Deflection {},
  cos: F64 = 1.0,
  sin: F64 = 0.0,
}

// The member's ends and each place between them where the deflection may be largest, in order.
internal fn Shape.peaks(self, gauge: Gauge) -> List<Peak> {
  require @is_known()

  member = @bar.name
  var points = @turns(gauge).map(at => Peak { member, at, deflection: @deflection(gauge, at) })
  points.push(Peak { member, at: @bar.length(), deflection: gauge.end })

  // A break on the way up to a peak is left out, since one that's very near would tie with it.
  var peaks: List<Peak> = [Peak { member, at: 0.0, deflection: gauge.start }]
  for i in 0..points.size - 1 {
    before = if i == 0 { gauge.start } else { points[i - 1].deflection }
    here = points[i].deflection
    if not here.rises_to(before) and not here.rises_to(points[i + 1].deflection) {
      peaks.push(points[i])
    }
  }

  peaks + points.last_items(1)
}

// The turning points, and the breaks between the ends. From one to the next, the deflection only
// rises or only falls.
fn Shape.turns(self, gauge: Gauge) -> List<F64> {
  var places = List<F64>()
  for piece in @pieces {
    Piece { from, to, along, across } = piece
    rise = (gauge.end.value - gauge.start.value) * ((to - from) / @bar.length())
    curve = across.scaled(gauge.cos).plus(along.scaled(gauge.sin)).plus(Polynomial.line(0.0, rise))
    if from > 0.0 { places.push(from) }
    places += apart(curve.turning_points().map(share => interpolate(from, to, share)), from, to)
  }

  places
}

fn Shape.deflection(self, gauge: Gauge, at: F64) -> Deflection {
  (along, across) = @offset(at)
  share = at / @bar.length()
  Gauge { start, end, cos, sin } = gauge
  Deflection {
    value: interpolate(start.value, end.value, share) + (sin * along + cos * across),
    noise: interpolate(start.noise, end.noise, share) + @noise_at(at).weighted(sin, cos),
  }
}

fn interpolate(first: F64, last: F64, share: F64) -> F64 { first * (1.0 - share) + last * share }
