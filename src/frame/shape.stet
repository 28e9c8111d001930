// How a member has moved, at any point along it.
//
// A point moves with the line between the member's ends, plus an offset that comes from the forces
// within the member. The two are kept apart, so that a huge movement can't swamp an ordinary sag.
import ./polynomial { Polynomial }
import ./sections { MemberForces }
import ./span { SpanLoads, place_on }
import ./structure { Bar }

// The movement, in the frame's axes, of the point that's `at` from a member's start.
pub data PointMovement { at: F64, x: F64, y: F64 }

pub type Shape {
  bar: Bar,
  start: PointMovement,
  end: PointMovement,
  pieces: List<Piece>,  // in order. It's empty if only the ends' movements are known
}

// The offsets between two neighboring breaks in the loads, in the member's own axes.
data Piece { from: F64, to: F64, along: Polynomial, across: Polynomial }

// Without a bending stiffness, there's no telling how far a load bends a member.
internal fn has_known_shape(bar: Bar, loads: SpanLoads) -> Bool { bar.ei > 0.0 or loads.is_empty() }

internal fn Shape.new(
  take bar: Bar,
  forces: MemberForces,
  start: PointMovement,
  end: PointMovement,
) -> Shape {
  pieces = if has_known_shape(bar, forces.loads) { pieces_of(bar, forces) } else { [] }
  Shape { bar, start, end, pieces }
}

// Adds up the strain and the curvature from the member's start. That needs no joint's rotation, so
// a hinge is no special case.
fn pieces_of(bar: Bar, forces: MemberForces) -> List<Piece> {
  breaks = forces.loads.breaks(bar.length)
  var pieces = List<Piece>(), stretch = 0.0, slope = 0.0, bend = 0.0
  for i in 1..breaks.size {
    (from, to) = (breaks[i - 1], breaks[i])
    (axial, moment) = forces.between(from, to)
    curvature = if bar.ei > 0.0 { moment.scaled(1.0 / bar.ei) } else { Polynomial {} }
    slopes = curvature.integral(slope, to - from)
    across = slopes.integral(bend, to - from)
    along = axial.scaled(1.0 / bar.ea).integral(stretch, to - from)
    (stretch, slope, bend) = (along.value(1.0), slopes.value(1.0), across.value(1.0))
    pieces.push(Piece { from, to, along, across })
  }

  // What that comes to at the far end is already in the line between the ends.
  for edit piece in pieces {
    share = Polynomial.line(piece.from / bar.length, piece.to / bar.length)
    piece.along = piece.along.plus(share.scaled(-stretch))
    piece.across = piece.across.plus(share.scaled(-bend))
  }

  pieces
}

pub fn Shape.name(self) -> Str { @bar.name }

// Whether the movements between the ends are known. They aren't for a loaded member with no `ei`.
pub fn Shape.is_known(self) -> Bool { not @pieces.is_empty() }

internal fn Shape.is_finite(self) -> Bool {
  ends = [@start.x, @start.y, @end.x, @end.y].map(part => part.abs())
  @pieces.all(piece => {
    ends.all(size => (size + piece.along.bound() + piece.across.bound()).is_finite())
  })
}

// Returns the movement at this distance from the start, or none if that isn't on the member, or its
// movement isn't known.
pub fn Shape.movement(self, at: F64) -> PointMovement? {
  place = try place_on(@bar.length, at)
  if place == 0.0 { return @start }
  if place == @bar.length { return @end }
  if @is_known() { @inside(place) } else { none }
}

fn Shape.inside(self, at: F64) -> PointMovement {
  piece = @pieces[@pieces.partition_point(piece => piece.to < at)]
  within = (at - piece.from) / (piece.to - piece.from)
  (along, across) = (piece.along.value(within), piece.across.value(within))
  share = at / @bar.length
  PointMovement {
    at,
    x: interpolate(@start.x, @end.x, share) + (@bar.cos * along - @bar.sin * across),
    y: interpolate(@start.y, @end.y, share) + (@bar.sin * along + @bar.cos * across),
  }
}

fn interpolate(first: F64, last: F64, share: F64) -> F64 { first * (1.0 - share) + last * share }
