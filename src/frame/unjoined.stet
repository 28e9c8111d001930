// Finds a support that stands on a member without being joined to it. It would carry nothing, which
// is hardly ever what was meant.
import ./model { Joint }
import ./structure { Bar, Structure }

// Returns the first supported joint that's on a member though none reaches it, and its first such
// member.
internal fn first_unjoined(structure: Structure) -> (Size, Size)? {
  joints = structure.joints
  loose = List
    .filled_by(joints.size, at => Size(at))
    .filter(at => structure.is_supported(at) and not structure.is_reached[at])
  (by_x, by_y) = (loose.sorted_by(at => joints[at].x), loose.sorted_by(at => joints[at].y))

  var found = List<(Size, Size)>()
  for i, bar in structure.bars {
    // There may be thousands, so just those in the emptier of two strips around it are tried.
    (start, end) = (joints[bar.start], joints[bar.end])
    limit = clearance(bar, start)
    column = strip(by_x, start.x, end.x, 2.0 * limit, at => joints[at].x)
    row = strip(by_y, start.y, end.y, 2.0 * limit, at => joints[at].y)
    near = if column.size < row.size { column } else { row }
    if near.filter(at => distance_to(bar, start, joints[at]) <= limit).min() is some(joint) {
      found.push((joint, i))
    }
  }

  found.min()
}

// A thousandth of the member's length, plus what rounding may add to a distance of just that much.
fn clearance(bar: Bar, start: Joint) -> F64 {
  bar.length() / 1000.0 + 4.0 * F64.epsilon() * max(bar.length(), max(start.x.abs(), start.y.abs()))
}

// Of joints that are sorted by one coordinate, those where it's within a margin of a to b.
fn strip(sorted: [Size], a: F64, b: F64, margin: F64, coordinate: fn(Size) -> F64) -> [Size] {
  rest = sorted[sorted.partition_point(at => coordinate(at) < min(a, b) - margin)..]
  rest[..rest.partition_point(at => coordinate(at) <= max(a, b) + margin)]
}

// How far a joint is from the nearest point of a member.
fn distance_to(bar: Bar, start: Joint, joint: Joint) -> F64 {
  (x, y) = (joint.x - start.x, joint.y - start.y)
  along = (x * bar.cos + y * bar.sin).clamp(0.0, bar.length())
  (x - along * bar.cos).hypot(y - along * bar.sin)
}
