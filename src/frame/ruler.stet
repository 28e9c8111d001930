// The rules for distances along a member: where one that's given is placed, and which places are
// too close to be listed apart.

// A distance that's within this share of the length from an end counts as that end.
const end_share = 1e-9

// However coarse the coordinates, no distance is moved to the far end from further in than this.
const deepest_share = 1e-3

// Places that were worked out, as a peak is, are the same if they're closer than this share of the
// distance that was searched for them.
const gap_share = 1e-7

// A member's length, and how far that may be from the one that its coordinates give as written.
// Distances are measured from the start, so the rounding casts no doubt on that end.
internal data Ruler { length: F64, rounding: F64 }

// Returns where this distance is on the member, or none if it's off it.
internal fn Ruler.place(self, distance: F64) -> F64? {
  // The limits are written out, so that a change to the constants can't loosen these with the code.
  // Every distance that may be on the member is accepted, and none that's clearly off it.
  claim if 0.0 <= distance <= @length { result is not none }
  claim if @length > 0.0
      and @rounding >= 0.0
      and distance >= 0.0
      and distance - @length <= @rounding {
    result is not none
  }

  claim if 0.0 < @length <= F64.max_value() and @rounding >= 0.0 and result is some(at) {
    0.0 <= at <= @length
      and (at == distance
        or (at == 0.0 and distance.abs() <= 1e-9 * @length)
        or (at == @length and (distance - @length).abs() <= 1e-9 * @length + @rounding))
  }

  // However coarse the coordinates, no load is moved to the tip from well within the member.
  claim if @length > 0.0 and result == @length { @length - distance <= 1e-3 * @length }

  if distance.abs() <= @end_margin() { return 0.0 }
  if @is_at_far_end(distance) { return @length }
  if 0.0 < distance <= @length { distance } else { none }
}

// The same, for where a distributed load begins. If all of the load is within the rounding of the
// far end, it would be left with no width, so it begins as far before that end as it's wide.
internal fn Ruler.place_start(self, from: F64, to: F64?) -> F64? {
  if @is_at_far_end(from) and to is some(written) {
    width = min(written, @length + @rounding) - from
    if @end_margin() < width <= @length { return @length - width }
  }

  @place(from)
}

fn Ruler.end_margin(self) -> F64 { end_share * @length }

fn Ruler.is_at_far_end(self, distance: F64) -> Bool {
  (distance - @length).abs() <= @end_margin() + @rounding
    and @length - distance <= deepest_share * @length
}

// The places that cut the member into this many equal parts, without its ends.
internal fn Ruler.divisions(self, count: Int) -> List<F64> {
  require count >= 1

  List.filled_by(count - 1, i => @length * F64(i + 1) / F64(count))
}

// Whether a division is between two breaks in the loads, and on neither. Breaks are where they were
// written, but a division moves with the length's rounding. This only matters to the forces, since
// the movements have no rows at breaks.
internal fn Ruler.is_clear_between(self, division: F64, from: F64, to: F64) -> Bool {
  from + @rounding < division < to - @rounding
}

// Whether two places are far enough apart to have a row each among the member's movements. Those
// have one peak for the whole member, so this goes by its whole length.
internal fn Ruler.are_apart(self, a: F64, b: F64) -> Bool { (a - b).abs() > gap_share * @length }

// The places that are between two neighboring breaks, in order, without any that's too close to
// the one before or to a break. This goes by the distance between the breaks, so that a narrow load
// keeps its own peaks.
internal fn apart(places: [F64], from: F64, to: F64) -> List<F64> {
  gap = gap_share * (to - from)
  var kept = List<F64>()
  for at in places.sorted() {
    if (kept.last() else from) + gap < at < to - gap { kept.push(at) }
  }

  kept
}
