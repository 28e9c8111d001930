// The forces within a member, at any point along it.
import ./force { EndForces, Force }
import ./member_loads { MemberLoads }
import ./model { Hinges }
import ./polynomial { Polynomial }
import ./ruler { Ruler, apart }
import ./structure { Bar }

// The forces where a member is cut, `at` from its start. Seen with the start on the left, tension
// is positive, so is a moment that makes the member sag, and the shear is the moment's slope.
pub data Section { at: F64, axial: F64, shear: F64, moment: F64 }

// The forces jump at a point load, so a cut there is on one side of it.
pub type Side = before | after

pub type MemberForces {
  pub readonly name: Text,
  pub readonly hinges: Hinges,
  pub readonly start: Section,  // at the joint, and so outside any load that's on the member's tip
  pub readonly end: Section,
  internal readonly loads: MemberLoads,
  ruler: Ruler,
}
  // A hinge never carries a bending moment.
  claim not @hinges.at_start or @start.moment == 0.0
  claim not @hinges.at_end or @end.moment == 0.0

internal fn MemberForces.new(bar: Bar, ends: EndForces, take loads: MemberLoads) -> MemberForces {
  claim result.hinges == bar.hinges

  // Subtracting from zero, unlike negating, never gives a -0.
  EndForces { start, end } = ends
  start_moment = if bar.hinges.at_start { 0.0 } else { 0.0 - start.moment }
  end_moment = if bar.hinges.at_end { 0.0 } else { end.moment }
  MemberForces {
    name: bar.name,
    hinges: bar.hinges,
    start: Section { at: 0.0, axial: 0.0 - start.fx, shear: start.fy, moment: start_moment },
    end: Section { at: bar.length(), axial: end.fx, shear: 0.0 - end.fy, moment: end_moment },
    loads,
    ruler: bar.ruler,
  }
}

pub fn MemberForces.length(self) -> F64 { @ruler.length }

// Returns the forces at this distance from the start, or none if that isn't on the member.
pub fn MemberForces.section(self, at: F64, side: Side = :before) -> Section? {
  @cut(try @ruler.place(at), side)
}

// Works in from the nearer end, so that the moment at a hinge picks up no rounding.
fn MemberForces.cut(self, at: F64, side: Side) -> Section {
  is_from_start = at <= @length() / 2.0
  (base, sign) = if is_from_start { (@start, 1.0) } else { (@end, -1.0) }
  var passed = @loads.spreads_between(min(base.at, at), max(base.at, at))
  for point in @loads.points {
    is_before_cut = point.at < at or (point.at == at and side is :after)
    if is_before_cut == is_from_start { passed.push(point) }
  }

  var total = Force {}  // with its moment about the cut
  for point in passed {
    total += point.force
    total.moment += (point.at - at) * point.force.fy
  }

  Section {
    at,
    axial: base.axial - sign * total.fx,
    shear: base.shear + sign * total.fy,
    moment: base.moment + base.shear * (at - base.at) - sign * total.moment,
  }
}

// Returns the sections that describe the member, in order: its ends, both sides of each point load,
// the ends of each distributed load, and every peak between those. So the greatest and least of
// each force are among them. `divisions` adds the points that cut it into that many equal parts.
pub fn MemberForces.sections(self, divisions: Int = 1) -> List<Section> {
  require divisions >= 1

  claim result.size >= 2
  claim not @hinges.at_start or result[0].moment == 0.0
  claim not @hinges.at_end or result[result.size - 1].moment == 0.0

  marks = @ruler.divisions(divisions)
  breaks = @loads.breaks(@length())
  var sections: List<Section> = [@start]
  for i in 1..breaks.size {
    (from, to) = (breaks[i - 1], breaks[i])
    if @loads.has_point_at(from) { sections.push(@cut(from, :after)) }
    var places = @peaks(from, to)
    places.extend(marks.filter(at => @ruler.is_clear_between(at, from, to)))
    for at in apart(places, from, to) { sections.push(@cut(at, :before)) }
    if to < @length() or @loads.has_point_at(to) { sections.push(@cut(to, :before)) }
  }

  sections.push(@end)
  sections
}

// The axial force and the moment between two neighboring breaks. Each is the line between its
// values there, plus what the distributed load adds.
internal fn MemberForces.between(self, from: F64, to: F64) -> (Polynomial, Polynomial) {
  (near, far) = (@cut(from, :after), @cut(to, :before))
  (first, last) = @loads.intensities(from, to)
  width = to - from
  pull = (last.fx - first.fx) * width / 2.0
  uniform = first.fy * width * width / 2.0
  growing = (last.fy - first.fy) * width * width / 6.0
  (
    Polynomial { terms: [near.axial, far.axial - near.axial + pull, -pull] },
    Polynomial {
      terms: [near.moment, far.moment - near.moment - uniform - growing, uniform, growing],
    },
  )
}

// Where a force's slope is zero, for the load that runs between two neighboring breaks.
fn MemberForces.peaks(self, from: F64, to: F64) -> List<F64> {
  (first, last) = @loads.intensities(from, to)
  change = last - first
  width = to - from
  shares = roots(0.0, change.fx, first.fx)
    + roots(0.0, change.fy, first.fy)
    + roots(change.fy * width / 2.0, first.fy * width, @cut(from, :after).shear)
  shares.map(share => from + share * width)
}

// The real roots of a t² + b t + c, by the form that stays accurate when a is nearly zero.
fn roots(a: F64, b: F64, c: F64) -> List<F64> {
  size = max(a.abs(), max(b.abs(), c.abs()))  // Dividing by this keeps the squares in range.
  discriminant = (b / size).powi(2) - 4.0 * (a / size) * (c / size)
  q = -(b + size * discriminant.sqrt().copysign(b)) / 2.0
  [q / a, c / q].filter(root => root.is_finite())
}
