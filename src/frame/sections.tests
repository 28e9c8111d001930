import ./model { DistributedLoad, LoadCase, Model, PointLoad }
import ./samples { beam, fixed, pin, roller }
import ./solving { respond }

fn loaded(frame: Model, points: [PointLoad], spreads: [DistributedLoad]) -> MemberForces {
  case = LoadCase { name: "load", point_loads: points, distributed_loads: spreads }
  respond(frame, case).members[0]
}

// Writes each section as "at: axial shear moment".
fn listed(sections: [Section]) -> List<Text> {
  sections.map(s => "{short(s.at)}: {short(s.axial)} {short(s.shear)} {short(s.moment)}")
}

fn short(value: F64) -> F64 { value.round_to(6) + 0.0 }

fn simple_beam() -> Model { beam(6.0, [pin("A"), roller("B")]) }

test "a uniform load's moment peaks where the shear is zero" {
  load = DistributedLoad { member: "AB", wy: -2.0 }
  expect listed(loaded(beam(8.0, [fixed("A"), fixed("B")], :end), [], [load]).sections())
    == ["0: 0 10 -16", "5: 0 0 9", "8: 0 -6 0"]
  expect listed(loaded(simple_beam(), [], [load]).sections(divisions: 4))
    == ["0: 0 6 0", "1.5: 0 3 6.75", "3: 0 0 9", "4.5: 0 -3 6.75", "6: 0 -6 0"]
}

test "a triangular load's moment peaks at the length over √3" {
  forces = loaded(simple_beam(), [], [DistributedLoad { member: "AB", wy_end: -3.0 }])
  expect listed(forces.sections()) == ["0: 0 3 0", "3.464102: 0 0 6.928203", "6: 0 -6 0"]
}

test "the forces jump at a point load" {
  load = PointLoad { member: "AB", at: 4.0, fx: 5.0, fy: -9.0, moment: 6.0 }
  forces = loaded(simple_beam(), [load], [])
  expect listed(forces.sections()) == ["0: 5 4 0", "4: 5 4 16", "4: 0 -5 10", "6: 0 -5 0"]
  expect forces.section(4.0, :after) == forces.sections()[2]
  expect forces.section(each(-0.1, 6.1, F64.nan())) is none
}

test "a moment on a member's hinged tip bends the member, and the hinge carries none of it" {
  frame = beam(6.0, [fixed("A"), fixed("B")], :both)
  forces = loaded(frame, [PointLoad { member: "AB", at: 6.0, moment: 12.0 }], [])
  expect listed(forces.sections()) == ["0: 0 2 0", "6: 0 2 12", "6: 0 2 0"]
}

type Place = Int where 0 <= it <= 6
type Amount = Int where -9 <= it <= 9

test "no force anywhere is outside those of the listed sections" (
  hinges: Hinges,
  points: List<(Place, [Amount; 3])>,
  spreads: List<(Place, Place, [Amount; 4])>,
) {
  forces = loaded(
    beam(6.0, [fixed("A"), fixed("B")], hinges),
    points.map(((at, f)) => {
      PointLoad { member: "AB", at: F64(at), fx: F64(f[0]), fy: F64(f[1]), moment: F64(f[2]) }
    }),
    spreads.filter(((a, b, _)) => a != b).map(((a, b, w)) => DistributedLoad {
      member: "AB",
      from: F64(min(a, b)),
      to: F64(max(a, b)),
      wx: F64(w[0]),
      wy: F64(w[1]),
      wx_end: F64(w[2]),
      wy_end: F64(w[3]),
    }),
  )

  sections = forces.sections()
  expect sections.map(section => section.at).is_sorted()
  for step in 0..=120 {
    found = forces.section(F64(step) / 20.0) else panic("it's on the member")
    expect is_within(found.axial, sections.map(section => section.axial))
    expect is_within(found.shear, sections.map(section => section.shear))
    expect is_within(found.moment, sections.map(section => section.moment))
  }
}

fn is_within(value: F64, values: [F64]) -> Bool {
  values.any(low => low <= value + 1e-9) and values.any(high => high >= value - 1e-9)
}
