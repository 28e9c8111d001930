// Loads on brackets whose coordinates are rounded, as they are far from the origin.
import random { Rng }
import ./mistakes { InvalidModel }
import ./model { DistributedLoad, LoadCase, Model, PointLoad }
import ./samples { along, at_point, beam, fixed, joints_at, steel_frame }
import ./solving { expect_near, reaction_at, respond }

test "a load at the tip is accepted, though rounding has shortened the member" {
  frame = Model { ..beam(1.0, [fixed("A")]), joints: joints_at([(0.1, 0.0), (0.3, 0.0)]) }
  load = at_point(PointLoad { member: "AB", at: 0.2, fy: -5.0 })
  expect_near(reaction_at(respond(frame, load), "A"), [0.0, 5.0, 1.0])
}

fn bracket(from: F64, to: F64) -> Model {
  steel_frame([(from, 0.0), (to, 0.0)], ["AB"], [fixed("A")])
}

test "at a map's coordinates, a load on a bracket's tip is accepted, and one beyond it isn't" {
  frame = bracket(5412345.2, 5412345.6)
  point = PointLoad { member: "AB", at: 0.4, fy: -1.0 }
  (case, wanted): (LoadCase, List<F64>) = each(
    (at_point(point), [0.0, 1.0, 0.4]),
    (along(DistributedLoad { member: "AB", wy: -10.0, to: 0.4 }), [0.0, 4.0, 0.8]),
  )

  expect reaction_at(respond(frame, case), "A").map(value => value.round_to(7)) == wanted
  expect respond(frame, at_point(PointLoad { ..point, at: 0.400001 })) fails InvalidModel { .. }
}

test "at a map's coordinates, a load on a bracket's tip gives it no third row" {
  load = at_point(PointLoad { member: "AB", at: 0.3, fy: -1.0 })
  sections = respond(bracket(5412345.1, 5412345.4), load).members[0].sections()
  expect sections.map(it => (it.at.round_to(7), it.shear.round_to(7)))
    == [(0.0, 1.0), (0.3, 1.0), (0.3, 0.0)]
}

// One bracket on the origin and far from it, written in whole millimeters. `length` is as it's
// written, and `farthest` is about the size of the far one's coordinates.
data Brackets { near: Model, far: Model, length: F64, farthest: F64 }

fn meters(millimeters: F64) -> F64 { millimeters / 1000.0 }

fn draw_brackets(edit rng: Rng) -> Brackets {
  triangles = [(1.0, 0.0, 1.0), (0.0, 1.0, 1.0), (3.0, 4.0, 5.0), (12.0, -5.0, 13.0)]
  (run, rise, length) = triangles[rng.below(4)]
  scale = 10.0.pow(1.0 + 2.0 * rng.float()).round().copysign(rng.float() - 0.5)
  x = 10.0.pow(6.0 + 6.0 * rng.float()).round().copysign(rng.float() - 0.5)
  y = 10.0.pow(6.0 + 6.0 * rng.float()).round().copysign(rng.float() - 0.5)
  [near, far] = [(0.0, 0.0), (x, y)].map(((across, up)) => {
    tip = (meters(across + scale * run), meters(up + scale * rise))
    steel_frame([(meters(across), meters(up)), tip], ["AB"], [fixed("A")])
  }) else panic("there are two")

  Brackets { near, far, length: meters(length * scale.abs()), farthest: meters(x.hypot(y)) }
}

// Unit loads across the bracket, at these places and over these stretches.
fn across(places: [F64], stretches: [(F64, F64)]) -> LoadCase {
  LoadCase {
    name: "load",
    point_loads: places.map(at => PointLoad { member: "AB", at, fy: -1.0, axes: :local }),
    distributed_loads: stretches.map(((from, to)) => {
      DistributedLoad { member: "AB", from, to, wy: -1.0, axes: :local }
    }),
  }
}

test "loads on a bracket give the same rows wherever it stands" (seed: u32) {
  var rng = random.new(seed)
  Brackets { near, far, length, .. } = draw_brackets(edit rng)
  case = across([0.0, length / 2.0, length], [(0.0, length)])
  (found, wanted) = (respond(far, case), respond(near, case))

  rows = found.members[0].sections(4)
  expect rows.size == wanted.members[0].sections(4).size
  for i, row in wanted.members[0].sections(4) {
    expect (rows[i].at - row.at).abs() < 1e-6 and (rows[i].shear - row.shear).abs() < 1e-6
    expect (rows[i].moment - row.moment).abs() < 1e-5
  }

  // The library finds the tip by its written distance too.
  shape = found.shapes()[0]
  expect found.members[0].section(length, :after) == found.members[0].end
  expect shape.movement(length) == shape.movements().last()
}

test "a narrow strip of load at a bracket's tip is accepted wherever it stands" (seed: u32) {
  var rng = random.new(seed)
  Brackets { far, length, .. } = draw_brackets(edit rng)
  width = length * 10.0.pow(-8.5 + 4.0 * rng.float())
  shear = respond(far, across([], [(length - width, length)])).members[0].start.shear
  expect 0.0 < shear < 3.0 * width
}

test "a load that's off a bracket by more than rounding is refused wherever it stands" (seed: u32) {
  var rng = random.new(seed)
  Brackets { far, length, farthest, .. } = draw_brackets(edit rng)
  for at in [-2e-9 * length, length + 2e-9 * length + 1e-15 * farthest] {
    expect respond(far, across([at], [])) fails InvalidModel { mistake: :off_member(_, _, _), .. }
  }

  expect respond(far, across([], [(length, length)])) fails InvalidModel {
    mistake: :backward_load(_),
    ..,
  }
}
