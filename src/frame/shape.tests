import random
import ./drawn { draw_sound_model, position }
import ./model {
  Combination, DistributedLoad, Hinges, Joint, JointLoad, LoadCase, Member, Model, PointLoad,
}
import ./response { Inaccurate }
import ./samples { along, beam, ea, ei, fixed, pin, roller, two_bars }
import ./solving { respond, response_to }

fn shape_under(frame: Model, case: LoadCase) -> Shape {
  respond(frame, case).shape("AB") else panic("AB is missing")
}

const snow = DistributedLoad { member: "AB", wy: -2.0 }

fn Shape.expect_at(self, at: F64, x: F64, y: F64) {
  moved = @movement(at) else panic("it has no movement there")
  expect (moved.x - x).hypot(moved.y - y) <= 1e-10 * x.hypot(y) + 1e-13
}

test "a simple beam sags by the handbook's amount, with or without hinges" {
  shape = shape_under(beam(6.0, [pin("A"), roller("B")], each(Hinges.all)), along(snow))
  shape.expect_at(3.0, 0.0, -5.0 * 2.0 * 1296.0 / (384.0 * ei))
}

test "a load along a member stretches it between ends that can't move" {
  pull = DistributedLoad { member: "AB", wx: 3.0 }
  shape = shape_under(beam(4.0, [fixed("A"), fixed("B")]), along(pull))
  shape.expect_at(2.0, 3.0 * 16.0 / (8.0 * ea), 0.0)
}

test "there's no movement off the member, and no shape for an unknown one" {
  response = respond(beam(4.0, [fixed("A")]), along(snow))
  expect response.shape("AB")?.movement(each(-0.1, 4.1, F64.nan())) is none
  expect response.shape("AB")?.movement(4.0 + 1e-12)?.y == response.displacements[1].y
  expect response.shape("BA") is none
}

test "a member with no ei stays straight, until any load leaves only its ends known" {
  var model = two_bars((0.0, 0.0), (3.0, 4.0), (7.0, 0.0))
  model.members[0].ei = 0.0
  model.cases = [
    LoadCase { name: "hang", joint_loads: [JointLoad { joint: "B", fy: -10.0 }] },
    each(along(snow), LoadCase {
      name: "load",
      point_loads: [PointLoad { member: "AB", at: 0.0 }],
    }),
  ]

  factors: Map<Text, F64> = Map.of_pairs([("hang", 1.0), ("load", 0.0)])
  model.combinations = [Combination { name: "both", factors }]
  name = each("hang", "load", "both")
  response = response_to(name, model)
  (shape, tip) = (response.shape_of(0), response.displacements[1])
  shape.expect_at(0.0, 0.0, 0.0)
  shape.expect_at(5.0, tip.x, tip.y)
  if name == "hang" {
    shape.expect_at(1.0, tip.x / 5.0, tip.y / 5.0)
  } else {
    expect not shape.is_known() and shape.movement(1.0) is none
  }
}

test "a sag that overflows is refused, but only when it's asked for" {
  var model = Model { ..beam(600.0, [pin("A"), roller("B")], :both), cases: [along(snow)] }
  model.members[0].ei = 1e-305
  response = response_to("load", model)
  expect response.shape("AB") fails Inaccurate { name: "load" }
}

// Cuts a member at the new joint "cut". The part beyond it is the new member "rest".
fn Model.cut(edit self, index: Int, at: F64, length: F64) {
  whole = @members[index]
  (a, b) = (@joints[position(whole.start)], @joints[position(whole.end)])
  share = at / length
  @joints.push(Joint { name: "cut", x: a.x + share * (b.x - a.x), y: a.y + share * (b.y - a.y) })
  @members[index].end = "cut"
  @members[index].hinges = if whole.hinges.at_start { :start } else { :neither }
  hinges: Hinges = if whole.hinges.at_end { :end } else { :neither }
  @members.push(Member { ..whole, name: "rest", start: "cut", hinges })
  for edit case in @cases {
    for edit load in case.point_loads {
      if load.member == whole.name and load.at > at {
        load = PointLoad { ..load, member: "rest", at: load.at - at }
      }
    }

    case.distributed_loads = case.distributed_loads.flat_map(load => {
      if load.member == whole.name { cut_load(load, at, length) } else { [load] }
    })
  }
}

fn cut_load(load: DistributedLoad, at: F64, length: F64) -> List<DistributedLoad> {
  to = load.to else length
  if to <= at { return [load] }
  beyond = DistributedLoad { ..load, member: "rest", from: load.from - at, to: to - at }
  if load.from >= at { return [beyond] }

  share = (at - load.from) / (to - load.from)
  wx = load.wx + share * ((load.wx_end else load.wx) - load.wx)
  wy = load.wy + share * ((load.wy_end else load.wy) - load.wy)
  [
    DistributedLoad { ..load, to: at, wx_end: wx, wy_end: wy },
    DistributedLoad { ..beyond, from: 0.0, wx, wy },
  ]
}

test "a point on any member moves as a joint there would" (seed: u32) {
  var rng = random.new(seed), model = draw_sound_model(edit rng)
  name = ["dead", "both"][rng.below(2)]
  index = rng.below(model.members.size)
  shape = response_to(name, model).shape_of(index)
  at = shape.bar.length() * (0.01 + 0.98 * rng.float())

  model.cut(index, at, shape.bar.length())
  joint = response_to(name, model).displacement("cut") else panic("the joint is missing")
  shape.expect_at(at, joint.x, joint.y)
}

fn places(shape: Shape, divisions: Int) -> List<Text> {
  shape.movements(divisions).map(moved => moved.at.to_fixed(5).without_trailing_zeros())
}

fn simple_beam_under(loads: [PointLoad]) -> Shape {
  shape_under(beam(6.0, [pin("A"), roller("B")]), LoadCase { name: "load", point_loads: loads })
}

test "the ends, the divisions and the largest deflection are listed in order, without repeats" {
  off_center = simple_beam_under([PointLoad { member: "AB", at: 1.0, fy: -20.0 }])
  expect places(off_center, 3) == ["0", "2", "2.58435", "4", "6"]
  central = simple_beam_under([PointLoad { member: "AB", at: 3.0, fy: -20.0 }])
  expect places(central, each(1, 2)) == ["0", "3", "6"]
  uniform = shape_under(beam(0.7, [pin("A"), roller("B")]), along(snow))
  expect uniform.movements(2).map(moved => moved.at) == [0.0, 0.35, 0.7]
}

test "of two equal peaks, the first is listed" {
  twist = PointLoad { member: "AB", at: 3.0, moment: each(60.0, -60.0, 0.7) }
  expect places(simple_beam_under([twist]), 1) == ["0", "1.73205", "6"]
}

test "a load that's just short of the peak isn't taken for it" {
  loads = [PointLoad { member: "AB", at: 3.0, fy: -20.0 }, PointLoad { member: "AB", at: 2.99995 }]
  expect places(simple_beam_under(loads), 1) == ["0", "3", "6"]
}

test "an overhang with no load on it lists no peak, on any frame" (seed: u32) {
  var rng = random.new(seed), model = draw_sound_model(edit rng)
  root = model.members.first_where(member => not member.hinges.at_start)?.start else return
  model.joints.push(Joint { name: "tip", x: 4.0 + rng.float(), y: 7.0 * rng.float() })
  model.members.push(Member { name: "arm", start: root, end: "tip", ea, ei })
  expect response_to("both", model).shape("arm")?.movements().size == 2
}

test "no point of any member is further from the line between its ends than those listed" (
  seed: u32,
) {
  var rng = random.new(seed)
  for shape in response_to("both", draw_sound_model(edit rng)).shapes() {
    listed = shape.movements()
    expect listed.size <= 3
    expect shape.movements(200).all(point => shape.sag(point) <= shape.sag(listed[1]) + 1e-11)
  }
}

fn Shape.sag(self, point: PointMovement) -> F64 {
  share = point.at / @bar.length()
  x = point.x - @start.x - share * (@end.x - @start.x)
  y = point.y - @start.y - share * (@end.y - @start.y)
  (@bar.cos * y - @bar.sin * x).abs()
}
