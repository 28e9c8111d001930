// Members that are too short for their frame, and ones that are only just long enough.
import random
import ./analysis { analyze }
import ./drawn { draw_sound_frame, position }
import ./mistakes { InvalidModel }
import ./model { Joint, JointLoad, Member, Model }
import ./samples { fixed, on_joint, pin, steel_frame }
import ./solving { complaint, movement_of, respond }

// Returns what's wrong with a frame that has these joints and members.
fn complaint_about(points: [(F64, F64)], members: [Str]) -> Text {
  complaint(steel_frame(points, members, []))
}

test "a member may be a millionth of the frame's width or height, and no shorter" {
  corner = each((100.0, 70.0), (70.0, 100.0), (70.0, -100.0))
  expect complaint_about([(0.0, 0.0), corner, (1e-4, 0.0)], ["AB", "AC"]) == "nothing"
  expect complaint_about([(0.0, 0.0), corner, (9.9e-5, 0.0)], ["AB", "AC"])
    == `member "AC": it's only 0.000099 long, `
      + "and the shortest that's allowed in this frame is 0.0001"
}

test "the first sliver is named, unless any member has no length at all" {
  points = [(0.0, 0.0), (1e-7, 0.0), (0.0, 1e-9), (4.0, 0.0), (4.0, 0.0)]
  expect complaint_about(points, ["AB", "AC", "AD"]).starts_with(`member "AB": it's only `)
  expect complaint_about(points, ["AB", "AD", "DE"])
    == `member "DE": its two ends are at the same point`
}

test "a frame that's wider than the largest float has no slivers for that" {
  expect complaint_about([(-1e308, 0.0), (0.0, 0.0), (1e308, 0.0)], ["AB", "BC"]) == "nothing"
}

// A mast that's 100 high in 100 members, with one more of this length down to its fixed foot.
fn mast(foot: F64) -> Model {
  joints = [Joint { name: "F", x: 0.0, y: -foot }]
    + List.filled_by(101, i => Joint { name: "N{i}", x: 0.0, y: F64(i) })
  members = List.filled_by(101, i => {
    (start, end) = (joints[i].name, joints[i + 1].name)
    Member { name: start + end, start, end, ea: 1e6, ei: 1e4 }
  })

  Model { joints, members, supports: [fixed("F")] }
}

// A portal that's 6 wide, whose beam has a joint E at this distance from its corner B.
fn split_portal(distance: F64) -> Model {
  points = [(0.0, 0.0), (0.0, 4.0), (6.0, 4.0), (6.0, 0.0), (distance, 4.0)]
  steel_frame(points, ["AB", "BE", "EC", "DC"], [pin("A"), pin("D")])
}

test "a sliver at the foot of a mast is named, and isn't taken for a hinge" {
  push = on_joint(JointLoad { joint: "N100", fx: 1.0 })
  expect analyze(Model { ..mast(1e-7), cases: [push] }) fails InvalidModel {
    place: `member "FN0"`,
    ..,
  }

  expect movement_of(respond(mast(2e-4), push), "N100")[0].round_to(4) == 33.3335
}

test "a sliver in a portal is named, whether it's inaccurate, solvable or unstable" {
  var model = split_portal(each(1e-9, 1e-6))
  model.cases = [on_joint(JointLoad { joint: "B", fx: 10.0 })]
  if each(false, true) { model.supports = [] }
  expect analyze(model) fails InvalidModel { place: `member "BE"`, .. }
}

test "a short member that's no sliver is solved, however far off a joint with no member is" {
  var frame = split_portal(1e-5)
  if each(false, true) {
    frame.joints.push(Joint { name: "far", x: 1000.0, y: 0.0 })
    frame.supports.push(pin("far"))
  }

  response = respond(frame, on_joint(JointLoad { joint: "B", fx: 10.0 }))
  expect movement_of(response, "B")[0].round_to(7) == 0.0187172
}

// Splits a member at this share of its length. The piece at its start is the model's last member.
fn Model.cut(edit self, index: Int, share: F64) {
  whole = @members[index]
  (a, b) = (@joints[position(whole.start)], @joints[position(whole.end)])
  joint = "{@joints.size}"
  @joints.push(Joint { name: joint, x: a.x + share * (b.x - a.x), y: a.y + share * (b.y - a.y) })
  @members[index].start = joint
  @members[index].hinges = if whole.hinges.at_end { :end } else { :neither }
  @members.push(Member {
    ..whole,
    name: "piece",
    end: joint,
    hinges: if whole.hinges.at_start { :start } else { :neither },
  })
}

fn Model.ends(self, member: Member) -> List<Joint> {
  [@joints[position(member.start)], @joints[position(member.end)]]
}

// Whether the ends of any two members are over a million of this length apart, in x or in y.
fn Model.dwarfs(self, length: F64) -> Bool {
  ends = @members.flat_map(member => @ends(member))
  ends.any(a => ends.any(b => max(a.x - b.x, a.y - b.y) > 1e6 * length))
}

// Cutting a short piece from a member leaves a frame as sound as it was.
test "a piece of any length is named if it's a sliver, and otherwise the frame stands" (seed: u32) {
  var rng = random.new(seed), model = draw_sound_frame(edit rng)
  unit = 10.0.pow(F64(rng.between(-9, 9)))
  for edit joint in model.joints {
    joint = Joint { ..joint, x: joint.x * unit, y: joint.y * unit }
  }

  // Half of the pieces are near the limit.
  digits = if rng.chance(0.5) { 1.0 + 13.0 * rng.float() } else { 5.0 + 2.0 * rng.float() }
  model.cut(rng.below(model.members.size), 10.0.pow(-digits))
  [a, b] = model.ends(model.members[model.members.size - 1]) else panic("it has two ends")
  if model.dwarfs((b.x - a.x).hypot(b.y - a.y)) {
    expect analyze(model) fails InvalidModel { place: `member "piece"`, .. }
  } else {
    expect analyze(model) is :solved(_)
  }
}
