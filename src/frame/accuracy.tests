// Frames at the limit of what floats can hold, which get either a right answer or none.
import ./model { Direction, DistributedLoad, JointLoad, LoadCase, Member, Model, Settlement }
import ./response { Inaccurate }
import ./samples {
  beam, divided_beam, ea, ei, fixed, joints_at, member, on_joint, portal, roller, settling,
  two_bars,
}
import ./solving { expect_near, movement_of, reaction_at, respond }

test "a beam that's 1e18 times as stiff as its columns acts as a rigid one" {
  var frame = portal([fixed("A"), fixed("D")])
  for edit member in frame.members { member.ea = ea * 1e18 }
  frame.members[1].ei = ei * 1e18
  response = respond(frame, on_joint(JointLoad { joint: "B", fx: 10.0 }))
  expect_near(movement_of(response, "C"), [5.0 * 27.0 / (12.0 * ei), 0.0, 0.0])
  expect_near(reaction_at(response, "D"), [-5.0, 3.75, 7.5])
}

test "a soft part is solved in full, beside forces whose rounding is larger than its own" {
  frame = Model {
    joints: joints_at([(0.0, 0.0), (7.3, 2.1), (9.2, 6.7)]),
    members: [
      Member { ..member("AB"), ea: 2e19, ei: 7e17 },
      member("BC"),
      Member { ..member("CB", :both), ea: each(1e19, 4e19, 1e20, 4e20, 4e21) },
    ],
    supports: [fixed("A"), roller("B")],
  }

  // Nothing loads BC, so it follows B as one body.
  response = respond(frame, settling("B", :y, 0.01))
  [x, y, turn] = movement_of(response, "B") else panic("B turns")
  expect_near(movement_of(response, "C"), [x - 4.6 * turn, y + 1.9 * turn, turn])
}

test "a cantilever in thousands of pieces bends as one piece does" {
  frame = divided_beam(4.0, 3000, [fixed("0")])
  response = respond(frame, on_joint(JointLoad { joint: "3000", fy: -3.0 }))
  expect_near(movement_of(response, "3000"), [0.0, -64.0 / ei, -24.0 / ei])
}

test "numbers that floats can't handle are refused, and not answered wrongly" {
  var frame = portal([fixed("A"), fixed("D")])
  expect respond(frame, on_joint(JointLoad { joint: "B", fx: 1e308 })) fails Inaccurate { .. }
  frame.members[1].ea = 1e60
  expect respond(frame, on_joint(JointLoad { joint: "B", fx: 1.0 })) fails Inaccurate { .. }
}

test "settlements that overflow are refused, even where there's no member to feel them" {
  lone = Model { joints: joints_at([(2.0, 3.0)]), members: [], supports: [fixed("A")] }
  sinking = Settlement { joint: "A", direction: each(Direction.all), amount: -1e308 }
  case = LoadCase { ..on_joint(JointLoad { joint: "A", fx: 1.0 }), settlements: [sinking, sinking] }
  expect respond(lone, case) fails Inaccurate { .. }
}

test "huge reactions to a settlement don't excuse movements that haven't converged" {
  frame = Model {
    joints: joints_at([(0.0, 0.0), (4.0, 0.0), (-12.1, 6.9)]),
    members: [
      Member { ..member("AB"), ea: 1e32, ei: 1e32 },
      member("AC"),
      Member { ..member("CA", :both), ea: each(1e18, 1e33, 1e34, 1e35, 1e36) },
    ],
    supports: [fixed("A"), roller("B")],
  }

  // The load swings C about A, against nothing but the bending of AC. Floats may not be able
  // to find how far, but then they have to say so.
  load = JointLoad { joint: "C", fx: 6.9, fy: 12.1 }
  case = LoadCase { ..settling("B", :y, 0.01), joint_loads: [load] }
  response = respond(frame, case) catch Inaccurate(_) { return }
  give = 6.9.hypot(12.1).powi(3) / (3.0 * ei)
  expect_near(movement_of(response, "C")[..2], [6.9 * give, 12.1 * give])
}

test "a strut that's nearly rigid along its length isn't bent by the rounding of its load" {
  var frame = Model { ..beam(1.0, [fixed("A")]), joints: joints_at([(0.0, 0.0), (3.0, 7.0)]) }
  frame.members[0].ea = each(1e14, 1e17, 1e20)
  moved = movement_of(respond(frame, on_joint(JointLoad { joint: "B", fx: 3.0, fy: 7.0 })), "B")
  give = 3.0.hypot(7.0) / frame.members[0].ea
  expect_near([moved[0] / give, moved[1] / give], [3.0, 7.0])
}

test "a soft part with no load of its own is never put in the wrong place" {
  softness = each(1e-32, 1e-30, 1e-28, 1e-24, 1e-20, 1e-40)
  frame = Model {
    joints: joints_at([(0.0, 3.0), (0.0, 0.0), (3.0, 1.0)]),
    members: [
      member("AB"),
      Member { ..member("BC"), ea: softness, ei: softness },
      member("CB", :both),
    ],
    supports: [fixed("A"), roller("B")],
  }

  // Nothing loads BC, so it follows B as one body. If floats can't find that, they have to say so.
  load = on_joint(JointLoad { joint: "B", fx: -2.0 })
  response = respond(frame, load) catch Inaccurate(_) { return }
  [x, y, turn] = movement_of(response, "B") else panic("B turns")
  for i, wanted in [x - turn, y + 3.0 * turn, turn] {
    expect (movement_of(response, "C")[i] - wanted).abs() <= 1e-6 * x.abs()
  }
}

test "a frame whose joints don't move isn't refused, though its movements are all rounding" {
  frame = Model {
    joints: joints_at([(0.1, 0.0), (3.8, 0.0), (each(7.5, 3.8 + 3.7, 7.500000000000002), 0.0)]),
    members: [member("AB"), member(each("BC", "CB"))],
    supports: [fixed("A"), roller("B"), fixed("C")],
  }

  distributed_loads = frame.members.map(bay => DistributedLoad { member: bay.name, wy: -1.7 })
  response = respond(frame, LoadCase { name: "load", distributed_loads })
  expect_near(movement_of(response, "B"), [0.0, 0.0, 0.0])
  expect_near(reaction_at(response, "B"), [0.0, 1.7 * 3.7, 0.0])
}

test "a sloping arch that's only just sound is solved, with its huge movements" {
  rise = each(3e-9, 5e-9, 1e-8, 1e-7)
  frame = two_bars((0.0, 0.0), (0.8 - 0.6 * rise, 0.6 + 0.8 * rise), (1.6, 1.2))
  moved = movement_of(respond(frame, on_joint(JointLoad { joint: "B", fx: 0.6, fy: -0.8 })), "B")
  expect (moved[0].hypot(moved[1]) * 2.0 * ea * rise * rise - 1.0).abs() < 1e-6
}
