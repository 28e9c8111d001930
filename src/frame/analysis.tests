// Whole analyses, against the formulas in engineers' handbooks.
import ./model { DistributedLoad, JointLoad, LoadCase, PointLoad, Settlement }
import ./samples {
  along, at_point, beam, ea, ei, fixed, joints_at, member, on_joint, pin, portal, roller, settling,
  two_bars,
}
import ./solving { expect_near, movement_of, reaction_at, respond, response_to, solve }

test "a cantilever with a load at its tip" {
  response = respond(beam(4.0, [fixed("A")]), on_joint(JointLoad { joint: "B", fx: 5.0, fy: -3.0 }))
  expect_near(movement_of(response, "B"), [
    20.0 / ea,
    -3.0 * 64.0 / (3.0 * ei),
    -3.0 * 16.0 / (2.0 * ei),
  ])
  expect_near(reaction_at(response, "A"), [-5.0, 3.0, 12.0])
  expect response.reaction("B") is none
}

test "a load on a support goes straight into it" {
  load = JointLoad { joint: "A", fx: 1.0, fy: 2.0, moment: 3.0 }
  response = respond(beam(4.0, [fixed("A"), fixed("B")]), on_joint(load))
  expect reaction_at(response, "A") == [-1.0, -2.0, -3.0]
}

test "a frame may be one supported joint, or nothing at all" {
  lone = Model { joints: joints_at([(2.0, 3.0)]), members: [], supports: [pin("A")] }
  expect reaction_at(respond(lone, on_joint(JointLoad { joint: "A", fx: 1.0 })), "A")
    == [-1.0, 0.0, 0.0]
  expect movement_of(respond(lone, settling("A", :y, -0.5)), "A") == [0.0, -0.5]
  expect respond(Model { joints: [], members: [] }, LoadCase { name: "none" }).reactions.is_empty()
}

test "a uniform load on a beam, with each kind of end" {
  load = along(DistributedLoad { member: "AB", wy: -2.0 })
  ends = [fixed("A"), fixed("B")]
  expect_near(reaction_at(respond(beam(6.0, ends), load), "A"), [0.0, 6.0, 6.0])
  expect_near(reaction_at(respond(beam(6.0, ends, :end), load), "A"), [0.0, 7.5, 9.0])
  expect_near(reaction_at(respond(beam(6.0, ends, :start), load), "B"), [0.0, 7.5, -9.0])
  expect_near(reaction_at(respond(beam(6.0, ends, :both), load), "B"), [0.0, 6.0, 0.0])
  expect_near(movement_of(respond(beam(6.0, [pin("A"), roller("B")]), load), "B"), [
    0.0,
    0.0,
    18.0 / ei,
  ])
}

test "point, triangular and partial loads on a beam with fixed ends" {
  frame = beam(6.0, [fixed("A"), fixed("B")])
  point = at_point(PointLoad { member: "AB", at: 2.0, fx: 3.0, fy: -27.0 })
  expect_near(reaction_at(respond(frame, point), "A"), [-2.0, 20.0, 24.0])
  couple = at_point(PointLoad { member: "AB", at: 3.0, moment: 8.0 })
  expect_near(reaction_at(respond(frame, couple), "A"), [0.0, 2.0, 2.0])
  triangle = along(DistributedLoad { member: "AB", wy_end: -10.0 })
  expect_near(reaction_at(respond(frame, triangle), "B"), [0.0, 21.0, -18.0])
  half = along(DistributedLoad { member: "AB", wy: -16.0, from: 3.0 })
  expect_near(reaction_at(respond(frame, half), "A"), [0.0, 9.0, 15.0])
}

test "a load on a sloping member follows the frame's axes or its own" {
  frame = Model { ..beam(1.0, [fixed("A")]), joints: joints_at([(0.0, 0.0), (3.0, 4.0)]) }
  weight = DistributedLoad { member: "AB", wy: -2.0 }
  expect_near(reaction_at(respond(frame, along(weight)), "A"), [0.0, 10.0, 15.0])
  pressure = DistributedLoad { ..weight, axes: :local }
  expect_near(reaction_at(respond(frame, along(pressure)), "A"), [-8.0, 6.0, 25.0])
}

test "a support that sinks or turns bends a beam with fixed ends" {
  frame = beam(5.0, [fixed("A"), fixed("B")])
  sunk = respond(frame, settling("B", :y, -0.01))
  expect movement_of(sunk, "B") == [0.0, -0.01, 0.0]
  expect_near(reaction_at(sunk, "A"), [0.0, 0.12 * ei / 125.0, 0.06 * ei / 25.0])
  turned = respond(frame, settling("B", :rotation, 0.01))
  expect_near(reaction_at(turned, "B"), [0.0, -0.06 * ei / 25.0, 0.04 * ei / 5.0])
}

test "a frame with just enough supports follows a settlement without any force" {
  var frame = portal([pin("A"), roller("D")])
  frame.members[2].ea = each(ea, ea * 1e15)
  response = respond(frame, settling("D", :y, -0.02))
  expect_near(movement_of(response, "C"), [0.015, -0.02, -0.005])
  expect_near(reaction_at(response, "A"), [0.0, 0.0, 0.0])
}

test "a combination scales and adds its cases, settlements included" {
  cases = [
    LoadCase { ..along(DistributedLoad { member: "AB", wy: -2.0 }), name: "snow" },
    LoadCase { ..on_joint(JointLoad { joint: "B", fx: 3.0 }), name: "wind" },
    LoadCase { ..settling("B", :y, -0.5), name: "sinking" },
    LoadCase { ..on_joint(JointLoad { joint: "B", moment: 99.0 }), name: "left out" },
  ]

  factors: Map<Text, F64> = Map.of_pairs([("snow", 1.5), ("wind", -2.0), ("sinking", 0.5)])
  combinations = [Combination { name: "storm", factors }]
  model = Model { ..beam(5.0, [fixed("A"), roller("B")]), cases, combinations }
  storm = response_to("storm", model)
  expect_near(reaction_at(storm, "A"), [6.0, 1.5 * 6.25 + 0.5 * 6.0, 1.5 * 6.25 + 0.5 * 30.0])
  expect movement_of(storm, "B")[1] == -0.25
}

test "settlements of one support add up, and each combination has its own, in order" {
  twice = [0.25, -1.0].map(amount => Settlement { joint: "B", direction: :y, amount })
  cases = [
    LoadCase { name: "twice", settlements: twice },
    LoadCase { ..settling("B", :y, 2.0), name: "heave" },
  ]

  combinations = [
    Combination { name: "both", factors: Map.of_pairs([("heave", 0.5), ("twice", 2.0)]) },
    Combination { name: "one", factors: Map.of_pairs([("twice", -1.0)]) },
    Combination { name: "neither", factors: Map() },
  ]

  model = Model { ..beam(5.0, [fixed("A"), roller("B")]), cases, combinations }
  results = solve(model)
  responses = results.cases + results.combinations
  expect responses.map(response => response.name) == ["twice", "heave", "both", "one", "neither"]
  expect responses.map(response => movement_of(response, "B")[1]) == [-0.75, 2.0, -0.5, 0.75, 0.0]
}

test "a truss is solved, though its joints have no rotation" {
  frame = two_bars((0.0, 0.0), (4.0, 3.0), (8.0, 0.0))
  response = respond(frame, on_joint(JointLoad { joint: "B", fy: -12.0 }))
  expect_near(movement_of(response, "B"), [0.0, -10.0 * 5.0 / ea / 0.6])
  expect_near(reaction_at(response, "A"), [8.0, 6.0, 0.0])
  strut = response.member("BC") else panic("it's missing")
  expect_near([strut.start.axial, strut.end.axial], [-10.0, -10.0])
}

test "an unstable frame gets no numbers, even if its loads wouldn't move it" {
  cases = [on_joint(JointLoad { joint: "B", fy: -1.0 })]
  expect analyze(Model { ..beam(4.0, [roller("A"), roller("B")]), cases }) is :unstable([_])
}
