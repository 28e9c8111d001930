// Whole analyses, against the formulas in engineers' handbooks.
import ./mistakes { InvalidModel }
import ./model {
  Direction, DistributedLoad, Joint, JointLoad, LoadCase, Member, PointLoad, Settlement,
}
import ./response { Inaccurate }
import ./samples {
  along, at_point, beam, divided_beam, ea, ei, fixed, joints_at, member, on_joint, pin, portal,
  roller, settling, two_bars,
}
import ./solving { complaint, expect_near, movement_of, reaction_at, respond, response_to, solve }
import ./stability { Movement, Restraint }

test "a cantilever with a load at its tip" {
  response = respond(beam(4.0, [fixed("A")]), on_joint(JointLoad { joint: "B", fx: 5.0, fy: -3.0 }))
  expect_near(movement_of(response, "B"), [
    20.0 / ea,
    -3.0 * 64.0 / (3.0 * ei),
    -3.0 * 16.0 / (2.0 * ei),
  ])
  expect_near(reaction_at(response, "A"), [-5.0, 3.0, 12.0])
  expect response.reaction("B") is none
}

test "a load on a support goes straight into it" {
  load = JointLoad { joint: "A", fx: 1.0, fy: 2.0, moment: 3.0 }
  response = respond(beam(4.0, [fixed("A"), fixed("B")]), on_joint(load))
  expect reaction_at(response, "A") == [-1.0, -2.0, -3.0]
}

test "a frame may be one supported joint, or nothing at all" {
  lone = Model { joints: joints_at([(2.0, 3.0)]), members: [], supports: [pin("A")] }
  expect reaction_at(respond(lone, on_joint(JointLoad { joint: "A", fx: 1.0 })), "A")
    == [-1.0, 0.0, 0.0]
  expect movement_of(respond(lone, settling("A", :y, -0.5)), "A") == [0.0, -0.5]
  expect respond(Model { joints: [], members: [] }, LoadCase { name: "none" }).reactions.is_empty()
}

test "a uniform load on a beam, with each kind of end" {
  load = along(DistributedLoad { member: "AB", wy: -2.0 })
  ends = [fixed("A"), fixed("B")]
  expect_near(reaction_at(respond(beam(6.0, ends), load), "A"), [0.0, 6.0, 6.0])
  expect_near(reaction_at(respond(beam(6.0, ends, :end), load), "A"), [0.0, 7.5, 9.0])
  expect_near(reaction_at(respond(beam(6.0, ends, :start), load), "B"), [0.0, 7.5, -9.0])
  expect_near(reaction_at(respond(beam(6.0, ends, :both), load), "B"), [0.0, 6.0, 0.0])
  expect_near(movement_of(respond(beam(6.0, [pin("A"), roller("B")]), load), "B"), [
    0.0,
    0.0,
    18.0 / ei,
  ])
}

test "point, triangular and partial loads on a beam with fixed ends" {
  frame = beam(6.0, [fixed("A"), fixed("B")])
  point = at_point(PointLoad { member: "AB", at: 2.0, fx: 3.0, fy: -27.0 })
  expect_near(reaction_at(respond(frame, point), "A"), [-2.0, 20.0, 24.0])
  couple = at_point(PointLoad { member: "AB", at: 3.0, moment: 8.0 })
  expect_near(reaction_at(respond(frame, couple), "A"), [0.0, 2.0, 2.0])
  triangle = along(DistributedLoad { member: "AB", wy_end: -10.0 })
  expect_near(reaction_at(respond(frame, triangle), "B"), [0.0, 21.0, -18.0])
  half = along(DistributedLoad { member: "AB", wy: -16.0, from: 3.0 })
  expect_near(reaction_at(respond(frame, half), "A"), [0.0, 9.0, 15.0])
}

test "a load on a sloping member follows the frame's axes or its own" {
  frame = Model { ..beam(1.0, [fixed("A")]), joints: joints_at([(0.0, 0.0), (3.0, 4.0)]) }
  weight = DistributedLoad { member: "AB", wy: -2.0 }
  expect_near(reaction_at(respond(frame, along(weight)), "A"), [0.0, 10.0, 15.0])
  pressure = DistributedLoad { ..weight, axes: :local }
  expect_near(reaction_at(respond(frame, along(pressure)), "A"), [-8.0, 6.0, 25.0])
}

test "a support that sinks or turns bends a beam with fixed ends" {
  frame = beam(5.0, [fixed("A"), fixed("B")])
  sunk = respond(frame, settling("B", :y, -0.01))
  expect movement_of(sunk, "B") == [0.0, -0.01, 0.0]
  expect_near(reaction_at(sunk, "A"), [0.0, 0.12 * ei / 125.0, 0.06 * ei / 25.0])
  turned = respond(frame, settling("B", :rotation, 0.01))
  expect_near(reaction_at(turned, "B"), [0.0, -0.06 * ei / 25.0, 0.04 * ei / 5.0])
}

test "a frame with just enough supports follows a settlement without any force" {
  var frame = portal([pin("A"), roller("D")])
  frame.members[2].ea = each(ea, ea * 1e15)
  response = respond(frame, settling("D", :y, -0.02))
  expect_near(movement_of(response, "C"), [0.015, -0.02, -0.005])
  expect_near(reaction_at(response, "A"), [0.0, 0.0, 0.0])
}

test "a combination scales and adds its cases, settlements included" {
  cases = [
    LoadCase { ..along(DistributedLoad { member: "AB", wy: -2.0 }), name: "snow" },
    LoadCase { ..on_joint(JointLoad { joint: "B", fx: 3.0 }), name: "wind" },
    LoadCase { ..settling("B", :y, -0.5), name: "sinking" },
    LoadCase { ..on_joint(JointLoad { joint: "B", moment: 99.0 }), name: "left out" },
  ]

  factors: Map<Text, F64> = Map.of_pairs([("snow", 1.5), ("wind", -2.0), ("sinking", 0.5)])
  combinations = [Combination { name: "storm", factors }]
  model = Model { ..beam(5.0, [fixed("A"), roller("B")]), cases, combinations }
  storm = response_to("storm", model)
  expect_near(reaction_at(storm, "A"), [6.0, 1.5 * 6.25 + 0.5 * 6.0, 1.5 * 6.25 + 0.5 * 30.0])
  expect movement_of(storm, "B")[1] == -0.25
}

test "settlements of one support add up, and each combination has its own, in order" {
  twice = [0.25, -1.0].map(amount => Settlement { joint: "B", direction: :y, amount })
  cases = [
    LoadCase { name: "twice", settlements: twice },
    LoadCase { ..settling("B", :y, 2.0), name: "heave" },
  ]

  combinations = [
    Combination { name: "both", factors: Map.of_pairs([("heave", 0.5), ("twice", 2.0)]) },
    Combination { name: "one", factors: Map.of_pairs([("twice", -1.0)]) },
    Combination { name: "neither", factors: Map() },
  ]

  model = Model { ..beam(5.0, [fixed("A"), roller("B")]), cases, combinations }
  results = solve(model)
  responses = results.cases + results.combinations
  expect responses.map(response => response.name) == ["twice", "heave", "both", "one", "neither"]
  expect responses.map(response => movement_of(response, "B")[1]) == [-0.75, 2.0, -0.5, 0.75, 0.0]
}

test "a truss is solved, though its joints have no rotation" {
  frame = two_bars((0.0, 0.0), (4.0, 3.0), (8.0, 0.0))
  response = respond(frame, on_joint(JointLoad { joint: "B", fy: -12.0 }))
  expect_near(movement_of(response, "B"), [0.0, -10.0 * 5.0 / ea / 0.6])
  expect_near(reaction_at(response, "A"), [8.0, 6.0, 0.0])
  strut = response.member("BC") else panic("it's missing")
  expect_near([strut.start.axial, strut.end.axial], [-10.0, -10.0])
}

test "an unstable frame gets no numbers, even if its loads wouldn't move it" {
  cases = [on_joint(JointLoad { joint: "B", fy: -1.0 })]
  expect analyze(Model { ..beam(4.0, [roller("A"), roller("B")]), cases }) is :unstable([_])
}

test "a moment spins a joint where every member is hinged, unless a support holds it" {
  var frame = two_bars((0.0, 0.0), (4.0, 3.0), (8.0, 0.0))
  twist = on_joint(JointLoad { joint: "A", moment: 2.0 })
  :unstable([spin]) = analyze(Model { ..frame, cases: [twist] }) else panic("not one mechanism")
  expect spin.movements == [Movement { joint: "A", direction: :rotation, is_positive: true }]

  frame.supports[0] = fixed("A")
  expect reaction_at(respond(frame, twist), "A") == [0.0, 0.0, -2.0]
  expect movement_of(respond(frame, twist), "A") == [0.0, 0.0, 0.0]
}

// A triangle of hinged bars, with its apex at B.
fn truss() -> Model {
  var frame = two_bars((0.0, 0.0), (4.0, 3.0), (8.0, 0.0))
  frame.members.push(member("AC", :both))
  Model { ..frame, supports: [pin("A"), roller("C")] }
}

fn spin_of(joint: Str) -> Mechanism {
  Mechanism {
    movements: [Movement { joint, direction: :rotation, is_positive: true }],
    restraint: Restraint { joint, direction: :rotation },
  }
}

test "a moment of any size spins a hinged joint, though only one of several cases has it" {
  var cases = ["dead", "live", "snow"].map(name => {
    LoadCase { name, joint_loads: [JointLoad { joint: "B", fy: -12.0 }] }
  })

  expect analyze(Model { ..truss(), cases }) is :solved(_)
  cases[each(0..3)].joint_loads.push(JointLoad { joint: "B", moment: each(2.0, -2.0, 1e-30) })
  expect analyze(Model { ..truss(), cases }) is :unstable(found) and found == [spin_of("B")]
}

test "opposite moments on two hinged joints spin both, though they balance each other" {
  joint_loads = [JointLoad { joint: "C", moment: 2.0 }, JointLoad { joint: "A", moment: -2.0 }]
  outcome = analyze(Model { ..truss(), cases: [LoadCase { name: "twist", joint_loads }] })
  expect outcome is :unstable(found) and found == [spin_of("A"), spin_of("C")]
}

test "a spinning joint is named along with the frame's other mechanisms" {
  cases = [on_joint(JointLoad { joint: "B", moment: 2.0 })]
  outcome = analyze(Model { ..truss(), supports: [roller("A"), roller("C")], cases })
  :unstable([slide, spin]) = outcome else panic("not two mechanisms")
  expect slide.movements.map(movement => movement.direction) == [:x, :x, :x]
  expect spin == spin_of("B")
}

test "moments that cancel on one hinged joint don't spin it" {
  moments: List<F64> = each([2.0, -2.0], [0.1, 0.2, -0.3])
  joint_loads = moments.map(moment => JointLoad { joint: "B", moment })
  expect movement_of(respond(truss(), LoadCase { name: "load", joint_loads }), "B") == [0.0, 0.0]
}

type Cent = Int where -1 <= it <= 1

test "a hinged joint spins just when its moments, as they're written, don't cancel" (
  cents: List<i16>,
  left_over: Cent,
) {
  all = cents.map(amount => Int(amount)) + [left_over - cents.sum(amount => Int(amount))]
  joint_loads = all.map(amount => JointLoad { joint: "B", moment: F64(amount) / 100.0 })
  combinations = [Combination { name: "more", factors: Map.of_pairs([("load", 1.35)]) }]
  model = Model { ..truss(), cases: [LoadCase { name: "load", joint_loads }], combinations }
  expect (analyze(model) is :solved(_)) == (left_over == 0)
}

test "a beam that's 1e18 times as stiff as its columns acts as a rigid one" {
  var frame = portal([fixed("A"), fixed("D")])
  for edit member in frame.members { member.ea = ea * 1e18 }
  frame.members[1].ei = ei * 1e18
  response = respond(frame, on_joint(JointLoad { joint: "B", fx: 10.0 }))
  expect_near(movement_of(response, "C"), [5.0 * 27.0 / (12.0 * ei), 0.0, 0.0])
  expect_near(reaction_at(response, "D"), [-5.0, 3.75, 7.5])
}

test "a soft part is solved in full, beside forces whose rounding is larger than its own" {
  frame = Model {
    joints: joints_at([(0.0, 0.0), (7.3, 2.1), (9.2, 6.7)]),
    members: [
      Member { ..member("AB"), ea: 2e19, ei: 7e17 },
      member("BC"),
      Member { ..member("CB", :both), ea: each(1e19, 4e19, 1e20, 4e20, 4e21) },
    ],
    supports: [fixed("A"), roller("B")],
  }

  // Nothing loads BC, so it follows B as one body.
  response = respond(frame, settling("B", :y, 0.01))
  [x, y, turn] = movement_of(response, "B") else panic("B turns")
  expect_near(movement_of(response, "C"), [x - 4.6 * turn, y + 1.9 * turn, turn])
}

test "a cantilever in thousands of pieces bends as one piece does" {
  frame = divided_beam(4.0, 3000, [fixed("0")])
  response = respond(frame, on_joint(JointLoad { joint: "3000", fy: -3.0 }))
  expect_near(movement_of(response, "3000"), [0.0, -64.0 / ei, -24.0 / ei])
}

test "numbers that floats can't handle are refused, and not answered wrongly" {
  var frame = portal([fixed("A"), fixed("D")])
  expect respond(frame, on_joint(JointLoad { joint: "B", fx: 1e308 })) fails Inaccurate { .. }
  frame.members[1].ea = 1e60
  expect respond(frame, on_joint(JointLoad { joint: "B", fx: 1.0 })) fails Inaccurate { .. }
}

test "settlements that overflow are refused, even where there's no member to feel them" {
  lone = Model { joints: joints_at([(2.0, 3.0)]), members: [], supports: [fixed("A")] }
  sinking = Settlement { joint: "A", direction: each(Direction.all), amount: -1e308 }
  case = LoadCase { ..on_joint(JointLoad { joint: "A", fx: 1.0 }), settlements: [sinking, sinking] }
  expect respond(lone, case) fails Inaccurate { .. }
}

test "huge reactions to a settlement don't excuse movements that haven't converged" {
  frame = Model {
    joints: joints_at([(0.0, 0.0), (4.0, 0.0), (-12.1, 6.9)]),
    members: [
      Member { ..member("AB"), ea: 1e32, ei: 1e32 },
      member("AC"),
      Member { ..member("CA", :both), ea: each(1e18, 1e33, 1e34, 1e35, 1e36) },
    ],
    supports: [fixed("A"), roller("B")],
  }

  // The load swings C about A, against nothing but the bending of AC. Floats may not be able
  // to find how far, but then they have to say so.
  load = JointLoad { joint: "C", fx: 6.9, fy: 12.1 }
  case = LoadCase { ..settling("B", :y, 0.01), joint_loads: [load] }
  response = respond(frame, case) catch Inaccurate(_) { return }
  give = 6.9.hypot(12.1).powi(3) / (3.0 * ei)
  expect_near(movement_of(response, "C")[..2], [6.9 * give, 12.1 * give])
}

test "a strut that's nearly rigid along its length isn't bent by the rounding of its load" {
  var frame = Model { ..beam(1.0, [fixed("A")]), joints: joints_at([(0.0, 0.0), (3.0, 7.0)]) }
  frame.members[0].ea = each(1e14, 1e17, 1e20)
  moved = movement_of(respond(frame, on_joint(JointLoad { joint: "B", fx: 3.0, fy: 7.0 })), "B")
  give = 3.0.hypot(7.0) / frame.members[0].ea
  expect_near([moved[0] / give, moved[1] / give], [3.0, 7.0])
}

test "a soft part with no load of its own is never put in the wrong place" {
  softness = each(1e-32, 1e-30, 1e-28, 1e-24, 1e-20, 1e-40)
  frame = Model {
    joints: joints_at([(0.0, 3.0), (0.0, 0.0), (3.0, 1.0)]),
    members: [
      member("AB"),
      Member { ..member("BC"), ea: softness, ei: softness },
      member("CB", :both),
    ],
    supports: [fixed("A"), roller("B")],
  }

  // Nothing loads BC, so it follows B as one body. If floats can't find that, they have to say so.
  load = on_joint(JointLoad { joint: "B", fx: -2.0 })
  response = respond(frame, load) catch Inaccurate(_) { return }
  [x, y, turn] = movement_of(response, "B") else panic("B turns")
  for i, wanted in [x - turn, y + 3.0 * turn, turn] {
    expect (movement_of(response, "C")[i] - wanted).abs() <= 1e-6 * x.abs()
  }
}

test "a frame whose joints don't move isn't refused, though its movements are all rounding" {
  frame = Model {
    joints: joints_at([(0.1, 0.0), (3.8, 0.0), (each(7.5, 3.8 + 3.7, 7.500000000000002), 0.0)]),
    members: [member("AB"), member(each("BC", "CB"))],
    supports: [fixed("A"), roller("B"), fixed("C")],
  }

  distributed_loads = frame.members.map(span => DistributedLoad { member: span.name, wy: -1.7 })
  response = respond(frame, LoadCase { name: "load", distributed_loads })
  expect_near(movement_of(response, "B"), [0.0, 0.0, 0.0])
  expect_near(reaction_at(response, "B"), [0.0, 1.7 * 3.7, 0.0])
}

test "a sloping arch that's only just sound is solved, with its huge movements" {
  rise = each(3e-9, 5e-9, 1e-8, 1e-7)
  frame = two_bars((0.0, 0.0), (0.8 - 0.6 * rise, 0.6 + 0.8 * rise), (1.6, 1.2))
  moved = movement_of(respond(frame, on_joint(JointLoad { joint: "B", fx: 0.6, fy: -0.8 })), "B")
  expect (moved[0].hypot(moved[1]) * 2.0 * ea * rise * rise - 1.0).abs() < 1e-6
}

// Returns what's wrong with these loads, on a simply supported beam that's 4 long.
fn load_mistake(cases: [LoadCase], combinations: [Combination] = []) -> Text {
  complaint(Model { ..beam(4.0, [pin("A"), roller("B")]), cases, combinations })
}

test "a mistake in a case is named" {
  expect load_mistake([on_joint(JointLoad { joint: "Z" })])
    == `case "load": there's no joint named "Z"`
  expect load_mistake([on_joint(JointLoad { joint: "A", fy: F64.nan() })])
    == `case "load": fy must be a finite number`
  expect load_mistake([LoadCase { name: "a" }, LoadCase { name: "a" }])
    == `case "a": its name is used twice`
}

test "a load that isn't on its member is refused" {
  expect load_mistake([at_point(PointLoad { member: "Z", at: 1.0 })])
    == `case "load": there's no member named "Z"`
  at = each(-0.5, -1e-8, 4.00000001, 4.001, F64.infinity(), F64.nan())
  off = "case \"load\": {at} isn't on \"AB\", which is 4 long"
  expect load_mistake([at_point(PointLoad { member: "AB", at })]) == off
  expect load_mistake([along(DistributedLoad { member: "AB", from: at })]) == off
  expect load_mistake([along(DistributedLoad { member: "AB", to: at })]) == off
}

test "a distributed load that runs backward, or has no width, is refused" {
  (from, to) = each((3.0, 1.0), (3.0, 3.0), (4.0 - 1e-10, 4.0))
  expect load_mistake([along(DistributedLoad { member: "AB", from, to })])
    == `case "load": a load on "AB" must end after it begins`
}

test "each number in a load has to be finite" {
  bad = each(F64.nan(), F64.infinity(), -F64.infinity())
  for (field, case) in [
    ("fx", on_joint(JointLoad { joint: "B", fx: bad })),
    ("fy", on_joint(JointLoad { joint: "B", fy: bad })),
    ("moment", on_joint(JointLoad { joint: "B", moment: bad })),
    ("fx", at_point(PointLoad { member: "AB", at: 1.0, fx: bad })),
    ("fy", at_point(PointLoad { member: "AB", at: 1.0, fy: bad })),
    ("moment", at_point(PointLoad { member: "AB", at: 1.0, moment: bad })),
    ("wx", along(DistributedLoad { member: "AB", wx: bad })),
    ("wy", along(DistributedLoad { member: "AB", wy: bad })),
    ("wx_end", along(DistributedLoad { member: "AB", wx_end: bad })),
    ("wy_end", along(DistributedLoad { member: "AB", wy_end: bad })),
  ] {
    expect load_mistake([case]) == "case \"load\": {field} must be a finite number"
  }
}

test "a mistake in a load is pointed out, even in an unstable frame" {
  cases = [on_joint(JointLoad { joint: "Z" })]
  expect analyze(Model { ..beam(4.0, []), cases }) fails InvalidModel { .. }
}

test "only a direction that a support holds can settle" {
  expect load_mistake([settling("B", :x, 0.1)])
    == `case "load": "B" can't settle in x, since no support holds it that way`
  expect load_mistake([settling("B", :y, F64.nan())])
    == `case "load": amount must be a finite number`
}

test "a mistake in a combination is named" {
  cases = [LoadCase { name: "snow" }]
  expect load_mistake(cases, [Combination { name: "a", factors: Map.of_pairs([("snw", 1.0)]) }])
    == `combination "a": there's no case named "snw"`
  expect load_mistake(cases, [
    Combination { name: "a", factors: Map.of_pairs([("snow", F64.nan())]) },
  ]) == `combination "a": a factor must be a finite number`
  expect load_mistake(cases, [Combination { name: "snow", factors: Map() }])
    == `combination "snow": its name is used twice`
}
